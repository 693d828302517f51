// The reconstructions that have been found, and blanks for those that haven't.
import icons { Icon }
import ../play/mending
import ../play/session
import ../play/words
import ../rules/layout { Layout }
import ./sketch { Sketch, frame_for }

live assemblies = session.game.inquiry.tray.assemblies
pub live frame = frame_for(@assemblies, session.felt.shapes)

pub view Rivals() {
  live found = session.game.found.size
  live total = @assemblies.size
  live will_help = session.game.will_colleague_help()

  <section class="rivals" aria-label="Reconstructions">
    <header>
      <h2>"Reconstructions"</h2>
      <p class="muted tally">"{@found} of {@total} found"</p>
      if not @will_help {
        <p id="colleague" class="muted">"A colleague will help once you've built one by hand."</p>
      }
      <button
        class="ghost small"
        disabled={@found == @total or not @will_help}
        aria-describedby={if not @will_help { "colleague" }}
        on.click={mending.ask_colleague()}
      >
        <Icon name={icons.pencil}/>"Ask a colleague for one"
      </button>
    </header>
    <ol>
      for at, assembly in session.game.found key assembly {
        <Rival number={at + 1} layout={@assemblies[assembly]}/>
      }
      for _blank in @found..@total { <li class="blank" aria-label="Not found yet">"?"</li> }
    </ol>
  </section>
}

view Rival(number: Int, layout: Layout) {
  live objection = session.game.objection(layout)

  <li>
    <button
      class="plain rival"
      class.struck={@objection is not none}
      aria-describedby="caption-{number}"
      aria-label="Lay out reconstruction {number}"
      aria-pressed={layout == session.bench.layout}
      on.click={mending.lay_out(layout)}
    >
      <span class="numeral">{number}</span>
      <Sketch
        layout={layout}
        shapes={session.felt.shapes}
        frame={@frame}
        marked={mending.selected}
      />
      <small id="caption-{number}" class="caption">
        if @objection is some(finding) {
          "Ruled out by {words.test_name(session.game, finding.test)}"
        } else {
          {words.pots(layout)}
        }
      </small>
    </button>
  </li>
}
