// Submitting the pots on the tray, with the results that support them.
import widgets/dialog
import ../play/session
import ../play/words
import ../rules/lab { Test, hours_for }
import ./laboratory { Result }
import ./rivals
import ./sketch { Sketch }

live layout = session.bench.layout
live number = session.game.number_of(@layout)

pub view Submission() {
  var is_open = false

  live obstacle = if @number is none {
    "Every shard has to be in a whole pot first."
  } else if session.game.objection(@layout) is some(finding) {
    "The {words.test_name(session.game, finding.test)} ruled these pots out."
  } else {
    ""
  }

  // Another tab can change the pots, or rule them out, while the report is open.
  task close_when_the_pots_change {
    restart on @layout, @obstacle

    @is_open = false
  }

  <button class="primary" disabled={@obstacle != ""} on.click={@is_open = true}>
    "Submit these pots…"
  </button>
  if @obstacle != "" {
    <small class="muted obstacle">{@obstacle}</small>
  } else if @is_open {
    <Report on.close={@is_open = false}/>
  }
}

view Report(on.close) {
  var omitted = List<Test>()

  live inquiry = session.game.inquiry
  live cited = @inquiry.findings.filter(finding => not @omitted.has(finding.test))
  live tests = @cited.map(finding => finding.test)
  live rival_count = @inquiry.standing(@cited).size - 1

  fn set_cited(test: Test, is_cited: Bool) {
    if is_cited { @omitted.retain(other => other != test) } else { @omitted.push(test) }
  }

  <dialog.Dialog aria-label="Report to the curator" on.close={on.close()}>
    // A report can't be taken back, so Enter on one of the boxes mustn't send it.
    <form on.submit={}>
      <h2>"Report to the curator"</h2>
      <Sketch layout={@layout} shapes={session.felt.shapes} frame={rivals.frame}/>
      <p class="finding">
        "These shards were {words.pots(@layout)}, as in reconstruction {@number else 0}."
      </p>
      if not @inquiry.findings.is_empty() {
        <fieldset>
          <legend>"The tests that support it"</legend>
          for at, finding in @inquiry.findings key at {
            <label>
              <input
                type="checkbox"
                checked={@cited.has(finding)}
                on.change={set_cited(finding.test, checked)}
              />
              <span><Result finding={finding}/>" ({finding.test.method.hours} h)"</span>
            </label>
          }
        </fieldset>
      }
      <p
        class="alert strength"
        class.success={@rival_count == 0}
        class.warning={@rival_count > 0}
        role="status"
      >
        if @rival_count > 0 {
          "This leaves {@rival_count.with_noun("rival", "rivals")} standing, so it's a guess."
        } else {
          "This rules out every rival, with {words.hours(hours_for(@tests))} of tests. "
          if hours_for(@tests) > @inquiry.tray.par() {
            par = words.hours(@inquiry.tray.par())
            if @inquiry.can_earn_third_star() {
              "For the third star, cite no more than {par}."
            } else {
              "The third star is out of reach in this deal. It can be done in {par}."
            }
          }
        }
      </p>
      <footer>
        <button type="button" on.click={on.close()}>"Keep working"</button>
        <button type="button" class="primary" on.click={session.submit(@tests)}>"Submit"</button>
      </footer>
    </form>
  </dialog.Dialog>
}
