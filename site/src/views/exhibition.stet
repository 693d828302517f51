// The end of a tray: the originals on display, and the curator's verdict.
import ../play/navigation
import ../play/session
import ../play/words
import ../rules/catalog { place, six_trays }
import ../rules/inquiry { Report, Verdict }
import ../rules/lab { hours_for, predict }
import ../rules/layout { Layout }
import ./laboratory { Result }
import ./rivals
import ./sketch { Sketch }
import ./stand { Stand }
import ./stars { StarRow }

table headline(verdict: Verdict, real_pots: Size) -> Text {
  :established | _ => "Established"
  :unproved    | _ => "Right, but not proved"
  :mistaken    | 0 => "Those pots never existed"
  :mistaken    | _ => "Only {words.spelled(real_pots)} of those pots existed"
}

live credited = session.game.inquiry.credited_pots()

pub view Exhibition(report: Report, originals: Layout) {
  live captions = originals.pieces().map(pot => "Shards {words.letters(session.game, pot)}")

  <div class="workroom">
    <Stand layout={originals} captions={@captions}/>
    <section class="sheet verdict" aria-label="Verdict">
      <StarRow stars={session.game.inquiry.stars()}/>
      <h2 tabindex="-1" autofocus>{headline(report.verdict, @credited.size)}</h2>
      <p class="summary">"These shards were {words.pots(originals)}."</p>
      match report.verdict {
        :established => <Proof report={report}/>
        :unproved => <Doubt report={report} originals={originals}/>
        :mistaken => <Mistake
          submitted={session.game.assemblies()[report.assembly]}
          originals={originals}
        />
      }
      <Onward/>
    </section>
  </div>
}

view Onward() {
  if session.game.case is :crate(code) {
    <footer class="row">
      <button class="primary" on.click={navigation.go_to_new_crate(code.size)}>
        "Another crate"
      </button>
    </footer>
  } else {
    <footer class="row">
      if six_trays.find(session.game.case) is some(at) and six_trays.get(at + 1) is some(next) {
        <button class="primary" on.click={navigation.go_to(next)}>"On to the {place(next)}"</button>
      } else {
        <button class="primary" on.click={navigation.go_to_storeroom()}>
          "On to the Storeroom"
        </button>
      }
      <button on.click={session.deal_again()}>"Deal this tray again"</button>
    </footer>
    <small class="muted">"Each deal has new letters, and may have different originals."</small>
  }
}

view Proof(report: Report) {
  live hours = hours_for(report.cited.map(finding => finding.test))
  live tray = session.game.inquiry.tray

  <p class="account">
    "Your evidence rules out {(@tray.assemblies.size - 1).with_noun("rival", "rivals")} in {words.hours(@hours)}. "
    if @hours > @tray.par() {
      "It can be done in {@tray.par()}."
    } else {
      "The curator couldn't ask for better."
    }
  </p>
  <ul>
    for at, finding in report.cited key at { <li><Result finding={finding}/></li> }
  </ul>
}

view Doubt(report: Report, originals: Layout) {
  rival = session.game.inquiry.standing(report.cited).first_where(layout => layout != originals)
    else return

  <p class="account">"But nothing that you cited rules this out:"</p>
  <Contrast other={rival} originals={originals}/>
}

view Mistake(submitted: Layout, originals: Layout) {
  live real = @credited.map(pot => words.letters(session.game, pot))

  if not @real.is_empty() {
    <p class="credit">
      "Of your pots, "
      if @real.size == 1 { "the real one is " } else { "the real ones are " }
      "{words.listed(@real, "and")}."
    </p>
  }
  <p class="account">"You submitted this:"</p>
  <Contrast other={submitted} originals={originals}/>
}

// Shows an assembly that never existed, and a test that would have said so.
view Contrast(other: Layout, originals: Layout) {
  test = session.game.inquiry.tray.plan.first_where(test => test.tells_apart(other, originals))
    else return

  <Sketch layout={other} shapes={session.felt.shapes} frame={rivals.frame} marked={test.shard}/>
  <p class="lesson">
    "A test of the {words.test_name(session.game, test)} gives "
    <b>{words.reading(session.game, predict(originals, test))}</b>
    ", where this needs "
    <b>{words.reading(session.game, predict(other, test))}</b>
    "."
  </p>
}
