// The budget, the tests that can be run on the selected shard, and the results so far.
import icons { Icon }
import ../play/mending
import ../play/session
import ../play/words
import ../rules/lab { Finding, Method, Test, foot_mm }

pub table title(method: Method) -> Str {
  :marks => "Finger marks"
  :wall  => "Wall thickness"
  :clay  => "Clay"
}

pub fn purpose(method: Method) -> Text {
  match method {
    :marks => "Which way up it stood. The marks run from foot to rim."
    :wall => "How high it stood. A foot is {foot_mm} mm, and each course above is 1 mm thinner."
    :clay => "Which pot it's from. Each pot has its own clay, and every dark base has been sampled."
  }
}

pub view MethodIcon(method: Method) {
  match method {
    :marks => <Icon name={icons.fingerprint}/>
    :wall => <Icon name={icons.ruler}/>
    :clay => <Icon name={icons.microscope}/>
  }
}

pub view Laboratory() {
  live budget = session.game.inquiry.tray.budget
  live left = session.game.inquiry.hours_left()

  <section class="sheet" aria-label="Laboratory">
    <header>
      <h2>"Laboratory"</h2>
      <span class="pips" aria-hidden="true">
        for hour in 0..@budget { <i class.spent={hour >= @left}></i> }
      </span>
      <span class="hours">"{@left} of {words.hours(@budget)} left"</span>
    </header>
    if mending.selected is none {
      <p class="muted prompt">"Choose a shard on the tray to test it."</p>
    }
    <ul class="methods">
      for method in Method.all { <Offer method={method}/> }
    </ul>
  </section>
}

view Offer(method: Method) {
  live test = mending.selected.map(shard => Test { shard, method })

  <li data-method={method}>
    <span class="symbol"><MethodIcon method={method}/></span>
    <div>
      <h3>{title(method)}</h3>
      <small class="muted">{purpose(method)}</small>
      if @test is some(test) { <Outlook test={test}/> }
    </div>
    if @test is some(test) {
      <button
        class="small"
        aria-label="Test the {words.test_name(session.game, test)}, for {words.hours(method.hours)}"
        disabled={session.game.inquiry.refusal(test) is not none}
        on.click={session.run(test)}
      >
        "Test {session.game.letter(test.shard)} · {method.hours} h"
      </button>
    } else {
      <span class="muted price">{words.hours(method.hours)}</span>
    }
  </li>
}

// What the test found, why it can't be run, or what each reconstruction predicts.
view Outlook(test: Test) {
  live finding = session.game.inquiry.findings.first_where(finding => finding.test == test)
  live refusal = session.game.inquiry.refusal(test)
  live forecast = session.game.forecast(test)

  <div class="outlook">
    if @finding is some(finding) {
      <strong class="found">"Found: {words.reading(session.game, finding.reading)}"</strong>
    } else if @refusal == :nothing_to_learn {
      <em>"Every reconstruction that's left agrees on this."</em>
    } else if @refusal == :over_budget {
      <em>"There aren't enough hours left."</em>
    } else {
      for reading, numbers in @forecast key words.reading(session.game, reading) {
        <span class="forecast">
          <b>{words.reading(session.game, reading)}</b>
          " if no. {words.listed(numbers.map(number => "{number}"), "or")}"
        </span>
      }
      if @forecast.size < 2 {
        <em>"This bears on a reconstruction that you haven't found."</em>
      }
    }
  </div>
}

pub view Results(children: view()) {
  live findings = session.game.inquiry.findings

  <section class="sheet" aria-label="Results">
    <h2>"Results"</h2>
    if @findings.is_empty() { <p class="muted prompt">"Nothing has been tested yet."</p> }
    <ol class="results" aria-live="polite">
      for at, finding in @findings key at {
        <li><MethodIcon method={finding.test.method}/><Result finding={finding}/></li>
      }
    </ol>
    children()
  </section>
}

pub view Result(finding: Finding) {
  <span class="result">
    "{title(finding.test.method)} of {session.game.letter(finding.test.shard)}: "
    <b>{words.reading(session.game, finding.reading)}</b>
  </span>
}
