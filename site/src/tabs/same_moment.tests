// Tabs that act at the same moment, each saving before it has heard of the others' saves. Each has
// a browser of its own here, and the test carries the news between them.
import json
import test_tabs { BrowserTab, css, open_blank_tab, open_tab, wait }
import ../crate_helpers { listed_codes, shown_code, type_code }
import ../helpers {
  blank_copy, open_copy, open_old_save, progress, run_test, run_test_of, store, stored, submit,
  truth_of, visit,
}
import ../play/game { Game }
import ../play/old_save { OldSave }
import ../play/saved_game { SavedGame }
import ../rules/catalog { Case, place }
import ../rules/codes { CrateNumber }
import ../rules/samples { small }

with test_tabs

// What the tabs save during the deeds reaches storage in the tabs' order, and then they all hear.
fn at_the_same_moment(tabs: [BrowserTab], deeds: fn()) {
  before = stored(tabs[0])
  expect tabs.all(tab => stored(tab) == before)
  deeds()

  var after = copy before
  for tab in tabs {
    own = stored(tab)
    after.retain((key, _) => own.has(key) or not before.has(key))
    for key, text in own {
      if before.get(key) != text { after[key] = text }
    }
  }

  for tab in tabs { store(tab, after) }
  wait(1s)

  // A tab that saved on hearing the news would start another race.
  expect tabs.all(tab => stored(tab) == after)
}

test "links that are opened all at once are all listed, in one order" {
  first = open_tab("/?crate=S-1")
  links: List<Text> = ["M-1", "M-2", "M-3"]
  others = links.map(code => blank_copy(first, code))
  at_the_same_moment([first] + others, () => {
    for at, tab in others { tab.visit("/?crate={links[at]}") }
  })

  list = listed_codes(first)
  expect list.sorted() == links + ["S-1"] and list.last() == "S-1"
  expect others.map(shown_code) == links and others.all(tab => listed_codes(tab) == list)
  for tab in others { tab.close() }
  first.reload()
  expect listed_codes(first) == list
}

fn open_two_crates() -> BrowserTab {
  tab = open_tab("/?crate=S-1")
  type_code(tab, "M-4821")
  tab
}

fn in_either_order(one: BrowserTab, other: BrowserTab) -> List<BrowserTab> {
  each([one, other], [other, one])
}

test "a test is kept though another tab is opening a link" {
  set_time_limit(120s)
  tab = open_two_crates()
  other = blank_copy(tab, "other")
  (link, list): (Text, List<Text>) =
    each(("L-5", ["L-5", "M-4821", "S-1"]), ("M-4821", ["M-4821", "S-1"]))
  at_the_same_moment(in_either_order(tab, other), () => {
    run_test_of(tab, "D", "marks")
    other.visit("/?crate={link}")
  })

  for one in [tab, other, tab, other] {
    expect listed_codes(one) == list
    type_code(one, "M-4821")
    expect one.texts(css(".results li")) == ["Finger marks of D: dot down"]
    expect one.texts(css(".hours")) == ["5 of 6 hours left"]
    one.reload()
  }
}

test "a crate stays thrown out though another tab is opening a link" {
  tab = open_two_crates()
  other = blank_copy(tab, "other")
  at_the_same_moment(in_either_order(tab, other), () => {
    tab.click("Throw out S-1")
    other.visit("/?crate=L-5")
  })

  for one in [tab, other, tab, other] {
    expect listed_codes(one) == ["L-5", "M-4821"]
    one.reload()
  }
}

test "a test is kept though another tab is throwing its crate out" {
  tab = open_two_crates()
  other = open_copy(tab)
  at_the_same_moment(in_either_order(tab, other), () => {
    run_test_of(tab, "D", "marks")
    other.click("Throw out M-4821")
  })

  for one in [tab, other] {
    expect shown_code(one) == "S-1" and listed_codes(one) == ["S-1"]
    type_code(one, "M-4821")
    expect one.texts(css(".results li")) == ["Finger marks of D: dot down"]
    expect one.texts(css(".hours")) == ["5 of 6 hours left"]
  }
}

type Step = move | test | report
type Deed = step(Step) | throw_out | bring_back | open_link

fn crate(number: CrateNumber) -> Case { :crate(small(number)) }

// Each is in a different tray or crate. S-6 and S-7 begin thrown out, and those after are unopened.
const errands: List<(Deed, Case)> = [
  (:step(:test), :well),
  (:step(:report), :cellar),
  (:step(:move), crate(1)),
  (:step(:test), crate(2)),
  (:step(:report), crate(3)),
  (:throw_out, crate(4)),
  (:throw_out, crate(5)),
  (:bring_back, crate(6)),
  (:step(:test), crate(7)),
  (:open_link, crate(8)),
  (:step(:test), crate(9)),
]

// Each game has its originals laid out, and is saved as the first release would have saved it.
fn open_old_games() -> BrowserTab {
  games = errands[..9].map(((_, case)) => {
    game = Game(case, 3)
    SavedGame { case, seed: game.seed, places: game.assemblies()[truth_of(game)].places }
  })

  crates = games.filter_map(game => game.case.code())
  open_old_save(json.encode(OldSave {
    current: crate(1),
    games,
    crates,
    thrown_out: Set.of(crates[5..]),
  }))
}

fn go_to(tab: BrowserTab, case: Case) {
  visit(tab, place(case))
  if case is :crate(code) { type_code(tab, code.text()) }
}

fn take_step(tab: BrowserTab, case: Case, step: Step) {
  go_to(tab, case)
  test = case.tray().plan[0]
  match step {
    :move => tab.click("Scatter")
    :test => run_test(tab, test.shard, test.method.name)
    :report => submit(tab)
  }
}

fn perform(tab: BrowserTab, deed: Deed, case: Case) {
  code = case.code()?.text() else ""
  match deed {
    :step(step) => take_step(tab, case, step)
    :throw_out => tab.click("Throw out {code}")
    :bring_back => go_to(tab, case)
    :open_link => tab.visit("/?crate={code}")
  }
}

fn shown_game(tab: BrowserTab) -> List<Text> {
  progress(tab) + tab.texts(css(".verdict h2, .tally, [role=tab], [aria-current]"))
}

fn list_in(tab: BrowserTab) -> List<Text> {
  if tab.count(css(".shelves")) == 0 { visit(tab, "Storeroom") }
  tab.texts(css(".crates li"))
}

// The list in any order, and then each of the games with its stars, as a reload shows them.
fn survey(tab: BrowserTab) -> List<Text> {
  tab.reload()
  var seen = list_in(tab).sorted()
  for (_, case) in errands {
    go_to(tab, case)
    seen += shown_game(tab)
  }

  seen
}

test "whatever tabs do to different trays and crates at once ends as if they'd taken turns" {
  set_time_limit(120s)
  alone = open_old_games()
  tabs = List.filled_by(errands.size, at => open_copy(alone, "tab {at}"))
  at_the_same_moment(if each(true, false) { tabs } else { tabs.reversed() }, () => {
    for at, (deed, case) in errands { perform(tabs[at], deed, case) }
  })

  list = list_in(tabs[0])
  expect tabs.all(tab => list_in(tab) == list)
  for (deed, case) in errands { perform(alone, deed, case) }
  expect survey(tabs[0]) == survey(alone)
}

test "a tab that only opens, and looks at the same games, undoes nothing" {
  set_time_limit(120s)
  alone = open_old_games()
  (busy, idle) = (open_copy(alone, "busy"), blank_copy(alone, "idle"))
  at_the_same_moment([busy, idle], () => {
    for (deed, case) in errands { perform(busy, deed, case) }
    idle.visit("/?crate=S-4")
    for (_, case) in errands { go_to(idle, case) }
  })

  for (deed, case) in errands { perform(alone, deed, case) }
  expect survey(idle) == survey(alone)
}

test "with nothing saved, a tab that opens doesn't deal over another's first result" {
  (me, you) = (open_blank_tab(browser: "me"), open_blank_tab(browser: "you"))
  var left = List<Text>()
  at_the_same_moment(in_either_order(me, you), () => {
    for tab in [me, you] { tab.visit("/") }
    take_step(me, :well, :test)
    left = progress(me)
  })

  for tab in [me, you, me, you] {
    expect progress(tab) == left and tab.count(css(".results li")) == 1
    tab.reload()
  }
}

test "of two steps in one game at once, one is kept with its stars, and both tabs show it" {
  set_time_limit(120s)
  (mine, yours) = each((Step.test, Step.move), (Step.report, Step.test), (Step.test, Step.report))
  case = each(Case.well, crate(1))
  me = open_old_games()
  go_to(me, case)
  you = open_copy(me, "you")
  var outcomes = List<List<Text>>()
  at_the_same_moment([me, you], () => {
    for (tab, step) in [(me, mine), (you, yours)] {
      take_step(tab, case, step)
      outcomes.push(shown_game(tab))
    }
  })

  kept = shown_game(me)
  expect outcomes.has(kept)
  for tab in [you, me, you, me] {
    expect shown_game(tab) == kept
    tab.reload()
  }
}
