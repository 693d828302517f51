import test_tabs { BrowserTab, css, open_tab, wait }
import ./helpers {
  expect_the_well_and_five_stars, is_turned, letter, open_both, open_deal, open_saved, run_test,
  saved_well, scores, shard, stars, store, submit, visit,
}
import ./play/saves { SavedGame }
import ./rules/catalog { Case, place }

with test_tabs

test "a game outlasts a reload, and a visit to another tray" {
  tab = open_both()
  run_test(tab, 4, "wall")
  (results, advice) = (tab.texts(css(".results li")), helpers.guidance(tab))
  visit(tab, "Kiln")
  tab.reload()
  expect tab.count(css(".handle")) == 16 and tab.texts(css(".hours")) == ["6 of 6 hours left"]
  visit(tab, "Well")
  expect tab.texts(css(".hours")) == ["1 of 3 hours left"] and tab.is_disabled("Undo")
  expect tab.texts(css(".results li")) == results and helpers.guidance(tab) == advice
}

// Each shard's letter, and whether it's upside down.
fn faces(tab: BrowserTab) -> List<(Text, Bool)> {
  List.filled_by(tab.count(css(".handle")), number => (letter(tab, number), is_turned(tab, number)))
}

test "a new deal looks the same after a visit to another tray" {
  tab = open_tab("/")
  visit(tab, "Cellar")
  before = faces(tab)
  visit(tab, "Well")
  visit(tab, "Cellar")
  expect faces(tab) == before and before.size == 10
}

test "the very first deal looks the same after a visit to another tray" {
  tab = open_tab("/")
  before = faces(tab)
  visit(tab, "Cellar")
  visit(tab, "Well")
  expect faces(tab) == before and before.size == 8
}

type Opening = reload | new_tab | other_tray

test "a deal looks the same however it's opened again" {
  set_time_limit(120s)
  var tab = open_tab("/"), case = Case.well, seen = Map<Case, List<(Text, Bool)>>()
  seen[case] = faces(tab)
  for _ in 0..2 {
    match each(Opening.all) {
      :reload => tab.reload()
      :new_tab => tab = open_tab("/")
      :other_tray => {
        case = if case == :well { :shrine } else { :well }
        visit(tab, place(case))
      }
    }

    shown = faces(tab)
    expect seen.get_or_insert(case, shown) == shown
  }
}

// What the first release saved after one test of shard 4, with the loose shards as it dealt them.
fn first_release_save(seed: Int, method: Str, turned: [Int]) -> Text {
  places = List.filled_by(8, at => "\{\"piece\":{at},\"row\":0,\"is_turned\":{turned.has(at)}\}")
  `{"current":"well","games":[{"case":"well","seed":SEED,"tests":[{"shard":4,"method":"METHOD"}],"found":[],"places":[PLACES]}],"scores":[]}`
    .replace("SEED", "{seed}")
    .replace("METHOD", method)
    .replace("PLACES", places.join(","))
}

test "a jar that the first release saved goes on to three stars" {
  tab = open_saved(first_release_save(2, "marks", [2, 4, 5, 6]))
  expect tab.texts(css(".results li")) == ["Finger marks of F: dot up"]
  expect tab.texts(css(".hours")) == ["2 of 3 hours left"]
  tab.click("Ask a colleague for one")
  submit(tab)
  expect stars(tab) == 3 and tab.texts(css(".members")) == ["Shards A B C D E F G H"]
}

test "two bowls that the first release saved go on to two stars" {
  tab = open_saved(first_release_save(3, "wall", [0, 1]))
  expect tab.texts(css(".results li")) == ["Wall thickness of A: 8 mm"]
  expect tab.texts(css(".hours")) == ["1 of 3 hours left"]
  tab.click("Ask a colleague for one")
  submit(tab)
  expect stars(tab) == 2 and tab.texts(css(".members")) == ["Shards C E F G", "Shards A B D H"]
}

// Shard 2 is A, which that release only dealt dot down if the originals were the jar.
test "loose shards that the first release saved lie as they would be dealt now" {
  tab = open_saved(first_release_save(2, "marks", [2, 4, 5, 6]))
  opened = faces(tab)
  tab.click("Scatter")
  expect faces(tab) == opened
}

test "a move that's undone stays undone after a reload" {
  tab = open_both()
  expect helpers.guidance(tab).ends_with("Test a shard that the reconstructions disagree about.")
  tab.click("Undo")
  tab.reload()
  expect helpers.guidance(tab).starts_with("Reconstruction 1 makes one pot.")
}

test "leaving a large tray with its last shard selected, or held, is harmless" {
  tab = open_deal(:kiln, 0)
  tab.hover(css("#shard-15 > .face > text"))
  tab.pointer_down()
  tab.press_in(css("[role=tab][aria-selected=true]"), "home")
  tab.pointer_up()
  expect tab.count(css(".handle")) == 8 and tab.is_disabled("Turn over") and tab.is_disabled("Undo")
}

test "a verdict outlasts a reload, and a new deal keeps the stars" {
  tab = open_both()
  run_test(tab, 4, "wall")
  tab.click("Lay out reconstruction 1")
  submit(tab)
  tab.reload()
  expect stars(tab) == 2
  tab.click("Deal this tray again")
  expect tab.texts(css(".tally")) == ["0 of 2 found"]
    and tab.texts(css(".hours")) == ["3 of 3 hours left"]
  expect scores(tab)[..2] == ["★★☆", "☆☆☆"]
}

test "a game goes on while its saves fail, or after they've been erased" {
  tab = open_both()
  if each(true, false) {
    tab.set_storage_full(true)
  } else {
    store(tab, Map(), is_heard: each(true, false))
  }

  run_test(tab, 4, "marks")
  tab.click("Lay out reconstruction 1")
  submit(tab)
  visit(tab, "Cellar")
  visit(tab, "Well")
  expect stars(tab) == 3
}

test "a save that fails is reported until it, or a later one, gets through with all that's owed" {
  warning = "Your changes couldn't be saved on this device."
  tab = open_both()
  tab.set_storage_full(true)
  run_test(tab, 4, "wall")
  tab.click("Try again")
  expect tab.is_visible(warning)
  tab.set_storage_full(false)
  if each(true, false) { tab.click("Try again") } else { visit(tab, "Cellar") }
  wait(1s)
  expect not tab.is_visible(warning)
  tab.reload()
  visit(tab, "Well")
  expect tab.texts(css(".hours")) == ["1 of 3 hours left"]
}

test "saved text that can't be read gives a fresh first tray" {
  tab = open_tab("/")
  tab.store(:local, "one-pot-or-two", "\{\"current\": 7")
  tab.reload()
  expect tab.count(css(".handle")) == 8
}

fn save_with_damaged_kiln(current: Str) -> Text {
  well = `{"case":"well","seed":3,"tests":[{"shard":4,"method":"wall"}]}`
  earned = `{"case":"well","stars":3},{"case":"cellar","stars":2}`
  `{"current":"CURRENT","games":[WELL,{"case":"kiln","seed":"x"}],"scores":[EARNED]}`
    .replace("CURRENT", current)
    .replace("WELL", well)
    .replace("EARNED", earned)
}

test "a damaged game costs no other game, and no stars" {
  current = each("well", "kiln")
  tab = open_saved(save_with_damaged_kiln(current))
  if current == "well" {
    expect_the_well_and_five_stars(tab)
    visit(tab, "Kiln")
  }

  expect tab.count(css(".handle")) == 16 and tab.texts(css(".hours")) == ["6 of 6 hours left"]
  dealt = faces(tab)
  tab.reload()
  expect faces(tab) == dealt
  visit(tab, "Well")
  expect_the_well_and_five_stars(tab)
}

// The kitchen's fifth assembly is the stemmed jar with the zigzag band, and the bowl with the
// ferns.
test "a larger tray can be played from start to finish" {
  tab = open_deal(:kitchen, 4)
  for _ in 0..6 { tab.click("Ask a colleague for one") }
  tab.press_in(shard(6), "enter")
  expect tab.texts(css("[data-method=wall] .forecast"))
    == ["9 mm if no. 1 or 4", "6 mm if no. 2 or 5", "7 mm if no. 3 or 6"]
  run_test(tab, 6, "wall")
  expect tab.texts(css(".rival:not(.struck) .numeral")) == ["2", "5"]
  tab.press_in(shard(4), "enter")
  expect tab.texts(css("[data-method=wall] .forecast")) == ["7 mm if no. 2", "8 mm if no. 5"]
  run_test(tab, 4, "wall")
  expect tab.texts(css(".rival:not(.struck) .numeral")) == ["5"]

  tab.click("Lay out reconstruction 5")
  expect helpers.guidance(tab)
    == "Reconstruction 5 makes two pots. It's the only one left, so submit it."
  pots = [[0, 1, 2, 3, 6, 7, 10, 11][..], [4, 5, 8, 9][..]]
  members = pots.map(pot => "Shards " + pot.map(number => letter(tab, number)).sorted().join(" "))
  submit(tab)
  expect stars(tab) == 3 and tab.texts(css(".members")) == members
  tab.click("On to the Wreck")
  expect scores(tab)[3] == "★★★" and tab.texts(css(".tally")) == ["0 of 10 found"]
}

test "hours that are badly spent leave only a guess" {
  tab = open_deal(:kitchen, 4)
  for _ in 0..6 { tab.click("Ask a colleague for one") }
  run_test(tab, 6, "marks")
  run_test(tab, 4, "clay")
  tab.press_in(shard(6), "enter")
  expect tab.texts(css("[data-method=wall] .outlook")) == ["There aren't enough hours left."]
  expect tab.is_disabled(css("[data-method=wall] button"))
  tab.click("Lay out reconstruction 5")
  expect helpers.guidance(tab).ends_with("but you can submit your best guess.")
}

test "no series of clicks makes the page panic" {
  set_time_limit(120s)
  open_deal(each(Case.well, Case.wreck), 1).run_random_steps(80)
}

test "the keys do nothing behind the instructions, or once the report is in" {
  tab = open_both()
  tab.press_in(shard(4), "enter")
  tab.click("How to play")
  tab.press("t")
  tab.click("Back to the tray")
  submit(tab)
  tab.press("t")
  tab.press("ctrl+z")
  tab.reload()
  expect tab.is_visible("Those pots never existed")
}

test "the largest tray fits a phone, and keeps its joins when the window changes" {
  tab = open_deal(:kiln, 0)
  tab.click("Ask a colleague for one")
  tab.resize(360, 740)
  run_test(tab, 10, "marks")
  expect tab.attribute(css("#tray"), "viewBox") == "0 0 600 800"
  expect not tab.overflows_horizontally(css("html"))
  expect helpers.guidance(tab).starts_with("Reconstruction 1 makes three pots.")
  submit(tab)
  expect not tab.overflows_horizontally(css("html"))
  wait(1s)
  expect tab.bounding_box(css(".gallery")).y > 0.0
}

test "mending that was scattered by mistake can be got back after the phone is turned" {
  tab = open_deal(:well, 0)
  helpers.join(tab, 0, 1)
  tab.click("Scatter")
  tab.resize(360, 740)
  expect tab.is_enabled("Undo")
  tab.click("Undo")
  expect helpers.guidance(tab).starts_with("7 pieces on the tray.")
}

test "Undo takes back every move, onto the felt, whenever the window has changed its shape" {
  set_time_limit(120s)
  (first, second) = each(((1280, 800), (360, 740)), ((360, 740), (1280, 800)))
  tab = open_deal(:well, 0)
  tab.set_reduced_motion(true)
  tab.resize(first.0, first.1)
  tab.press_in(shard(4), "enter")
  steps = ["Turn over", "Ask a colleague for one", "Lift out", "Scatter"]
  resized_after = each(0, 2, 3)
  var saved = List<SavedGame?>()
  for at, step in steps {
    tab.click(step)
    saved.push(saved_well(tab))
    if at == resized_after { tab.resize(second.0, second.1) }
  }

  for at in reverse 0..steps.size - 1 {
    tab.click("Undo")
    expect saved_well(tab)?.places == saved[at]?.places
    expect_on_the_felt(tab)
  }

  tab.click("Undo")
  expect tab.is_disabled("Undo")
  expect_on_the_felt(tab)
}

fn expect_on_the_felt(tab: BrowserTab) {
  felt = tab.bounding_box(css("#tray"))
  expect tab.bounding_boxes(css(".handle .label")).all(label => label.overlaps(felt))
}
