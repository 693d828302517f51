// The page as a whole: games from start to finish, the keys, and the window's shape. The folders
// saving/, storeroom/ and tabs/ test those subjects, and each view's tests are beside it.
import test_tabs { BrowserTab, css, wait }
import ./crate_helpers { game_of, open_crate, open_storeroom }
import ./helpers {
  is_turned, letter, open_both, open_deal, run_test, saved_well, scores, select, shard, stars,
  submit,
}
import ./play/saved_game { SavedGame }
import ./rules/catalog { Case }

with test_tabs

test "leaving a large tray with its last shard selected, or held, is harmless" {
  tab = open_deal(:kiln, 0)
  tab.hover(css("#shard-15 > .face > text"))
  tab.pointer_down()
  tab.press_in(css("[role=tab][aria-selected=true]"), "home")
  tab.pointer_up()
  expect tab.count(css(".handle")) == 8 and tab.is_disabled("Turn over") and tab.is_disabled("Undo")
}

// README.md walks a new player through this, so the two have to change together.
test "the README's crate goes from its link to three stars" {
  tab = open_crate("S-9")
  expect tab.count(css(".handle")) == 8 and tab.texts(css(".hours")) == ["3 of 3 hours left"]
  for pair in ["EA", "GE", "CG", "DG", "FD", "HF", "BH"] {
    tab.click("Shard {pair[..1]}")
    tab.click("Join {pair[1..]}")
  }

  expect helpers.guidance(tab).starts_with("Reconstruction 1 makes one pot.")
  for _ in 0..2 { tab.click("Ask a colleague for one") }
  expect tab.texts(css(".tally")) == ["3 of 3 found"]

  tab.click("Shard D")
  expect tab.texts(css("[data-method=marks] :is(.forecast, button)"))
    == ["dot up if no. 1", "dot down if no. 2 or 3", "Test D · 1 h"]
  tab.click(css("[data-method=marks] button"))
  expect tab.texts(css(".results li")) == ["Finger marks of D: dot up"]
  expect tab.texts(css(".struck .numeral")) == ["2", "3"]

  tab.click("Lay out reconstruction 1")
  submit(tab)
  expect tab.texts(css(".verdict :is(h2, .summary)"))
    == ["Established", "These shards were one pot."]
  expect stars(tab) == 3
}

// The kitchen's fifth assembly is the stemmed jar with the zigzag band, and the bowl with the
// ferns.
test "a larger tray can be played from start to finish" {
  tab = open_deal(:kitchen, 4)
  for _ in 0..6 { tab.click("Ask a colleague for one") }
  tab.press_in(shard(6), "enter")
  expect tab.texts(css("[data-method=wall] .forecast"))
    == ["9 mm if no. 1 or 4", "6 mm if no. 2 or 5", "7 mm if no. 3 or 6"]
  run_test(tab, 6, "wall")
  expect tab.texts(css(".rival:not(.struck) .numeral")) == ["2", "5"]
  tab.press_in(shard(4), "enter")
  expect tab.texts(css("[data-method=wall] .forecast")) == ["7 mm if no. 2", "8 mm if no. 5"]
  run_test(tab, 4, "wall")
  expect tab.texts(css(".rival:not(.struck) .numeral")) == ["5"]

  tab.click("Lay out reconstruction 5")
  expect helpers.guidance(tab)
    == "Reconstruction 5 makes two pots. It's the only one left, so submit it."
  pots = [[0, 1, 2, 3, 6, 7, 10, 11][..], [4, 5, 8, 9][..]]
  members = pots.map(pot => "Shards " + pot.map(number => letter(tab, number)).sorted().join(" "))
  submit(tab)
  expect stars(tab) == 3 and tab.texts(css(".members")) == members
  tab.click("On to the Wreck")
  expect scores(tab)[3] == "★★★" and tab.texts(css(".tally")) == ["0 of 10 found"]
}

test "hours that are badly spent leave only a guess" {
  tab = open_deal(:kitchen, 4)
  for _ in 0..6 { tab.click("Ask a colleague for one") }
  run_test(tab, 6, "marks")
  run_test(tab, 4, "clay")
  tab.press_in(shard(6), "enter")
  expect tab.texts(css("[data-method=wall] .outlook")) == ["There aren't enough hours left."]
  expect tab.is_disabled(css("[data-method=wall] button"))
  tab.click("Lay out reconstruction 5")
  expect helpers.guidance(tab).ends_with("but you can submit your best guess.")
}

test "no series of clicks makes the page panic" {
  set_time_limit(120s)
  open_deal(each(Case.well, Case.wreck), 1).run_random_steps(80)
}

test "the keys do nothing behind the instructions, or once the report is in" {
  tab = open_both()
  tab.press_in(shard(4), "enter")
  tab.click("How to play")
  tab.press("t")
  tab.click("Back to the tray")
  submit(tab)
  tab.press("t")
  tab.press("ctrl+z")
  tab.reload()
  expect tab.is_visible("Those pots never existed")
}

test "Undo takes back just the last 200 moves" {
  set_time_limit(120s)
  tab = open_crate("S-1")
  a = game_of("S-1").order[0]
  expect letter(tab, a) == "A" and is_turned(tab, a)
  select(tab, "A")
  for _ in 0..201 { tab.press("t") }
  for _ in 0..199 { tab.press("ctrl+z") }
  expect tab.is_enabled("Undo") and is_turned(tab, a)
  tab.click("Undo")
  expect tab.is_disabled("Undo") and not is_turned(tab, a)
}

test "the largest tray fits a phone, and keeps its joins when the window changes" {
  tab = open_deal(:kiln, 0)
  tab.click("Ask a colleague for one")
  expect tab.attribute(css("#tray"), "viewBox") == "0 0 960 520"
  tab.resize(360, 740)
  run_test(tab, 10, "marks")
  expect tab.attribute(css("#tray"), "viewBox") == "0 0 600 800"
  expect not tab.overflows_horizontally(css("html"))
  expect helpers.guidance(tab).starts_with("Reconstruction 1 makes three pots.")
  submit(tab)
  expect not tab.overflows_horizontally(css("html"))
  wait(1s)
  expect tab.bounding_box(css(".gallery")).y > 0.0
}

test "mending that was scattered by mistake can be got back after the phone is turned" {
  tab = open_deal(:well, 0)
  helpers.join(tab, 0, 1)
  tab.click("Scatter")
  tab.resize(360, 740)
  expect tab.is_enabled("Undo")
  tab.click("Undo")
  expect helpers.guidance(tab).starts_with("7 pieces on the tray.")
}

test "Undo takes back every move, onto the felt, whenever the window has changed its shape" {
  set_time_limit(120s)
  (first, second) = each(((1280, 800), (360, 740)), ((360, 740), (1280, 800)))
  tab = open_deal(:well, 0)
  tab.set_reduced_motion(true)
  tab.resize(first.0, first.1)
  tab.press_in(shard(4), "enter")
  steps = ["Turn over", "Ask a colleague for one", "Lift out", "Scatter"]
  resized_after = each(0, 2, 3)
  var saved = List<SavedGame>()
  for at, step in steps {
    tab.click(step)
    saved.push(saved_well(tab))
    if at == resized_after { tab.resize(second.0, second.1) }
  }

  for at in reverse 0..steps.size - 1 {
    tab.click("Undo")
    expect saved_well(tab).places == saved[at].places
    expect_on_the_felt(tab)
  }

  tab.click("Undo")
  expect tab.is_disabled("Undo")
  expect_on_the_felt(tab)
}

fn expect_on_the_felt(tab: BrowserTab) {
  felt = tab.bounding_box(css("#tray"))
  expect tab.bounding_boxes(css(".handle .label")).all(label => label.overlaps(felt))
}

test "all seven tabs fit, with no sideways scrolling" {
  tab = open_storeroom()
  tab.click("Large")
  for width in [320, 390, 641, 781, 1001] {
    tab.resize(width, 844)
    expect not tab.overflows_horizontally(css("html"))
    expect not tab.overflows_horizontally(css("[role=tablist]"))
    boxes = tab.bounding_boxes(css("[role=tab]"))
    expect boxes.size == 7 and boxes.all(box => box.y == boxes[0].y)
    for at in 1..7 {
      expect boxes[at].x - boxes[at - 1].x - boxes[at - 1].width >= 4.0
    }
  }
}
