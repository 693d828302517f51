// Tabs of one browser that take turns, each hearing of the others' saves.
import test_tabs { css, open_tab, wait }
import ../crate_helpers {
  expect_the_welcome, listed_codes, open_crate, open_in_turn, run_first_test, shown_code, type_code,
}
import ../helpers { join, open_both, open_deal, progress, run_test, shard, visit }

with test_tabs

test "two tabs share one tray's hours, and leave each other's other trays alone" {
  first = open_both()
  (second, third) = (open_tab("/"), open_tab("/"))
  visit(third, "Cellar")
  third.click("Ask a colleague for one")
  run_test(first, 4, "wall")
  wait(1s)
  expect second.texts(css(".hours")) == ["1 of 3 hours left"]
  expect third.texts(css(".tally")) == ["1 of 4 found"] and third.is_enabled("Undo")
}

test "another tab's move empties Undo, and lets go of the selected shard" {
  (tab, other) = (open_both(), open_tab("/"))
  tab.press_in(shard(4), "enter")
  expect tab.is_enabled("Undo") and tab.is_enabled("Turn over")
  other.click("Scatter")
  wait(1s)
  expect tab.is_disabled("Undo") and tab.is_disabled("Turn over") and other.is_enabled("Undo")
}

test "tabs that take turns without a pause lose no result, and overspend no hours" {
  first = open_deal(:kitchen, 4)
  (second, third) = (open_tab("/"), open_tab("/"))
  run_test(first, 6, "wall")
  second.click("Ask a colleague for one")
  run_test(third, 4, "wall")
  first.click("Ask a colleague for one")
  wait(1s)
  for tab in [first, second, third] {
    for _ in 0..2 {
      expect tab.texts(css(".results b")) == ["6 mm", "8 mm"]
      expect tab.texts(css(".hours")) == ["1 of 5 hours left"]
      expect tab.texts(css(".tally")) == ["2 of 6 found"]
      tab.reload()
    }
  }
}

test "tabs that take turns in one crate and in others lose no crate, and no result" {
  (first, second, third) = (open_crate("S-7"), open_crate("S-7"), open_crate("S-8"))
  run_first_test(first)
  run_first_test(third)
  join(second, 0, 1)
  third.click("Large")
  wait(1s)
  expect progress(first) == progress(second) and first.count(css(".results li")) == 1
  expect listed_codes(first) == [shown_code(third), "S-8", "S-7"]
  type_code(first, "S-8")
  expect first.count(css(".results li")) == 1
}

test "a report that another tab has closed doesn't open again by itself" {
  tab = open_both()
  tab.click("Submit these pots…")
  open_tab("/").click("Scatter")
  wait(1s)
  expect tab.count(css("dialog")) == 0
  tab.click("Lay out reconstruction 1")
  expect tab.count(css("dialog")) == 0
}

test "a report stays open just while the pots that it was opened for can be submitted" {
  (step, stays_open) = each(
    ("Scatter", false),
    ("Lay out reconstruction 1", false),
    ("Turn over", false),
    (css("[data-method=marks] button"), false),
    ("Lay out reconstruction 2", true),
    (css(".tray-name", text: "The Kiln"), true),
  )

  tab = open_both()
  tab.click("Submit these pots…")
  other = open_tab("/")
  other.press_in(shard(4), "enter")
  other.click(step)
  wait(1s)
  expect (tab.count(css("dialog")) == 1) == stays_open
  if stays_open { return }
  for number in [2, 1] {
    tab.click("Lay out reconstruction {number}")
    expect tab.count(css("dialog")) == 0
  }
}

test "another tab that's showing a thrown-out crate moves on too, and forgets its link" {
  first = open_in_turn(["S-1", "S-2"])
  second = open_crate("S-2")
  first.click("Throw out S-2")
  wait(1s)
  for tab in [first, second, first, second] {
    expect shown_code(tab) == "S-1" and listed_codes(tab) == ["S-1"]
    tab.reload()
  }

  second.click("Throw out S-1")
  wait(1s)
  for tab in [first, second, first, second] {
    expect_the_welcome(tab)
    tab.reload()
  }
}

test "of three tabs, only the one in the thrown-out crate moves, and a reload keeps my place" {
  (mine, other, moved) = (open_crate("S-1"), open_crate("S-3"), open_crate("S-2"))
  visit(mine, "Well")
  visit(mine, "Storeroom")
  type_code(mine, "S-1")
  for tab in [mine, other, moved] { join(tab, 0, 1) }
  before = (progress(mine), progress(other))
  mine.click("Throw out S-2")
  wait(1s)
  expect [mine, other, moved].map(shown_code) == ["S-1", "S-3", "S-3"]
  expect (progress(mine), progress(other)) == before and progress(moved) == before.1
  expect mine.is_enabled("Undo") and other.is_enabled("Undo")
  mine.reload()
  expect shown_code(mine) == "S-1" and listed_codes(mine) == ["S-3", "S-1"]
}
