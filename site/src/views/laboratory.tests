import test_tabs { css, open_blank_tab, open_tab }
import ../crate_helpers { open_crate }
import ../helpers { guidance, letter, open_both, open_kiln_with_q_tested, run_test_of, shard }

with test_tabs

test "each test says what each reconstruction predicts" {
  tab = open_both()
  tab.press_in(shard(6), "enter")
  base = [letter(tab, 0), letter(tab, 1)].sorted().join("+")
  expect tab.texts(css("[data-method=marks] .forecast")) == ["dot down if no. 1", "dot up if no. 2"]
  expect tab.texts(css("[data-method=wall] .forecast")) == ["6 mm if no. 1", "9 mm if no. 2"]
  expect tab.texts(css("[data-method=clay] .forecast"))
    == ["like base {base} if no. 1", "like no base if no. 2"]
}

test "a result costs its hours, and is named wherever it rules something out" {
  tab = open_both()
  tab.press_in(shard(4), "enter")
  name = letter(tab, 4)
  expect tab.texts(css(".hours")) == ["3 of 3 hours left"] and tab.count(css("[data-mark]")) == 0
  tab.click("Test the wall thickness of {name}, for 2 hours")

  expect tab.texts(css(".hours")) == ["1 of 3 hours left"] and tab.count(css(".pips .spent")) == 2
  expect tab.texts(css(".results li")) == ["Wall thickness of {name}: 7 mm"]
  expect tab.texts(css(".tag[data-shard='4']")) == ["7 mm"]
  expect tab.texts(css(".rival .caption")) == ["one pot", "Ruled out by wall thickness of {name}"]
  expect guidance(tab) == "Reconstruction 2 is ruled out by the wall thickness of {name} (7 mm)."
  expect tab.texts(css(".candidate small")) == [
    "Strengthened by the wall thickness of {name} (7 mm).",
    "Ruled out by the wall thickness of {name} (7 mm). It would have read 8 mm.",
  ]

  // Four shards make the bowls' two rims, and two more make the foot that's really a mouth.
  expect tab.count(css("[data-mark=ruled_out]")) == 6
  tab.click("Lay out reconstruction 1")
  expect tab.count(css("[data-mark=ruled_out]")) == 0
    and tab.count(css("[data-mark=strengthened]")) == 6
}

test "no hours go on a reading that's already certain, and Undo gives none back" {
  tab = open_both()
  tab.press_in(shard(0), "enter")
  expect tab.is_disabled(css("[data-method=marks] button"))
  tab.press_in(shard(4), "enter")
  tab.double_click(css("[data-method=marks] button"))
  tab.click("Undo")
  expect tab.texts(css(".hours")) == ["2 of 3 hours left"]
  expect tab.is_disabled(css("[data-method=wall] button"))
}

test "the laboratory says what it's waiting for, and why each test is or isn't on offer" {
  prompt = "Choose a shard on the tray to test it."
  tab = open_crate("M-4821")
  expect tab.texts(css(".prompt, .obstacle"))
    == [prompt, "Nothing has been tested yet.", "Every shard has to be in a whole pot first."]

  run_test_of(tab, "D", "marks")
  expect tab.texts(css(".outlook")) == [
    "Found: dot down",
    "Every reconstruction that's left agrees on this.",
    "This bears on a reconstruction that you haven't found.",
  ]
  expect tab.is_disabled(css("[data-method=wall] button"))
  expect tab.is_enabled(css("[data-method=clay] button"))
  expect tab.is_enabled("Turn over") and not tab.is_visible(prompt)

  tab.press("escape")
  expect tab.is_disabled("Turn over") and tab.is_visible(prompt)
}

test "the open edges that fit the selected shard light up" {
  tab = open_tab("/")
  tab.press_in(shard(2), "enter")
  expect tab.count(css("[data-mark=fits]")) == 3
  for (number, side) in [(0, "dotted"), (3, "inner"), (4, "plain")] {
    expect tab.count(css("#shard-{number} [data-mark=fits][data-side={side}]")) == 1
  }
}

test "on a phone, the tray, the hours and the three test buttons fit the screen together" {
  set_time_limit(120s)
  (width, height) = each((390, 844), (375, 553), (844, 390))
  tab = open_kiln_with_q_tested(width, height)
  expect tab.texts(css(".hours")) == ["2 of 6 hours left"]
  boxes = tab.bounding_boxes(css("#tray, .hours, .methods button"))
  expect boxes.size == 5
  for one in boxes {
    expect one.x >= 0.0 and one.x + one.width <= F64(width)
    expect boxes.all(other => other.y + other.height - one.y <= F64(height))
    expect boxes.count(other => other.overlaps(one)) == 1
  }
}

test "the hint only says to double-click where there's a mouse" {
  (width, has_touch_screen, turning) = each(
    (1366, false, "Double-click to turn it over."),
    (390, false, "Tap it, then press Turn over to flip it."),
    (844, true, "Tap it, then press Turn over to flip it."),
  )

  tab = open_blank_tab()
  if has_touch_screen { tab.add_touch_screen() }
  tab.resize(width, 800)
  tab.visit("/")
  expect guidance(tab) == "Drag a shard against one that it fits. {turning}"
}
