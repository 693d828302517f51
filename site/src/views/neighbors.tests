// A ruling has to name the result that it rests on, so these tests have more than one to choose
// from, or more than one rival to rule on.
import test_tabs { BrowserTab, css }
import ../helpers {
  guidance, join, letter, open_deal, open_kitchen_with_two_results, run_test, shard,
}

with test_tabs

// The label of each of the selected shard's neighbors that has this class, in order.
fn marked(tab: BrowserTab, class: Str) -> List<Text> {
  tab.texts(css(".candidate.{class} :is(button, .ending)"))
}

test "each neighbor is ruled out or strengthened by the result that bears on it" {
  tab = open_kitchen_with_two_results()
  tab.click("Lay out reconstruction 5")
  tab.press_in(shard(4), "enter")
  marks = "the finger marks of {letter(tab, 6)} (dot down)"
  wall = "the wall thickness of {letter(tab, 4)} (8 mm)"

  // The marks say nothing of this edge, but they do rule out a rival for the one that it would
  // meet.
  expect tab.texts(css("[data-facing=up] small")) == ["Strengthened by {marks}."]
  expect tab.texts(css("[data-facing=down] small")).sorted()
    == ["Ruled out by {wall}. It would have read 7 mm.", "Strengthened by {wall}."]
  expect marked(tab, "ruled-out") == ["Join {letter(tab, 2)}"]
  expect marked(tab, "strengthened") == ["Join {letter(tab, 7)}", "Part from {letter(tab, 8)}"]
  expect tab.count(css(".tag")) == 2 and tab.texts(css(".tag[data-shard='4']")) == ["8 mm"]
}

test "a reconstruction or a join is blamed on a result that contradicts it, and not just the first" {
  tab = open_kitchen_with_two_results()
  (marks, wall) = ("finger marks of {letter(tab, 6)}", "wall thickness of {letter(tab, 4)}")
  expect tab.texts(css(".struck .caption"))
    == [marks, wall, wall, marks].map(name => "Ruled out by {name}")
  expect guidance(tab).ends_with("Test a shard that the reconstructions disagree about.")

  tab.click("Lay out reconstruction 2")
  expect guidance(tab) == "Reconstruction 2 is ruled out by the {wall} (8 mm)."
  expect tab.texts(css(".obstacle")) == ["The {wall} ruled these pots out."]
  tab.click("Scatter")
  join(tab, 4, 2)
  expect guidance(tab)
    == "The join of {letter(tab, 2)} and {letter(tab, 4)} is ruled out by the {wall} (8 mm)."
}

// Only the second and the sixth reconstruction join shard 4 to 7, and each falls to another result.
test "a join that no one result contradicts isn't ruled out, or strengthened once it's impossible" {
  tab = open_kitchen_with_two_results()
  run_test(tab, 6, "wall")
  tab.click("Lay out reconstruction 5")
  tab.press_in(shard(4), "enter")
  expect tab.texts(css("[data-facing=up] .candidate"))
    == ["Join {letter(tab, 7)}", "Open, as a rim"]
}

// The bulb with shard 4 was the lowest of three. The lip fits the base too, but that's a dead end.
test "all that fits the flask's base is listed and marked, with every reading that it would need" {
  tab = open_deal(:shrine, 2)
  run_test(tab, 4, "wall")
  tab.press_in(shard(0), "enter")
  wall = "the wall thickness of {letter(tab, 4)} (8 mm)"
  expect tab.texts(css(".candidate button")).sorted()
    == [1, 2, 4, 6, 8].map(number => "Join {letter(tab, number)}").sorted()
  expect tab.texts(css(".ruled-out small"))
    == List.filled(2, "Ruled out by {wall}. It would have read 6 mm or 7 mm.")
  for (number, mark) in [(2, "ruled_out"), (4, "strengthened"), (6, "ruled_out"), (8, "fits")] {
    expect tab.attribute(css("#shard-{number} [data-side=plain]"), "data-mark") == mark
  }
}

// Shard 2 is joined to 5 in three of the ten reconstructions, and in one of the five that are left.
test "a result that makes a join less likely isn't said to strengthen it" {
  tab = open_deal(:wreck, 0)
  run_test(tab, 4, "marks")
  tab.press_in(shard(2), "enter")
  expect tab.texts(css(".results b")) == ["dot up"]
  expect marked(tab, "strengthened") == ["Join {letter(tab, 4)}"]
  expect tab.attribute(css("#shard-5 [data-side=dotted]"), "data-mark") == "fits"
}
