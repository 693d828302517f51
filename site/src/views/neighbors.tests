// A ruling has to name the result that it rests on, so these tests have more than one to choose
// from, or more than one rival to rule on.
import test_tabs { BrowserTab, css, open_tab }
import ../helpers {
  carry, guidance, is_turned, join, letter, open_deal, open_kitchen_with_two_results, open_seed,
  run_test, run_test_of, select, shard,
}

with test_tabs

// The label of each of the selected shard's neighbors that has this class, in order.
fn marked(tab: BrowserTab, class: Str) -> List<Text> {
  tab.texts(css(".candidate.{class} :is(button, .ending)"))
}

test "each neighbor is ruled out or strengthened by the result that bears on it" {
  tab = open_kitchen_with_two_results()
  tab.click("Lay out reconstruction 5")
  tab.press_in(shard(4), "enter")
  marks = "the finger marks of {letter(tab, 6)} (dot down)"
  wall = "the wall thickness of {letter(tab, 4)} (8 mm)"

  // The marks say nothing of this edge, but they do rule out a rival for the one that it would
  // meet.
  expect tab.texts(css("[data-facing=up] small")) == ["Strengthened by {marks}."]
  expect tab.texts(css("[data-facing=down] small")).sorted()
    == ["Ruled out by {wall}. It would have read 7 mm.", "Strengthened by {wall}."]
  expect marked(tab, "ruled-out") == ["Join {letter(tab, 2)}"]
  expect marked(tab, "strengthened") == ["Join {letter(tab, 7)}", "Part from {letter(tab, 8)}"]
  expect tab.count(css(".tag")) == 2 and tab.texts(css(".tag[data-shard='4']")) == ["8 mm"]
}

test "a reconstruction or a join is blamed on a result that contradicts it, and not just the first" {
  tab = open_kitchen_with_two_results()
  (marks, wall) = ("finger marks of {letter(tab, 6)}", "wall thickness of {letter(tab, 4)}")
  expect tab.texts(css(".struck .caption"))
    == [marks, wall, wall, marks].map(name => "Ruled out by {name}")
  expect guidance(tab).ends_with("Test a shard that the reconstructions disagree about.")

  tab.click("Lay out reconstruction 2")
  expect guidance(tab) == "Reconstruction 2 is ruled out by the {wall} (8 mm)."
  expect tab.texts(css(".obstacle")) == ["The {wall} ruled these pots out."]
  tab.click("Scatter")
  join(tab, 4, 2)
  expect guidance(tab)
    == "The join of {letter(tab, 2)} and {letter(tab, 4)} is ruled out by the {wall} (8 mm)."
}

// Only the second and the sixth reconstruction join shard 4 to 7, and each falls to another result.
test "a join that no one result contradicts is ruled out by two, and the third isn't named" {
  tab = open_kitchen_with_two_results()
  run_test(tab, 6, "wall")
  tab.click("Lay out reconstruction 5")
  tab.press_in(shard(4), "enter")
  walls = "the wall thickness of {letter(tab, 4)} (8 mm) and the wall thickness of {letter(tab, 6)} (6 mm)"
  expect tab.texts(css("[data-facing=up] :is(button, .ending, small)"))
    == ["Join {letter(tab, 7)}", "Ruled out by {walls} together.", "Open, as a rim"]
}

const wall_of_b = "the wall thickness of B (8 mm)"
const wall_of_g = "the wall thickness of G (7 mm)"
const joint_ruling = "The join of G and A is ruled out by {wall_of_b} and {wall_of_g} together."

// What's said of one join above or below the selected shard.
fn remarks(tab: BrowserTab, facing: Str, label: Str) -> List<Text> {
  at = tab.texts(css("[data-facing={facing}] button")).find(label) else panic("it's listed")
  tab.texts(css("[data-facing={facing}] .candidate:nth-of-type({at + 1}) small"))
}

// In this deal, A is shard 6.
test "two results rule out a join together, which is drawn so and can still be tried" {
  tab = open_seed(:shrine, 2)
  run_test_of(tab, "B", "wall")
  select(tab, "G")
  edge_of_a = css("#shard-6 [data-side=dotted]")
  expect remarks(tab, "down", "Join A") == ["Strengthened by {wall_of_b}."]
  expect tab.attribute(edge_of_a, "data-mark") == "strengthened"

  run_test_of(tab, "G", "wall")
  expect remarks(tab, "down", "Join A") == ["Ruled out by {wall_of_b} and {wall_of_g} together."]
  expect remarks(tab, "up", "Join F") == ["Ruled out by {wall_of_g}. It would have read 6 mm."]
  expect tab.attribute(edge_of_a, "data-mark") == "ruled_out"

  join_below(tab, "G", "A")
  expect guidance(tab) == joint_ruling
  tab.reload()
  expect guidance(tab) == joint_ruling
}

fn open_settled_shrine() -> BrowserTab {
  tab = open_seed(:shrine, 2)
  run_test_of(tab, "B", "wall")
  run_test_of(tab, "G", "wall")
  tab
}

fn join_below(tab: BrowserTab, upper: Str, lower: Str) {
  select(tab, upper)
  tab.click(css("[data-facing=down] button", text: "Join {lower}"))
}

// G is shard 4, and F is 8.
test "a join's several results are named as it's made, though another join is ruled out too" {
  tab = open_settled_shrine()
  tab.set_reduced_motion(true)
  join(tab, 8, 4)
  single_ruling = "The join of G and F is ruled out by {wall_of_g}."
  expect guidance(tab) == single_ruling

  if each(true, false) {
    join_below(tab, "G", "A")
  } else {
    if is_turned(tab, 6) { tab.double_click(shard(6)) }
    carry(tab, 6, 4, 0.0, 81.0)
    tab.pointer_up()
  }

  expect guidance(tab) == joint_ruling
  tab.reload()
  expect guidance(tab) == single_ruling
}

test "a join's several results are named as it's made, though it completes a reconstruction" {
  tab = open_settled_shrine()
  tab.click("Ask a colleague for one")
  for (shard_name, other) in [("G", "B"), ("A", "G"), ("F", "A")] {
    select(tab, shard_name)
    tab.click(css("[data-facing=down] button", text: "Part from {other}"))
  }

  for (upper, lower) in [("A", "B"), ("F", "G"), ("G", "A")] { join_below(tab, upper, lower) }
  expect guidance(tab) == joint_ruling and tab.texts(css(".struck .numeral")) == ["2"]
  tab.click("Lay out reconstruction 1")
  tab.click("Undo")
  expect guidance(tab) == "Reconstruction 2 is ruled out by {wall_of_g}."
}

test "results are named in the order that they came, and none is blamed for a dead end" {
  tab = open_seed(:shrine, 2)
  run_test_of(tab, "G", "wall")
  run_test_of(tab, "B", "wall")
  select(tab, "G")
  expect remarks(tab, "down", "Join A") == ["Ruled out by {wall_of_g} and {wall_of_b} together."]
  select(tab, "D")
  expect tab.texts(css(".candidate")).has("Join F")
}

// The bulb with shard 4 was the lowest of three. The lip fits the base too, but that's a dead end.
test "all that fits the flask's base is listed and marked, with every reading that it would need" {
  tab = open_deal(:shrine, 2)
  run_test(tab, 4, "wall")
  tab.press_in(shard(0), "enter")
  wall = "the wall thickness of {letter(tab, 4)} (8 mm)"
  expect tab.texts(css(".candidate button")).sorted()
    == [1, 2, 4, 6, 8].map(number => "Join {letter(tab, number)}").sorted()
  expect tab.texts(css(".ruled-out small"))
    == List.filled(2, "Ruled out by {wall}. It would have read 6 mm or 7 mm.")
  for (number, mark) in [(2, "ruled_out"), (4, "strengthened"), (6, "ruled_out"), (8, "fits")] {
    expect tab.attribute(css("#shard-{number} [data-side=plain]"), "data-mark") == mark
  }
}

// Shard 2 is joined to 5 in three of the ten reconstructions, and in one of the five that are left.
test "a result that makes a join less likely isn't said to strengthen it" {
  tab = open_deal(:wreck, 0)
  run_test(tab, 4, "marks")
  tab.press_in(shard(2), "enter")
  expect tab.texts(css(".results b")) == ["dot up"]
  expect marked(tab, "strengthened") == ["Join {letter(tab, 4)}"]
  expect tab.attribute(css("#shard-5 [data-side=dotted]"), "data-mark") == "fits"
}

// The whole of the selected shard's entry that has this button.
fn entry(tab: BrowserTab, label: Str) -> List<Text> {
  tab.texts(css(".candidate")).filter(text => text.starts_with(label))
}

fn glows(tab: BrowserTab, name: Str, mark: Str) -> Bool {
  tab.count(css("[aria-label='Shard {name}'] [data-mark={mark}]")) > 0
}

// E is joined to A in three of the eight reconstructions, and in one of the four that are left.
test "a join that two results together make less likely is no longer strengthened" {
  tab = open_tab("/?crate=M-37")
  (first, second) = each(("L", "C"), ("C", "L"))
  run_test_of(tab, first, "marks")
  if first == "L" {
    select(tab, "E")
    expect entry(tab, "Join A") == ["Join A Strengthened by the finger marks of L (dot down)."]
    expect glows(tab, "A", "strengthened")
  }

  run_test_of(tab, second, "marks")
  select(tab, "E")
  expect entry(tab, "Join A") == ["Join A"]
  expect glows(tab, "A", "fits") and not glows(tab, "A", "strengthened")
  expect entry(tab, "Join C") == ["Join C Strengthened by the finger marks of C (dot up)."]
}

test "nor is one that goes from four in twelve to one in four" {
  tab = open_tab("/?crate=L-15")
  for name in ["N", "P"] { run_test_of(tab, name, "marks") }
  select(tab, "J")
  expect entry(tab, "Join B") == ["Join B"]
  expect entry(tab, "Join K") == ["Join K Strengthened by the finger marks of P (dot up)."]
}

test "a rim below a shard, or a foot above it, would need it the other way up" {
  tab = open_seed(:well, 3)
  tab.click("Ask a colleague for one")
  select(tab, "A")
  expect tab.texts(css("[data-facing=down] .candidate"))
    == ["Part from E", "A rim, if it stood the other way up"]
  select(tab, "D")
  expect tab.texts(css("[data-facing=up] .candidate"))
    == ["Open, as a rim", "A foot, if it stood the other way up"]
  tab.click("Turn over")
  expect tab.texts(css("[data-facing=down] .candidate"))
    == ["A rim, if it stood the other way up", "Open, as a foot"]
}
