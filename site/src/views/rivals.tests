import test_tabs { BrowserTab, css, open_tab }
import ../crate_helpers { build, game_of, open_crate, open_storeroom, run_first_test, shown_code }
import ../helpers {
  guidance, is_turned, join, letter, open_both, open_deal, run_test, shard, visit,
}

with test_tabs

fn build_the_jar(tab: BrowserTab) {
  for (moving, fixed) in [(1, 0), (2, 0), (3, 2), (4, 2), (5, 4), (7, 4), (6, 7)] {
    join(tab, moving, fixed)
  }
}

fn stand_up(tab: BrowserTab, number: Int, is_wanted_turned: Bool) {
  tab.press_in(shard(number), "enter")
  if is_turned(tab, number) != is_wanted_turned { tab.click("Turn over") }
}

test "the jar, and then the two bowls, can be built without a pointer" {
  tab = open_tab("/")
  expect tab.texts(css(".tally")) == ["0 of 2 found"] and tab.count(css(".blank")) == 2
  stand_up(tab, 0, true)
  build_the_jar(tab)
  expect guidance(tab).starts_with("Nearly there") and tab.count(css(".rival")) == 0

  tab.click("Turn over")
  expect guidance(tab).starts_with("Reconstruction 1 makes one pot. But it isn't the only way.")
  tab.press_in(shard(2), "enter")
  tab.click("Part from {letter(tab, 4)}")
  stand_up(tab, 4, true)
  expect tab.texts(css(".rival .caption")) == ["one pot", "two pots"]
  expect tab.texts(css(".tally")) == ["2 of 2 found"] and tab.count(css(".blank")) == 0
}

test "a colleague supplies each missing reconstruction once, and any can be laid out again" {
  tab = open_tab("/")
  tab.click("Ask a colleague for one")
  tab.click("Ask a colleague for one")
  expect tab.is_disabled("Ask a colleague for one")
  expect guidance(tab).starts_with("Reconstruction 2 makes two pots.")
  tab.click("Lay out reconstruction 1")
  expect guidance(tab).starts_with("Reconstruction 1 makes one pot.")
  tab.click("Scatter")
  expect guidance(tab).starts_with("Drag a shard") and tab.count(css(".rival")) == 2
}

test "a shard's neighbors are listed by the way that it lies" {
  tab = open_tab("/")
  stand_up(tab, 2, false)
  expect tab.texts(css("[data-facing=up] .candidate"))
    == ["Join {letter(tab, 4)}", "Open, as a rim"]
  expect tab.texts(css("[data-facing=across] .candidate")) == ["Join {letter(tab, 3)}"]
  expect tab.texts(css("[data-facing=down] .candidate")) == ["Join {letter(tab, 0)}"]
  tab.click("Turn over")
  expect tab.texts(css("[data-facing=up] .candidate")) == ["Join {letter(tab, 0)}"]
}

test "each sketch marks the selected shard where that reconstruction puts it" {
  tab = open_both()
  tab.press_in(shard(6), "enter")
  (in_jar, in_bowl) = (marked(tab, 1), marked(tab, 2))
  expect in_jar.ends_with(" -306) rotate(180)") and in_bowl.ends_with(" -48) rotate(0)")
}

fn marked(tab: BrowserTab, number: Int) -> Text {
  target = css(".rivals li:nth-child({number}) .marked")
  tab.attribute(target, "transform") else panic("a shard in a sketch has a place")
}

test "a join that's been ruled out can still be tried, and the page names the result" {
  tab = open_deal(:well, 1)
  run_test(tab, 7, "marks")
  join(tab, 2, 4)
  expect guidance(tab)
    == "The join of {letter(tab, 2)} and {letter(tab, 4)} is ruled out by the finger marks of {letter(tab, 7)} (dot up)."
  expect tab.count(css("[data-mark=ruled_out]")) == 2
}

test "two bulbs of the flask can change places in one step" {
  tab = open_deal(:shrine, 0)
  stand_up(tab, 4, false)
  stand_up(tab, 2, false)
  tab.click(css("[data-facing=up] button", text: "Join {letter(tab, 4)}"))
  tab.click(css("[data-facing=down] button", text: "Join {letter(tab, 4)}"))
  expect tab.texts(css("[data-facing=down] .joined")) == ["Part from {letter(tab, 4)}"]
  expect tab.count(css(".joined")) == 1
}

test "a colleague offers the reconstructions that are still standing first" {
  tab = open_deal(:kitchen, 4)
  run_test(tab, 4, "wall")
  for _ in 0..4 { tab.click("Ask a colleague for one") }
  expect tab.texts(css(".struck .numeral")) == ["4"]
}

// Shards 4 and 5 are mates, and have been put on different courses. Nothing is in the way of 7.
test "Join keeps the joins that aren't in its way" {
  tab = open_deal(:kitchen, 0)
  for (moving, fixed) in [(4, 8), (7, 4), (5, 3), (5, 4)] { join(tab, moving, fixed) }
  tab.press_in(shard(4), "enter")
  expect tab.texts(css(".joined")).sorted()
    == [5, 7, 8].map(number => "Part from {letter(tab, number)}").sorted()
}

const ask = "Ask a colleague for one"
const reason = "A colleague will help once you've built one by hand."

test "in a crate the colleague helps once I've built a reconstruction, and says so until then" {
  set_time_limit(120s)
  tab = open_storeroom()
  tab.click("Large")
  run_first_test(tab)
  tab.reload()
  expect tab.is_disabled(ask) and tab.is_visible(reason)

  build(tab, game_of(shown_code(tab)).assemblies()[0])
  expect tab.is_enabled(ask) and not tab.is_visible(reason)
  tab.click("Undo")
  expect tab.is_enabled(ask) and not guidance(tab).starts_with("Reconstruction")
  tab.reload()
  tab.click(ask)
  expect tab.count(css(".rival")) == 2

  tab.click("Small")
  expect tab.is_disabled(ask) and tab.is_visible(reason)
  visit(tab, "Kiln")
  expect tab.is_enabled(ask) and not tab.is_visible(reason)
}

test "no reconstruction's number overlaps a pot, whether or not it's ruled out" {
  set_time_limit(120s)
  tab = open_crate("L-4821")
  tab.set_reduced_motion(true)
  build(tab, game_of("L-4821").assemblies()[0])
  for _ in 0..11 { tab.click(ask) }
  expect tab.texts(css(".numeral")) == List.filled_by(12, at => "{at + 1}")
  expect_numbers_clear_of_the_pots(tab)
  run_first_test(tab)
  expect tab.count(css(".struck")) > 0
  expect_numbers_clear_of_the_pots(tab)
}

// A sketch draws nothing outside its own box, so this holds whatever shape the pots are.
fn expect_numbers_clear_of_the_pots(tab: BrowserTab) {
  for (width, height) in [(1366, 800), (390, 844)] {
    tab.resize(width, height)
    others = tab.bounding_boxes(css(".rival :is(.sketch, .caption)"))
    expect others.size == 24
    for number in tab.bounding_boxes(css(".numeral")) {
      expect not others.any(other => other.overlaps(number))
    }
  }
}
