import test_tabs { BrowserTab, css, open_blank_tab }
import ../helpers { carry, is_turned, shard, spot }

with test_tabs

fn open_well() -> BrowserTab {
  tab = open_blank_tab()
  tab.set_reduced_motion(true)
  tab.visit("/")
  if is_turned(tab, 0) { tab.double_click(shard(0)) }
  tab
}

test "a shard that's dragged to its mate shows where it will land, and joins it" {
  tab = open_well()
  carry(tab, 1, 0, 85.0, 5.0)
  expect tab.count(css(".landing")) == 1 and tab.is_disabled("Lift out")
  tab.pointer_up()
  expect tab.count(css(".landing")) == 0 and tab.is_enabled("Lift out")
  expect (spot(tab, 0).1 - spot(tab, 1).1).abs() < 0.5 and spot(tab, 0).0 < spot(tab, 1).0

  tab.click("Undo")
  expect tab.is_disabled("Lift out")
}

test "a shard that's dragged to a stranger doesn't join it" {
  tab = open_well()
  carry(tab, 7, 0, 85.0, 5.0)
  expect tab.count(css(".landing")) == 0 and tab.count(css(".overlay .face")) == 1
  tab.pointer_up()
  expect tab.is_disabled("Lift out")
}

test "a click moves nothing, and a double click turns a shard over" {
  tab = open_well()
  (before, was_turned) = (spot(tab, 3), is_turned(tab, 3))
  tab.click(shard(3))
  expect spot(tab, 3) == before and tab.attribute(shard(3), "aria-pressed") == "true"
  tab.double_click(shard(3))
  expect is_turned(tab, 3) != was_turned
}

test "scissors part a break" {
  tab = open_well()
  carry(tab, 2, 0, -20.0, -90.0)
  tab.pointer_up()
  expect tab.is_enabled("Lift out")
  tab.click(css(".scissors"))
  expect tab.is_disabled("Lift out") and tab.count(css(".scissors")) == 0
}
