import test_tabs { BrowserTab, css, open_tab }
import ../helpers { join, letter, open_deal, select, shard }

const part_a_break = "These pieces can't all become whole pots. Part a break, and try another join."

fn line(tab: BrowserTab) -> Text { helpers.guidance(tab) }

test "one piece with a base at each end is a dead end, either way up" with test_tabs {
  tab = open_tab("/?crate=S-109")
  for pair in ["CE", "FB", "HD", "GA", "BE", "DB", "AD"] {
    select(tab, pair[..1])
    tab.click("Join {pair[1..]}")
  }

  expect line(tab) == part_a_break
  tab.click("Turn over")
  expect line(tab) == part_a_break
  tab.click("Undo")
  select(tab, "A")
  tab.click("Part from D")
  expect line(tab).starts_with("Nearly there")
  select(tab, "C")
  tab.click("Turn over")
  expect line(tab).starts_with("Reconstruction 1 makes two pots.")
}

// The dotted end of each of the Shrine's courses fits the plain end of any other.
fn stack(tab: BrowserTab, upper: Int, lower: Int) {
  tab.press_in(shard(upper), "enter")
  if helpers.is_turned(tab, upper) { tab.click("Turn over") }
  tab.click(css("[data-facing=down] button", text: "Join {letter(tab, lower)}"))
}

test "the Shrine says to keep joining only while something fits" with test_tabs {
  tab = open_deal(:shrine, 0)
  for left in 0..10 by 2 { join(tab, left, left + 1) }
  stack(tab, 8, 0)
  expect line(tab) == "4 pieces on the tray. Keep joining until every shard is in a whole pot."
  stack(tab, 4, 2)
  expect line(tab).starts_with("3 pieces on the tray.")
  stack(tab, 6, 4)
  expect line(tab) == part_a_break
}
