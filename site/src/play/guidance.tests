import test_tabs { BrowserTab, css, open_tab }
import ../helpers { join, letter, open_deal, select, shard }
import ../rules/catalog { Case }
import ../rules/samples { Pick }

const part_a_break = "These pieces can't all become whole pots. Part a break, and try another join."

fn line(tab: BrowserTab) -> Text { helpers.guidance(tab) }

test "one piece with a base at each end is a dead end, either way up" with test_tabs {
  tab = open_tab("/?crate=S-109")
  for pair in ["CE", "FB", "HD", "GA", "BE", "DB", "AD"] {
    select(tab, pair[..1])
    tab.click("Join {pair[1..]}")
  }

  expect line(tab) == part_a_break
  tab.click("Turn over")
  expect line(tab) == part_a_break
  tab.click("Undo")
  select(tab, "A")
  tab.click("Part from D")
  expect line(tab).starts_with("Nearly there")
  select(tab, "C")
  tab.click("Turn over")
  expect line(tab).starts_with("Reconstruction 1 makes two pots.")
}

// The dotted end of each of the Shrine's courses fits the plain end of any other.
fn stack(tab: BrowserTab, upper: Int, lower: Int) {
  tab.press_in(shard(upper), "enter")
  if helpers.is_turned(tab, upper) { tab.click("Turn over") }
  tab.click(css("[data-facing=down] button", text: "Join {letter(tab, lower)}"))
}

test "the Shrine says to keep joining only while something fits" with test_tabs {
  tab = open_deal(:shrine, 0)
  for left in 0..10 by 2 { join(tab, left, left + 1) }
  stack(tab, 8, 0)
  expect line(tab) == "4 pieces on the tray. Keep joining until every shard is in a whole pot."
  stack(tab, 4, 2)
  expect line(tab).starts_with("3 pieces on the tray.")
  stack(tab, 6, 4)
  expect line(tab) == part_a_break
}

// What each join that parts nothing would make.
fn one_join_on(layout: Layout) -> List<Layout> {
  open = layout.edges().filter(edge => layout.partner(edge) is none)
  open.flat_map(moving => open.filter_map(fixed => moves.joined(layout, moving, fixed)))
}

// A slow model. It stands each piece both ways up, after every series of the player's own joins.
fn finishes_by_hand(layout: Layout, edit tried: Set<List<Int>>) -> Bool {
  joins =
    layout.edges().map(edge => layout.partner(edge).map(it => 3 * it.shard + Int(it.side)) else -1)
  if tried.has(joins) { return false }
  tried.add(joins)

  var ways: List<Layout> = [layout]
  for piece in layout.pieces() { ways += ways.map(way => moves.turned(way, piece[0])) }
  if ways.any(way => way.is_whole()) { return true }
  for next in one_join_on(layout) {
    if finishes_by_hand(next, edit tried) { return true }
  }

  false
}

fn shows_no_sharp_break(layout: Layout) -> Bool {
  layout.edges().filter(edge => layout.partner(edge) is none).all(edge => {
    end = layout.course(edge.shard).end(edge.side) else return false
    end.crack()?.is_smooth else true
  })
}

test "however the pieces are joined, the line's advice is what a slow model finds can be done" (
  case: Case,
  picks: List<Pick>,
) {
  var game = Game(case, 0), layout = Layout.loose(case.courses()), next = one_join_on(layout)
  for at in 0..layout.places.size {
    layout = copy next[(picks.get(at) else at) % next.size]
    next = one_join_on(layout)
    game.note(layout)
    var tried = Set<List<Int>>()
    is_smooth = shows_no_sharp_break(layout)
    opening: Text = if layout.is_whole() {
      "Reconstruction"
    } else if (is_smooth or next.is_empty()) and not finishes_by_hand(layout, edit tried) {
      part_a_break
    } else if is_smooth {
      "Nearly there"
    } else {
      "{layout.pieces().size} pieces on the tray. Keep joining"
    }

    expect guidance(game, layout).starts_with(opening)
    if next.is_empty() { break }
  }
}
