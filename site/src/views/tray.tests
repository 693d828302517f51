import test_tabs { BrowserTab, css, open_blank_tab, wait }
import ../helpers { carry, guidance, is_turned, letter, middle_of, open_seed, select, shard, spot }
import ../play/bench { FeltSize }

with test_tabs

fn open_well() -> BrowserTab {
  tab = open_blank_tab()
  tab.set_reduced_motion(true)
  tab.visit("/")
  if is_turned(tab, 0) { tab.double_click(shard(0)) }
  tab
}

test "a shard that's dragged to its mate shows where it will land, and joins it" {
  tab = open_well()
  carry(tab, 1, 0, 85.0, 5.0)
  expect tab.count(css(".landing")) == 1 and tab.is_disabled("Lift out")
  tab.pointer_up()
  expect tab.count(css(".landing")) == 0 and tab.is_enabled("Lift out")
  expect (spot(tab, 0).1 - spot(tab, 1).1).abs() < 0.5 and spot(tab, 0).0 < spot(tab, 1).0

  tab.click("Undo")
  expect tab.is_disabled("Lift out")
}

test "a shard that's dragged to a stranger doesn't join it" {
  tab = open_well()
  carry(tab, 7, 0, 85.0, 5.0)
  expect tab.count(css(".landing")) == 0 and tab.count(css(".overlay .face")) == 1
  tab.pointer_up()
  expect tab.is_disabled("Lift out")
}

test "a click moves nothing, and a double click turns a shard over" {
  tab = open_well()
  (before, was_turned) = (spot(tab, 3), is_turned(tab, 3))
  tab.click(shard(3))
  expect spot(tab, 3) == before and tab.attribute(shard(3), "aria-pressed") == "true"
  tab.double_click(shard(3))
  expect is_turned(tab, 3) != was_turned
}

test "scissors part a break" {
  tab = open_well()
  carry(tab, 2, 0, -20.0, -90.0)
  tab.pointer_up()
  expect tab.is_enabled("Lift out")
  tab.click(css(".scissors"))
  expect tab.is_disabled("Lift out") and tab.count(css(".scissors")) == 0
}

// The window is short, so that a key could scroll it.
fn open_jar() -> BrowserTab {
  tab = open_seed(:well, 3)
  tab.set_reduced_motion(true)
  tab.resize(1280, 600)
  tab.click("Ask a colleague for one")
  select(tab, "C")
  tab
}

// Returns how far the key has scrolled the page.
fn press_on(tab: BrowserTab, target: Str, key: Str) -> F64 {
  tab.focus(target)
  before = tab.bounding_box(css("h1")).y
  tab.press(key)
  wait(1s)
  before - tab.bounding_box(css("h1")).y
}

test "Space on the scissors parts the break, and doesn't scroll the page" {
  tab = open_jar()
  scrolled = press_on(tab, "Part H from D", each("enter", "space"))
  expect guidance(tab).starts_with("2 pieces on the tray.")
  expect scrolled == 0.0
}

test "Space that's held down on the scissors doesn't scroll the page either" {
  tab = open_jar()
  tab.focus("Part H from D")
  before = tab.bounding_box(css("h1")).y
  tab.key_down("space")
  for _ in 0..2 { tab.key_repeat("space") }
  tab.key_up("space")
  wait(1s)
  expect guidance(tab).starts_with("2 pieces on the tray.")
  expect tab.bounding_box(css("h1")).y == before
}

// The browser gives these no keys of their own. They're found as a player would, by Tab.
fn drawn_buttons(tab: BrowserTab) -> List<Text> {
  var labels = List<Text>()
  tab.focus("How to play")
  for _ in 0..tab.count(css("button, [tabindex]")) {
    tab.press("tab")
    if tab.count(css("[role=button]:focus")) == 0 { continue }
    label = tab.attribute(css(":focus"), "aria-label") else panic("a drawn button has a label")
    if not labels.has(label) { labels.push(label) }
  }

  labels
}

test "on everything that's drawn as a button, Space does what Enter does, and neither scrolls" {
  set_time_limit(120s)
  tab = open_jar()
  labels = drawn_buttons(tab)
  expect labels.size == tab.count(css("[role=button]")) and labels.has("Part H from D")
  for label in labels {
    var outcomes = List<Text>()
    for key in ["enter", "space"] {
      tab.click("Lay out reconstruction 1")
      select(tab, if label == "Shard C" { "G" } else { "C" })
      before = tab.screen()
      expect press_on(tab, label, key) == 0.0 and tab.screen() != before
      outcomes.push(tab.screen())
    }

    expect outcomes[0] == outcomes[1]
  }
}

test "the keys turn a shard, lift it out and undo that" {
  tab = open_well()
  carry(tab, 1, 0, 85.0, 5.0)
  tab.pointer_up()
  tab.press("t")
  expect is_turned(tab, 0) and is_turned(tab, 1)
  tab.press("l")
  expect tab.is_disabled("Lift out")
  tab.press("ctrl+z")
  expect tab.is_enabled("Lift out")
}

test "a drag that's interrupted by a key makes no join" {
  tab = open_well()
  before = spot(tab, 1)
  carry(tab, 1, 0, 85.0, 5.0)
  tab.press(each("escape", "t"))
  tab.pointer_up()
  expect tab.count(css(".overlay")) == 0 and guidance(tab).starts_with("Drag a shard")
  expect (spot(tab, 1).0 - before.0).abs() < 60.0 and (spot(tab, 1).1 - before.1).abs() < 60.0
}

test "a second finger doesn't take the shard, and a canceled touch puts it back" {
  tab = open_well()
  (held, other, mate) = (spot(tab, 1), spot(tab, 5), spot(tab, 0))
  tab.finger_down(css("#tray"), held.0, held.1)
  tab.finger_down(css("#tray"), other.0, other.1, finger: 2)
  tab.finger_move(css("#tray"), mate.0 + 85.0, mate.1)
  tab.finger_up(finger: 2)
  expect tab.count(css(".landing")) == 1
  tab.cancel_touch()
  expect tab.count(css(".overlay")) == 0 and tab.is_disabled("Undo")
}

test "the jar is drawn with its courses in order, and its neck turned over" {
  tab = open_well()
  tab.click("Ask a colleague for one")
  heights = [0, 2, 4, 7].map(number => spot(tab, 0).1 - spot(tab, number).1)
  expect heights.map(height => height.round()) == [0.0, 90.0, 171.0, 258.0]
  expect spot(tab, 4).0 < spot(tab, 5).0 and spot(tab, 7).0 < spot(tab, 6).0
  expect [0, 2, 4, 7].map(number => is_turned(tab, number)) == [false, false, false, true]
}

test "a shard that's carried stays under the pointer when the page is scrolled" {
  tab = open_well()
  tab.resize(1280, 500)
  carry(tab, 1, 1, 10.0, 0.0)
  tab.scroll_by(css("#tray"), 0.0, 60.0)
  tab.point_at(css("#tray"), 480.0, 260.0)
  expect tab.bounding_box(css("h1")).y < 0.0
  expect (spot(tab, 1).0 - 480.0).abs() < 2.0 and (spot(tab, 1).1 - 260.0).abs() < 2.0
}

type Upset = scroll | grow | shift

test "a carried shard follows the pointer, and a pressed one stays, however the tray moves" {
  set_time_limit(120s)
  tab = open_well()
  tab.resize(1280, 500)
  before = spot(tab, 1)
  is_carried = each(true, false)
  carry(tab, 1, 1, if is_carried { 10.0 } else { 0.0 }, 0.0)
  match each(Upset.all) {
    :scroll => tab.scroll_by(css("#tray"), 0.0, 40.0)
    :grow => tab.resize(1280, 900)
    :shift => tab.resize(1400, 500)
  }

  if is_carried { tab.point_at(css("#tray"), 480.0, 260.0) } else { tab.pointer_up() }
  (x, y) = if is_carried { (480.0, 260.0) } else { before }
  expect (spot(tab, 1).0 - x).abs() < 2.0 and (spot(tab, 1).1 - y).abs() < 2.0
}

fn tap_at(tab: BrowserTab, x: F64, y: F64) {
  wait(1s)
  tab.finger_down(css("#tray"), x, y)
  tab.finger_up()
}

// The jar is as far right as it goes, where its scissors have to lie over it.
fn open_jar_on_a_phone() -> BrowserTab {
  tab = open_blank_tab()
  tab.add_touch_screen()
  tab.set_reduced_motion(true)
  tab.resize(390, 844)
  tab.visit("/")
  tab.tap("Ask a colleague for one")
  (x, y) = spot(tab, 2, :tall)
  tab.finger_down(css("#tray"), x, y)
  tab.finger_move(css("#tray"), FeltSize.tall.width - 2.0, y)
  tab.finger_up()
  tab
}

fn is_whole(tab: BrowserTab) -> Bool {
  guidance(tab).starts_with("Reconstruction 1 makes one pot.")
}

test "a tap on a shard's edge only selects it, and a second tap there is on the scissors" {
  set_time_limit(120s)
  tab = open_jar_on_a_phone()
  (x, y) = middle_of(tab, css(".scissors[aria-label^='Part {letter(tab, 3)}'] > circle"), :tall)
  tap_at(tab, 60.0, 60.0)
  expect tab.count(css(".scissors")) == 0
  tap_at(tab, x - 8.0, y - 7.0)
  expect is_whole(tab) and tab.count(css(".scissors")) == 3
  expect tab.attribute(shard(5), "aria-pressed") == "true"
    and tab.count(css(".scissors:focus")) == 0
  tap_at(tab, x - 8.0, y - 7.0)
  expect guidance(tab).starts_with("Nearly there") and tab.count(css(".scissors")) == 1
}

test "no tap in or around the place of scissors that aren't showing changes a join" {
  set_time_limit(120s)
  tab = open_jar_on_a_phone()
  lower = each(1, 3, 5)
  (x, y) = middle_of(tab, css(".scissors[aria-label^='Part {letter(tab, lower)}'] > circle"), :tall)

  // A press on them that came to nothing mustn't count for a later one.
  tab.finger_down(css("#tray"), x, y)
  tab.cancel_touch()

  var selections = 0
  for left in [0.0, 10.0, 18.0, 28.0] {
    for down in [-12.0, 0.0, 12.0] {
      tap_at(tab, 60.0, 60.0)
      expect tab.count(css(".scissors")) == 0
      tap_at(tab, x - left, y + down)
      expect is_whole(tab)
      selections += tab.count(css(".selected"))
    }
  }

  expect selections > 0
}
