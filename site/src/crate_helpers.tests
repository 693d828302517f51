// What the page's tests share for the Storeroom and its crates.
import test_tabs { BrowserTab, css, open_tab }
import ./helpers { run_test, select, submit, truth_of, visit }
import ./play/bench { dealt_layout }
import ./play/game { Game }
import ./rules/codes { read_code }
import ./rules/layout { Facing, Layout }
import ./rules/shards { Edge }

pub const welcome = "Crates that nobody has opened"

pub fn open_storeroom(browser: Str = "tab") -> BrowserTab {
  tab = open_tab("/", browser: browser)
  visit(tab, "Storeroom")
  tab
}

pub fn open_crate(code: Str) -> BrowserTab { open_tab("/?crate={code}") }

pub fn open_in_turn(typed: [Str]) -> BrowserTab {
  tab = open_storeroom()
  for code in typed { type_code(tab, code) }
  tab
}

pub fn type_code(tab: BrowserTab, typed: Str) {
  tab.type("Crate's code", typed)
  tab.press("enter")
}

pub fn shown_code(tab: BrowserTab) -> Text { tab.texts(css(".code")).join("") }
pub fn listed_codes(tab: BrowserTab) -> List<Text> { tab.texts(css(".crates b")) }
pub fn listed(tab: BrowserTab) -> List<Text> { tab.texts(css(".crates :is(b, small, .stars)")) }

pub fn total(tab: BrowserTab) -> Text { tab.texts(css(".star-total"))[0] }

pub fn expect_the_welcome(tab: BrowserTab) {
  expect tab.is_visible(welcome) and tab.count(css(".crates, .handle, .code")) == 0
}

pub fn game_of(code: Str) -> Game { Game(:crate(read_code(code) else panic("it's a code")), 0) }

pub fn originals_of(code: Str) -> Layout {
  game = game_of(code)
  game.assemblies()[truth_of(game)]
}

// One of the plan's tests, which the lab is sure to offer.
pub fn run_first_test(tab: BrowserTab) {
  test = game_of(shown_code(tab)).inquiry.tray.plan[0]
  run_test(tab, test.shard, test.method.name)
}

// Builds whole pots from a crate that's still as it was dealt, using the list of what fits.
pub fn build(tab: BrowserTab, pots: Layout) {
  game = game_of(shown_code(tab))
  dealt = dealt_layout(pots.courses, game.order, game.seed)
  for shard in pots.shards().sorted_by(shard => pots.places[shard].row) {
    select(tab, game.letter(shard))
    place = pots.places[shard]
    if dealt.places[shard].is_turned != place.is_turned { tab.click("Turn over") }
    facing = if shard % 2 == 1 { Facing.across } else { Facing.down }
    other = pots.partner(Edge { shard, side: place.side_facing(facing) }) else continue
    tab.click(css("[data-facing={facing.name}] button", text: "Join {game.letter(other.shard)}"))
  }
}

pub fn earn_three_stars(tab: BrowserTab) {
  var inquiry = game_of(shown_code(tab)).inquiry
  for test in copy inquiry.tray.plan {
    _ = inquiry.run(test) catch _ { continue }
    run_test(tab, test.shard, test.method.name)
  }

  build(tab, originals_of(shown_code(tab)))
  submit(tab)
}
