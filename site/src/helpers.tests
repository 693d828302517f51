// What the page's tests share. Shards are named here by number, as in the catalog.
import json
import test_tabs { BrowserTab, css, open_blank_tab, open_tab }
import ./play/bench { FeltSize, dealt_layout }
import ./play/entries { Entry, Key, assembled, entries_in }
import ./play/game { Game }
import ./play/saved_game { SavedGame }
import ./play/saves { Saves }
import ./rules/catalog { Case }

pub fn shard(number: Int) -> Text { css("#shard-{number}") }

// The middle of the one element that matches, in the units of the felt.
pub fn middle_of(tab: BrowserTab, target: Str, felt: FeltSize) -> (F64, F64) {
  (tray, box) = (tab.bounding_box(css("#tray")), tab.bounding_box(target))
  scale = felt.width / tray.width
  ((box.x + box.width / 2.0 - tray.x) * scale, (box.y + box.height / 2.0 - tray.y) * scale)
}

// The center of a shard's letter.
pub fn spot(tab: BrowserTab, number: Int, felt: FeltSize = :wide) -> (F64, F64) {
  middle_of(tab, css("#shard-{number} .label"), felt)
}

// Presses on one shard, and carries it to a point that's measured from another.
pub fn carry(tab: BrowserTab, moving: Int, near: Int, right: F64, down: F64) {
  (from, to) = (spot(tab, moving), spot(tab, near))
  tab.point_at(css("#tray"), from.0, from.1)
  tab.pointer_down()
  tab.point_at(css("#tray"), to.0 + right, to.1 + down)
}

pub fn is_turned(tab: BrowserTab, number: Int) -> Bool {
  style = tab.attribute(css("#shard-{number} .turning"), "style") else panic("a shard has an angle")
  angle = style.cut('(').1?.cut('d').0.to_float() else panic("an angle is a number")
  angle > 90.0
}

pub fn letter(tab: BrowserTab, number: Int) -> Text {
  tab.texts(css("#shard-{number} > .face > text"))[0]
}

// Each shard's letter, and whether it's upside down.
pub fn faces(tab: BrowserTab) -> List<(Text, Bool)> {
  List.filled_by(tab.count(css(".handle")), number => (letter(tab, number), is_turned(tab, number)))
}

// Joins two shards from the list of what fits.
pub fn join(tab: BrowserTab, moving: Int, fixed: Int) {
  tab.press_in(shard(moving), "enter")
  tab.click("Join {letter(tab, fixed)}")
}

pub fn guidance(tab: BrowserTab) -> Text { tab.texts(css(".guidance"))[0] }

// Opens a deal of the tray whose truth is the given one of its assemblies.
pub fn open_deal(case: Case, truth: Int) -> BrowserTab { open_seed(case, seed_for(case, truth)) }

// Opens the tray with this seed's deal saved, just as the page saves one that it has dealt.
pub fn open_seed(case: Case, seed: Int) -> BrowserTab {
  game = Game(case, seed)
  deal = SavedGame(game, dealt_layout(case.courses(), game.order, game.seed))
  tab = open_blank_tab()
  tab.store(:local, Key { case, topic: :deal }.text(), json.encode(Entry.dealt(deal)))
  tab.store(:local, Key { case, topic: :visit }.text(), json.encode(Entry.visited(1)))
  tab.visit("/")
  tab
}

pub const old_key = "one-pot-or-two"

// Opens the page on a save that an earlier release wrote.
pub fn open_old_save(text: Str) -> BrowserTab {
  tab = open_tab("/")
  tab.store(:local, old_key, text)
  tab.reload()
  tab
}

fn seed_for(case: Case, truth: Int) -> Int {
  for seed in 0..200 {
    if truth_of(Game(case, seed)) == truth { return seed }
  }

  panic("no seed deals that truth")
}

// The position of the originals among the tray's assemblies, for a game with no results yet.
pub fn truth_of(take game: Game) -> Size {
  _ = game.inquiry.submit(copy game.assemblies()[0], []) catch _ { panic("nothing contradicts it") }
  originals = game.inquiry.originals() else panic("the report is in")
  game.assemblies().find(originals) else panic("the originals are an assembly")
}

// The jar is reconstruction 1, and the truth. The bowls are 2, and are on the tray.
pub fn open_both() -> BrowserTab {
  tab = open_deal(:well, 0)
  tab.click("Ask a colleague for one")
  tab.click("Ask a colleague for one")
  tab
}

// Selects a shard by its letter in this deal.
pub fn select(tab: BrowserTab, name: Str) { tab.press_in("Shard {name}", "enter") }

pub fn run_test_of(tab: BrowserTab, name: Str, method: Str) {
  select(tab, name)
  tab.click(css("[data-method={method}] button"))
}

pub fn run_test(tab: BrowserTab, number: Int, method: Str) {
  tab.press_in(shard(number), "enter")
  tab.click(css("[data-method={method}] button"))
}

// The Kitchen with all six reconstructions found, of which the fifth is the truth. The marks of
// shard 6 rule out the first and the fourth, and the wall of shard 4 rules out the first three.
pub fn open_kitchen_with_two_results() -> BrowserTab {
  tab = open_deal(:kitchen, 4)
  for _ in 0..6 { tab.click("Ask a colleague for one") }
  run_test(tab, 6, "marks")
  run_test(tab, 4, "wall")
  tab
}

// The Kiln with its twelfth reconstruction laid out, and two results on Q, which is selected.
pub fn open_kiln_with_q_tested(width: Int, height: Int) -> BrowserTab {
  tab = open_seed(:kiln, 2)
  tab.set_reduced_motion(true)
  tab.resize(width, height)
  for _ in 0..12 { tab.click("Ask a colleague for one") }
  for method in ["marks", "clay"] { run_test_of(tab, "Q", method) }
  tab
}

pub fn submit(tab: BrowserTab) {
  tab.click("Submit these pots…")
  tab.click("Submit")
}

pub fn stars(tab: BrowserTab) -> Int { tab.count(css(".verdict .earned")) }

pub fn visit(tab: BrowserTab, place: Str) { tab.click(css(".tray-name", text: "The {place}")) }

// The best stars of each of the six trays.
pub fn scores(tab: BrowserTab) -> List<Text> { tab.texts(css("[role=tab] .stars")) }

pub fn progress(tab: BrowserTab) -> List<Text> { tab.texts(css(".guidance, .hours, .results li")) }

// All that the tab's browser has saved, by key.
pub fn stored(tab: BrowserTab) -> Map<Text, Text> {
  Map.of(tab.stored_keys(:local), key => (key, tab.stored(:local, key) else panic("it's a key")))
}

// Makes the tab's browser hold just this, as if another tab had saved it.
pub fn store(tab: BrowserTab, texts: Map<Text, Text>, is_heard: Bool = true) {
  before = stored(tab)
  for key, text in texts {
    if before.get(key) != text { tab.store(:local, key, text, is_heard: is_heard) }
  }

  for key, _ in before {
    if not texts.has(key) { tab.store(:local, key, none, is_heard: is_heard) }
  }
}

// A tab with no page yet, in a browser of its own that has all that this tab has saved.
pub fn blank_copy(tab: BrowserTab, browser: Str) -> BrowserTab {
  twin = open_blank_tab(browser: browser)
  store(twin, stored(tab))
  twin
}

pub fn open_copy(tab: BrowserTab, browser: Str = "twin") -> BrowserTab {
  twin = blank_copy(tab, browser)
  twin.visit("/")
  twin
}

// Puts the twin's save in the tab's browser, as another tab's that this one hasn't heard of.
pub fn miss_save(tab: BrowserTab, twin: BrowserTab) { store(tab, stored(twin), is_heard: false) }

pub fn saved_well(tab: BrowserTab) -> SavedGame {
  assembled(Saves {}, entries_in(stored(tab))).game(:well) else panic("the Well has been saved")
}
