// Saves that earlier releases wrote, and saves that have been damaged.
import test_tabs { BrowserTab, css }
import ../crate_helpers { game_of, listed, run_first_test, type_code }
import ../helpers {
  faces, old_key, open_old_save, progress, run_test_of, scores, stars, submit, visit,
}

with test_tabs

// What the first release saved after one test of shard 4, with the loose shards as it dealt them.
fn first_release_save(seed: Int, method: Str, turned: [Int]) -> Text {
  places = List.filled_by(8, at => "\{\"piece\":{at},\"row\":0,\"is_turned\":{turned.has(at)}\}")
  `{"current":"well","games":[{"case":"well","seed":SEED,"tests":[{"shard":4,"method":"METHOD"}],"found":[],"places":[PLACES]}],"scores":[]}`
    .replace("SEED", "{seed}")
    .replace("METHOD", method)
    .replace("PLACES", places.join(","))
}

test "a jar that the first release saved goes on to three stars" {
  tab = open_old_save(first_release_save(2, "marks", [2, 4, 5, 6]))
  expect tab.texts(css(".results li")) == ["Finger marks of F: dot up"]
  expect tab.texts(css(".hours")) == ["2 of 3 hours left"]
  tab.click("Ask a colleague for one")
  submit(tab)
  expect stars(tab) == 3 and tab.texts(css(".members")) == ["Shards A B C D E F G H"]
}

test "two bowls that the first release saved go on to two stars" {
  tab = open_old_save(first_release_save(3, "wall", [0, 1]))
  expect tab.texts(css(".results li")) == ["Wall thickness of A: 8 mm"]
  expect tab.texts(css(".hours")) == ["1 of 3 hours left"]
  tab.click("Ask a colleague for one")
  submit(tab)
  expect stars(tab) == 2 and tab.texts(css(".members")) == ["Shards C E F G", "Shards A B D H"]
}

// Shard 2 is A, which that release only dealt dot down if the originals were the jar.
test "loose shards that the first release saved lie as they would be dealt now" {
  tab = open_old_save(first_release_save(2, "marks", [2, 4, 5, 6]))
  opened = faces(tab)
  tab.click("Scatter")
  expect faces(tab) == opened
}

const untested_well = `{"current":"well","games":[{"case":"well","seed":3}]}`

test "an earlier release's game is played out and dealt again, and its save is never written" {
  tab = open_old_save(untested_well)
  tab.click("Ask a colleague for one")
  tab.click("Undo")
  run_test_of(tab, "A", "wall")
  tab.click("Ask a colleague for one")
  tab.reload()
  expect tab.texts(css(".hours, .tally")) == ["2 of 2 found", "1 of 3 hours left"]
  submit(tab)
  tab.reload()
  expect stars(tab) == 2
  tab.click("Deal this tray again")
  dealt = faces(tab)
  tab.reload()
  expect tab.texts(css(".hours, .tally")) == ["0 of 2 found", "3 of 3 hours left"]
  expect faces(tab) == dealt and scores(tab)[0] == "★★☆"
  expect tab.stored(:local, old_key) == untested_well
}

test "a tab of an earlier release counts only until this one takes a step in that game" {
  tab = open_old_save(untested_well)
  tested = untested_well.replace(`"seed":3`, `"seed":3,"tests":[{"shard":4,"method":"wall"}]`)
  tab.store(:local, old_key, tested)
  expect tab.texts(css(".hours, .results li")) == ["1 of 3 hours left", "Wall thickness of A: 8 mm"]
  tab.click("Ask a colleague for one")
  expect tab.stored(:local, old_key) == tested

  tab.store(:local, old_key, untested_well)
  for _ in 0..2 {
    expect tab.texts(css(".tally, .hours, .results li"))
      == ["1 of 2 found", "1 of 3 hours left", "Wall thickness of A: 8 mm"]
    tab.reload()
  }
}

test "saved text that can't be read gives a fresh first tray" {
  tab = open_old_save(`{"current": 7`)
  expect tab.count(css(".handle")) == 8
}

fn save_with_damaged_kiln(current: Str) -> Text {
  well = `{"case":"well","seed":3,"tests":[{"shard":4,"method":"wall"}]}`
  earned = `{"case":"well","stars":3},{"case":"cellar","stars":2}`
  `{"current":"CURRENT","games":[WELL,{"case":"kiln","seed":"x"}],"scores":[EARNED]}`
    .replace("CURRENT", current)
    .replace("WELL", well)
    .replace("EARNED", earned)
}

fn expect_the_well_and_five_stars(tab: BrowserTab) {
  expect tab.texts(css(".results li")) == ["Wall thickness of A: 8 mm"]
  expect tab.texts(css(".hours")) == ["1 of 3 hours left"]
  expect scores(tab) == ["★★★", "★★☆", "☆☆☆", "☆☆☆", "☆☆☆", "☆☆☆"]
}

test "a damaged game costs no other game, and no stars" {
  current = each("well", "kiln")
  tab = open_old_save(save_with_damaged_kiln(current))
  if current == "well" {
    expect_the_well_and_five_stars(tab)
    visit(tab, "Kiln")
  }

  expect tab.count(css(".handle")) == 16 and tab.texts(css(".hours")) == ["6 of 6 hours left"]
  dealt = faces(tab)
  tab.reload()
  expect faces(tab) == dealt
  visit(tab, "Well")
  expect_the_well_and_five_stars(tab)
}

const old_save = `{"current":"well","games":[{"case":"well","seed":3,"tests":[{"shard":4,"method":"wall"}]}],"scores":[{"case":"well","stars":3},{"case":"cellar","stars":2}]}`

test "an older save opens with no crates, and a damaged crate costs nothing else" {
  set_time_limit(120s)
  tab = open_old_save(old_save)
  expect_the_well_and_five_stars(tab)
  visit(tab, "Storeroom")
  expect listed(tab).is_empty()

  type_code(tab, "S-7")
  run_first_test(tab)
  kept = progress(tab)
  type_code(tab, "M-4821")
  run_first_test(tab)
  key = "one-pot-or-two/M-4821/play"
  saved = tab.stored(:local, key) else panic("it has been saved")
  damaged = saved.replace("\"seed\":{game_of("M-4821").seed}", `"seed":"x"`)
  expect damaged != saved
  tab.store(:local, key, damaged)
  tab.reload()

  expect listed(tab) == ["M-4821", "Unfinished", "S-7", "Unfinished"]
  type_code(tab, "S-7")
  expect progress(tab) == kept
  visit(tab, "Well")
  expect_the_well_and_five_stars(tab)
}
