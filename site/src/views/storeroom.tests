import test_tabs { BrowserTab, css, open_blank_tab, open_tab, wait }
import ../crate_helpers {
  build, earn_three_stars, expect_the_welcome, game_of, listed, listed_codes, open_crate,
  open_in_turn, open_storeroom, originals_of, run_first_test, shown_code, total, type_code, welcome,
}
import ../helpers {
  expect_the_well_and_five_stars, guidance, join, letter, open_deal, open_saved, progress,
  run_test_of, scores, stars, stored, submit, visit,
}
import ../rules/codes { read_code }

with test_tabs

test "with nothing saved the Storeroom is empty, and stays in view after a reload" {
  tab = open_storeroom()
  for _ in 0..2 {
    expect tab.is_visible("Crates that nobody has opened") and tab.count(css(".handle")) == 0
    expect listed(tab).is_empty() and total(tab) == "★ 0"
    tab.reload()
  }

  visit(tab, "Well")
  tab.reload()
  expect tab.count(css(".handle")) == 8 and tab.count(css(".shelves")) == 0
}

test "the keys do nothing to the tray that was left for the empty Storeroom" {
  tab = open_deal(:well, 0)
  join(tab, 0, 1)
  visit(tab, "Storeroom")
  for key in ["l", "ctrl+z"] { tab.press(key) }
  visit(tab, "Well")
  expect guidance(tab).starts_with("7 pieces on the tray.")
}

test "choosing a size gives a crate of that size" {
  (size, shards, blanks, hours) = each(
    ("Small", (8, 10), (3, 4), (3, 5)),
    ("Medium", (12, 12), (5, 8), (5, 7)),
    ("Large", (14, 16), (9, 12), (5, 7)),
  )

  tab = open_storeroom()
  tab.click(size)
  code = shown_code(tab)
  expect code.starts_with("{size[..1]}-") and read_code(code)?.text() == code
  expect shards.0 <= tab.count(css(".handle")) <= shards.1
  expect blanks.0 <= tab.count(css(".blank")) <= blanks.1
  expect hours.0 <= tab.count(css(".pips i")) <= hours.1 and tab.count(css(".pips .spent")) == 0
  expect listed(tab) == [code, "Unfinished"]
}

test "the list is newest first, and the tab returns to the crate that I was last in" {
  tab = open_storeroom()
  tab.click("Small")
  first = shown_code(tab)
  tab.click("Small")
  second = shown_code(tab)
  tab.click(css(".crates b", text: first))
  visit(tab, "Cellar")
  tab.reload()
  visit(tab, "Storeroom")
  expect first != second and shown_code(tab) == first
  expect listed(tab) == [second, "Unfinished", first, "Unfinished"]
  expect tab.texts(css(".crates [aria-current] b")) == [first]
}

test "the Kiln's verdict leads on to the Storeroom" {
  tab = open_deal(:kiln, 0)
  tab.click("Ask a colleague for one")
  submit(tab)
  tab.click("On to the Storeroom")
  expect tab.texts(css("[aria-selected=true] .tray-name")) == ["The Storeroom"]
  expect tab.is_enabled("Large") and total(tab) == "★ 0"
}

test "all seven tabs fit, with no sideways scrolling" {
  tab = open_storeroom()
  tab.click("Large")
  for width in [320, 390, 641, 781, 1001] {
    tab.resize(width, 844)
    expect not tab.overflows_horizontally(css("html"))
    expect not tab.overflows_horizontally(css("[role=tablist]"))
    boxes = tab.bounding_boxes(css("[role=tab]"))
    expect boxes.size == 7 and boxes.all(box => box.y == boxes[0].y)
    for at in 1..7 {
      expect boxes[at].x - boxes[at - 1].x - boxes[at - 1].width >= 4.0
    }
  }
}

const refusal = "That isn't a crate's code. One looks like M-4821."

fn drawings(tab: BrowserTab) -> List<(Text, Text?)> {
  List.filled_by(
    tab.count(css(".handle")),
    shard => (letter(tab, shard), tab.attribute(css("#shard-{shard} .clay"), "d")),
  )
}

test "a code gives the same crate when it's typed, typed loosely on a phone, or linked to" {
  set_time_limit(120s)
  first = open_storeroom()
  type_code(first, "M-4821")
  first.click("Copy link")
  link = first.copied() else panic("the link was copied")
  expect link.starts_with("http") and link.ends_with("/?crate=M-4821")
  expect first.is_visible("Copied the link to M-4821.")

  phone = open_blank_tab(browser: "phone")
  phone.resize(390, 844)
  phone.visit("/")
  phone.click(css("[role=tab]:last-child"))
  phone.type("Crate's code", " m004821 ")
  phone.click("Open")

  tabs = [first, phone, open_tab("/?{link.cut('?').1 else ""}", browser: "friend")]
  shards = drawings(first)
  for tab in tabs {
    expect shown_code(tab) == "M-4821" and shards.size == 12 and drawings(tab) == shards
    run_first_test(tab)
    expect tab.texts(css(".results li")) == ["Finger marks of D: dot down"]
  }

  for tab in tabs {
    build(tab, originals_of("M-4821"))
    submit(tab)
    expect stars(tab) >= 1
      and tab.texts(css(".members")) == ["Shards A E K L", "Shards B C D F G M", "Shards H J"]
  }
}

test "what isn't a code is refused, and changes nothing" {
  set_time_limit(120s)
  tab = open_crate("S-7")
  run_first_test(tab)
  (before, saved) = (progress(tab), stored(tab))
  for typed in ["X-12", "M-0", "M-1000000", "M-12a", "M--12", "M", "tl", ""] {
    type_code(tab, "S-7")
    expect not tab.is_visible(refusal)
    type_code(tab, typed)
    expect tab.is_visible(refusal) and shown_code(tab) == "S-7" and progress(tab) == before
    expect listed(tab) == ["S-7", "Unfinished"] and stored(tab) == saved
  }

  for typed in ["S-1", "L-999999"] {
    type_code(tab, typed)
    expect shown_code(tab) == typed and not tab.is_visible(refusal)
  }
}

test "Undo's keys in the code's field leave the tray alone" {
  tab = open_crate("S-7")
  join(tab, 0, 1)
  before = progress(tab)
  tab.press_in("Crate's code", "ctrl+z")
  expect progress(tab) == before and tab.is_enabled("Undo")
}

test "a link with a bad code shows the refusal in the Storeroom, and adds no crate" {
  earlier: List<Text> = each([], ["S-7"])
  for code in earlier { visit(open_crate(code), "Well") }
  tab = open_crate(each("X-12", ""))
  expect tab.is_visible(refusal) and listed_codes(tab) == earlier
  expect tab.texts(css("[aria-selected=true] .tray-name")) == ["The Storeroom"]
  tab.click("Medium")
  code = shown_code(tab)
  tab.reload()
  expect shown_code(tab) == code and not tab.is_visible(refusal)
}

test "a crate is as I left it, by its code or its link, and a reload doesn't follow a link again" {
  set_time_limit(120s)
  tab = open_storeroom()
  type_code(tab, "S-7")
  fresh = progress(tab)
  join(tab, 0, 1)
  run_first_test(tab)
  left = progress(tab)
  expect left.size == 3 and left.all(line => not fresh.has(line))

  tab.click("Medium")
  medium = shown_code(tab)
  visit(tab, "Well")
  tab.reload()
  visit(tab, "Storeroom")
  type_code(tab, "s7")
  expect progress(tab) == left and listed(tab) == [medium, "Unfinished", "S-7", "Unfinished"]

  second = open_crate("S-7")
  expect progress(second) == left
  visit(second, "Well")
  second.reload()
  expect second.texts(css("[aria-selected=true] .tray-name")) == ["The Well"]
  expect second.address() == "/" and progress(tab) == left
}

test "a finished crate shows its verdict however it's opened, and its stars count once" {
  set_time_limit(120s)
  tab = open_crate("S-7")
  earn_three_stars(tab)
  type_code(tab, "S-8")
  wrong = game_of("S-8").assemblies().filter(layout => layout != originals_of("S-8"))
  build(tab, wrong[0])
  submit(tab)
  expect total(tab) == "★ 3" and listed(tab) == ["S-8", "☆☆☆", "S-7", "★★★"]

  visit(tab, "Well")
  visit(tab, "Storeroom")
  for (code, earned) in [("S-7", 3), ("S-8", 0)] {
    type_code(tab, code)
    expect tab.texts(css(".verdict button")) == ["Another crate"] and stars(tab) == earned
  }

  tab.visit("/?crate=S-7")
  expect tab.is_visible("Established") and total(tab) == "★ 3"
  expect scores(tab) == List.filled(6, Text("☆☆☆"))
  tab.click("Another crate")
  expect shown_code(tab).starts_with("S-") and not ["S-7", "S-8"].has(shown_code(tab))
  expect tab.count(css(".handle")) >= 8 and total(tab) == "★ 3"
}

const old_save = `{"current":"well","games":[{"case":"well","seed":3,"tests":[{"shard":4,"method":"wall"}]}],"scores":[{"case":"well","stars":3},{"case":"cellar","stars":2}]}`

test "an older save opens with no crates, and a damaged crate costs nothing else" {
  set_time_limit(120s)
  tab = open_saved(old_save)
  expect_the_well_and_five_stars(tab)
  visit(tab, "Storeroom")
  expect listed(tab).is_empty()

  type_code(tab, "S-7")
  run_first_test(tab)
  kept = progress(tab)
  type_code(tab, "M-4821")
  run_first_test(tab)
  key = "one-pot-or-two/M-4821/play"
  saved = tab.stored(:local, key) else panic("it has been saved")
  damaged = saved.replace("\"seed\":{game_of("M-4821").seed}", `"seed":"x"`)
  expect damaged != saved
  tab.store(:local, key, damaged)
  tab.reload()

  expect listed(tab) == ["M-4821", "Unfinished", "S-7", "Unfinished"]
  type_code(tab, "S-7")
  expect progress(tab) == kept
  visit(tab, "Well")
  expect_the_well_and_five_stars(tab)
}

test "no series of clicks in the Storeroom makes the page panic" {
  set_time_limit(120s)
  open_crate("L-1").run_random_steps(60)
}

const ask = "Ask a colleague for one"
const reason = "A colleague will help once you've built one by hand."

test "in a crate the colleague helps once I've built a reconstruction, and says so until then" {
  set_time_limit(120s)
  tab = open_storeroom()
  tab.click("Large")
  run_first_test(tab)
  tab.reload()
  expect tab.is_disabled(ask) and tab.is_visible(reason)

  build(tab, game_of(shown_code(tab)).assemblies()[0])
  expect tab.is_enabled(ask) and not tab.is_visible(reason)
  tab.click("Undo")
  expect tab.is_enabled(ask) and not guidance(tab).starts_with("Reconstruction")
  tab.reload()
  tab.click(ask)
  expect tab.count(css(".rival")) == 2

  tab.click("Small")
  expect tab.is_disabled(ask) and tab.is_visible(reason)
  visit(tab, "Kiln")
  expect tab.is_enabled(ask) and not tab.is_visible(reason)
}

test "no reconstruction's number overlaps a pot, whether or not it's ruled out" {
  set_time_limit(120s)
  tab = open_crate("L-4821")
  tab.set_reduced_motion(true)
  build(tab, game_of("L-4821").assemblies()[0])
  for _ in 0..11 { tab.click(ask) }
  expect tab.texts(css(".numeral")) == List.filled_by(12, at => "{at + 1}")
  expect_numbers_clear_of_the_pots(tab)
  run_first_test(tab)
  expect tab.count(css(".struck")) > 0
  expect_numbers_clear_of_the_pots(tab)
}

// A sketch draws nothing outside its own box, so this holds whatever shape the pots are.
fn expect_numbers_clear_of_the_pots(tab: BrowserTab) {
  for (width, height) in [(1366, 800), (390, 844)] {
    tab.resize(width, height)
    others = tab.bounding_boxes(css(".rival :is(.sketch, .caption)"))
    expect others.size == 24
    for number in tab.bounding_boxes(css(".numeral")) {
      expect not others.any(other => other.overlaps(number))
    }
  }
}

test "throwing out another crate leaves my tray and Undo as they were" {
  tab = open_in_turn(["S-1", "S-2", "S-3"])
  fresh = progress(tab)
  join(tab, 0, 1)
  joined = progress(tab)
  tab.click("Throw out S-2")
  expect listed_codes(tab) == ["S-3", "S-1"] and shown_code(tab) == "S-3"
  expect progress(tab) == joined and joined != fresh
  tab.click("Undo")
  expect progress(tab) == fresh
  tab.reload()
  expect listed_codes(tab) == ["S-3", "S-1"] and shown_code(tab) == "S-3"
}

test "throwing out the crate that I'm in leads to the first one left, and then to the welcome" {
  tab = open_in_turn(["S-1", "S-2", "S-3"])
  tab.click(css(".crates b", text: "S-1"))
  tab.click("Throw out S-1")
  expect shown_code(tab) == "S-3"
  tab.click("Throw out S-3")
  expect shown_code(tab) == "S-2"
  tab.click("Throw out S-2")
  expect_the_welcome(tab)
  tab.reload()
  expect_the_welcome(tab)
  visit(tab, "Well")
  visit(tab, "Storeroom")
  expect_the_welcome(tab)
}

test "the Storeroom's tab returns to the crate that throwing one out led to" {
  tab = open_in_turn(["S-1", "S-2", "S-3", "S-2", "S-1"])
  tab.click("Throw out S-1")
  visit(tab, "Well")
  visit(tab, "Storeroom")
  expect shown_code(tab) == "S-3" and listed_codes(tab) == ["S-3", "S-2"]
}

test "a reload doesn't follow a thrown-out crate's link, and its code puts it at the head" {
  tab = open_crate("S-7")
  tab.click("Throw out S-7")
  tab.reload()
  expect_the_welcome(tab)
  for typed in ["S-8", "s7"] { type_code(tab, typed) }
  expect listed(tab) == ["S-7", "Unfinished", "S-8", "Unfinished"]
  expect tab.count(css(".handle")) == 10 and tab.texts(css(".hours")) == ["5 of 5 hours left"]
}

test "a thrown-out crate's stars stay in the total, and it comes back with its verdict" {
  set_time_limit(120s)
  tab = open_crate("S-7")
  earn_three_stars(tab)
  type_code(tab, "M-4821")
  run_test_of(tab, "D", "marks")
  tab.click("Throw out S-7")
  for _ in 0..2 {
    expect listed(tab) == ["M-4821", "Unfinished"] and total(tab) == "★ 3"
    expect tab.texts(css(".results li")) == ["Finger marks of D: dot down"]
    expect tab.texts(css(".hours")) == ["5 of 6 hours left"]
    tab.reload()
  }

  type_code(tab, "S-7")
  expect tab.is_visible("Established") and total(tab) == "★ 3"
  expect listed(tab) == ["S-7", "★★★", "M-4821", "Unfinished"]
}

test "throwing a crate out doesn't give its hours back, by its code or by its link" {
  tab = open_crate("S-7")
  join(tab, 0, 1)
  run_first_test(tab)
  left = progress(tab)
  tab.click("Throw out S-7")
  if each(true, false) { type_code(tab, "S-7") } else { tab.visit("/?crate=S-7") }
  for _ in 0..2 {
    expect progress(tab) == left and left.size == 3 and listed_codes(tab) == ["S-7"]
    tab.reload()
  }
}

test "a crate can be thrown out and brought back while saves fail" {
  tab = open_in_turn(["S-1", "S-2"])
  tab.set_storage_full(true)
  tab.click("Throw out S-2")
  expect listed_codes(tab) == ["S-1"] and shown_code(tab) == "S-1"
  type_code(tab, "S-2")
  expect listed_codes(tab) == ["S-2", "S-1"] and shown_code(tab) == "S-2"
}

const save_with_two_crates = `{"current":{"crate":{"size":"large","number":999999}},"games":[{"case":{"crate":{"size":"small","number":1}},"seed":1000000001,"is_dealt_fairly":true},{"case":{"crate":{"size":"large","number":999999}},"seed":1002999999,"is_dealt_fairly":true}],"scores":[],"crates":[{"size":"small","number":1},{"size":"large","number":999999}],"is_in_empty_storeroom":false}`

// Nothing in a line is cut off, wrapped, or laid over another part.
fn expect_whole_lines(tab: BrowserTab) {
  for part in ["html", ".crates"] { expect not tab.overflows_horizontally(css(part)) }
  for at in 1..=tab.count(css(".crates li")) {
    line = ".crates li:nth-child({at})"
    expect not tab.overflows_horizontally(css(line))
    [code, state, button] = tab.bounding_boxes(css("{line} :is(b, small, .throw-out)"))
      else panic("a line has three parts")
    expect code.x + code.width + 2.0 <= state.x and state.x + state.width <= button.x
    expect code.height < 20.0 and button.width >= 24.0 and button.height >= 24.0
  }
}

test "a save from before crates could be thrown out fits a phone, and the keyboard throws one out" {
  tab = open_saved(save_with_two_crates)
  tab.resize(390, 844)
  expect listed(tab) == ["L-999999", "Unfinished", "S-1", "Unfinished"]
  expect shown_code(tab) == "L-999999"
  expect_whole_lines(tab)
  tab.focus("Open")
  for _ in 0..4 { tab.press("tab") }
  expect tab.is_focused("Throw out S-1")
  tab.press("enter")
  expect listed_codes(tab) == ["L-999999"] and tab.is_focused("Throw out L-999999")
  tab.press("space")
  expect tab.is_visible(welcome) and tab.is_focused("Small")
}

test "the widest codes fit their lines at any width, and a finger throws one out" {
  set_time_limit(120s)
  tab = open_blank_tab()
  tab.add_touch_screen()
  tab.visit("/?crate=M-888888")
  type_code(tab, "M-999999")
  for width in [320, 368, 376, 390, 641, 1001, 1366] {
    tab.resize(width, 844)
    expect_whole_lines(tab)
  }

  tab.tap("Throw out M-888888")
  expect listed_codes(tab) == ["M-999999"]
}

test "the focus stays in the list when throwing a crate out leads to a verdict" {
  set_time_limit(120s)
  tab = open_in_turn(["S-1", "S-2", "S-7"])
  earn_three_stars(tab)
  type_code(tab, "S-2")
  tab.press_in("Throw out S-2", "enter")
  wait(1s)
  expect tab.is_visible("Established") and tab.is_focused("Throw out S-1")
}

test "a double click, or a held Enter, throws out only one crate" {
  set_time_limit(120s)
  tab = open_in_turn(["S-1", "S-2", "S-3", "S-4"])
  tab.double_click("Throw out S-3")
  expect listed_codes(tab) == ["S-4", "S-2", "S-1"]
  tab.focus("Throw out S-2")
  tab.key_down("enter")
  for _ in 0..3 { tab.key_repeat("enter") }
  tab.key_up("enter")
  expect listed_codes(tab) == ["S-4", "S-1"]
}

test "after a click on Throw out, Space and Enter don't throw out another" {
  tab = open_in_turn(["S-1", "S-2", "S-3"])
  tab.click("Throw out S-2")
  for key in ["space", "enter"] { tab.press(key) }
  expect listed_codes(tab) == ["S-3", "S-1"] and shown_code(tab) == "S-3"
}

test "after Space on Throw out, the focus is on the next crate's button" {
  tab = open_in_turn(["S-1", "S-2", "S-3"])
  tab.press_in("Throw out S-2", "space")
  expect listed_codes(tab) == ["S-3", "S-1"] and tab.is_focused("Throw out S-1")
}

// The focus may be anywhere beforehand, even on another crate's button.
test "whichever crate a mouse or a finger throws out, no key then presses a button unasked" {
  set_time_limit(120s)
  (typed, chosen): (List<Text>, Text) = each(
    (["S-1"], "S-1"),
    (["S-1", "S-2", "S-3"], "S-1"),
    (["S-1", "S-2", "S-3"], "S-2"),
    (["S-1", "S-2", "S-3"], "S-3"),
  )

  tab = open_in_turn(typed)
  tab.focus("Throw out S-1")
  if each(true, false) { tab.click("Throw out {chosen}") } else { tab.tap("Throw out {chosen}") }
  (shown, saved) = (tab.screen(), stored(tab))
  expect listed_codes(tab) == typed.reversed().filter(code => code != chosen)
  for key in ["enter", "space", "enter"] {
    tab.press(key)
    expect tab.screen() == shown and stored(tab) == saved
  }
}
