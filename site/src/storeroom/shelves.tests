// The Storeroom's welcome, its new crates and its list.
import test_tabs { BrowserTab, css, open_blank_tab }
import ../crate_helpers {
  build, earn_three_stars, game_of, listed, listed_codes, open_crate, open_storeroom, originals_of,
  shown_code, total, type_code, welcome,
}
import ../helpers { guidance, join, open_deal, open_old_save, scores, stars, submit, visit }
import ../rules/codes { read_code }
import ../rules/shards

with test_tabs

test "with nothing saved the Storeroom is empty, and stays in view after a reload" {
  tab = open_storeroom()
  for _ in 0..2 {
    expect tab.is_visible("Crates that nobody has opened") and tab.count(css(".handle")) == 0
    expect listed(tab).is_empty() and total(tab) == "★ 0"
    tab.reload()
  }

  visit(tab, "Well")
  tab.reload()
  expect tab.count(css(".handle")) == 8 and tab.count(css(".shelves")) == 0
}

test "the keys do nothing to the tray that was left for the empty Storeroom" {
  tab = open_deal(:well, 0)
  join(tab, 0, 1)
  visit(tab, "Storeroom")
  for key in ["l", "ctrl+z"] { tab.press(key) }
  visit(tab, "Well")
  expect guidance(tab).starts_with("7 pieces on the tray.")
}

test "choosing a size gives a crate of that size" {
  (size, shards, blanks, hours) = each(
    ("Small", (8, 10), (3, 4), (3, 5)),
    ("Medium", (12, 12), (5, 8), (5, 7)),
    ("Large", (14, 16), (9, 12), (5, 7)),
  )

  tab = open_storeroom()
  tab.click(size)
  code = shown_code(tab)
  expect code.starts_with("{size[..1]}-") and read_code(code)?.text() == code
  expect shards.0 <= tab.count(css(".handle")) <= shards.1
  expect blanks.0 <= tab.count(css(".blank")) <= blanks.1
  expect hours.0 <= tab.count(css(".pips i")) <= hours.1 and tab.count(css(".pips .spent")) == 0
  expect listed(tab) == [code, "Unfinished"]
}

test "the list is newest first, and the tab returns to the crate that I was last in" {
  tab = open_storeroom()
  tab.click("Small")
  first = shown_code(tab)
  tab.click("Small")
  second = shown_code(tab)
  tab.click(css(".crates b", text: first))
  visit(tab, "Cellar")
  tab.reload()
  visit(tab, "Storeroom")
  expect first != second and shown_code(tab) == first
  expect listed(tab) == [second, "Unfinished", first, "Unfinished"]
  expect tab.texts(css(".crates [aria-current] b")) == [first]
}

test "the Kiln's verdict leads on to the Storeroom" {
  tab = open_deal(:kiln, 0)
  tab.click("Ask a colleague for one")
  submit(tab)
  tab.click("On to the Storeroom")
  expect tab.texts(css("[aria-selected=true] .tray-name")) == ["The Storeroom"]
  expect tab.is_enabled("Large") and total(tab) == "★ 0"
}

test "a finished crate shows its verdict however it's opened, and its stars count once" {
  set_time_limit(120s)
  tab = open_crate("S-7")
  earn_three_stars(tab)
  type_code(tab, "S-8")
  wrong = game_of("S-8").assemblies().filter(layout => layout != originals_of("S-8"))
  build(tab, wrong[0])
  submit(tab)
  expect total(tab) == "★ 3" and listed(tab) == ["S-8", "☆☆☆", "S-7", "★★★"]

  visit(tab, "Well")
  visit(tab, "Storeroom")
  for (code, earned) in [("S-7", 3), ("S-8", 0)] {
    type_code(tab, code)
    expect tab.texts(css(".verdict button")) == ["Another crate"] and stars(tab) == earned
  }

  tab.visit("/?crate=S-7")
  expect tab.is_visible("Established") and total(tab) == "★ 3"
  expect scores(tab) == List.filled(6, Text("☆☆☆"))
  tab.click("Another crate")
  expect shown_code(tab).starts_with("S-") and not ["S-7", "S-8"].has(shown_code(tab))
  expect tab.count(css(".handle")) >= 8 and total(tab) == "★ 3"
}

test "no series of clicks in the Storeroom makes the page panic" {
  set_time_limit(120s)
  open_crate("L-1").run_random_steps(60)
}

const save_with_two_crates = `{"current":{"crate":{"size":"large","number":999999}},"games":[{"case":{"crate":{"size":"small","number":1}},"seed":1000000001,"is_dealt_fairly":true},{"case":{"crate":{"size":"large","number":999999}},"seed":1002999999,"is_dealt_fairly":true}],"scores":[],"crates":[{"size":"small","number":1},{"size":"large","number":999999}],"is_in_empty_storeroom":false}`

// Nothing in a line is cut off, wrapped, or laid over another part.
fn expect_whole_lines(tab: BrowserTab) {
  for part in ["html", ".crates"] { expect not tab.overflows_horizontally(css(part)) }
  for at in 1..=tab.count(css(".crates li")) {
    line = ".crates li:nth-child({at})"
    expect not tab.overflows_horizontally(css(line))
    [code, state, button] = tab.bounding_boxes(css("{line} :is(b, small, .throw-out)"))
      else panic("a line has three parts")
    expect code.x + code.width + 2.0 <= state.x and state.x + state.width <= button.x
    expect code.height < 20.0 and button.width >= 24.0 and button.height >= 24.0
  }
}

test "a save from before crates could be thrown out fits a phone, and the keyboard throws one out" {
  tab = open_old_save(save_with_two_crates)
  tab.resize(390, 844)
  expect listed(tab) == ["L-999999", "Unfinished", "S-1", "Unfinished"]
  expect shown_code(tab) == "L-999999"
  expect_whole_lines(tab)
  tab.focus("Open")
  for _ in 0..4 { tab.press("tab") }
  expect tab.is_focused("Throw out S-1")
  tab.press("enter")
  expect listed_codes(tab) == ["L-999999"] and tab.is_focused("Throw out L-999999")
  tab.press("space")
  expect tab.is_visible(welcome) and tab.is_focused("Small")
}

test "the widest codes fit their lines at any width, and a finger throws one out" {
  set_time_limit(120s)
  tab = open_blank_tab()
  tab.add_touch_screen()
  tab.visit("/?crate=M-888888")
  type_code(tab, "M-999999")
  for width in [320, 368, 376, 390, 641, 1001, 1366] {
    tab.resize(width, 844)
    expect_whole_lines(tab)
  }

  tab.tap("Throw out M-888888")
  expect listed_codes(tab) == ["M-999999"]
}
