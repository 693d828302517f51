import json
import test_tabs { BrowserTab, css, open_tab, wait }
import ../helpers { guidance, join, open_deal, open_saved, run_test, stars, submit, truth_of }
import ../play/game { Game }
import ../play/saves { SavedGame, Saves }
import ../rules/catalog { Case }
import ../rules/codes { read_code }

with test_tabs

fn visit(tab: BrowserTab, place: Str) { tab.click(css(".tray-name", text: "The {place}")) }

fn shown_code(tab: BrowserTab) -> Text { tab.texts(css(".code")).join("") }
fn listed(tab: BrowserTab) -> List<Text> { tab.texts(css(".crates :is(b, small, .stars)")) }
fn total(tab: BrowserTab) -> Text { tab.texts(css(".star-total"))[0] }

fn game_of(code: Str) -> Game { Game(:crate(read_code(code) else panic("it's a code")), 0) }

fn open_storeroom(browser: Str = "tab") -> BrowserTab {
  tab = open_tab("/", browser: browser)
  visit(tab, "Storeroom")
  tab
}

test "with nothing saved the Storeroom is empty, and stays in view after a reload" {
  tab = open_storeroom()
  for _ in 0..2 {
    expect tab.is_visible("Crates that nobody has opened") and tab.count(css(".handle")) == 0
    expect listed(tab).is_empty() and total(tab) == "★ 0"
    tab.reload()
  }

  visit(tab, "Well")
  tab.reload()
  expect tab.count(css(".handle")) == 8 and tab.count(css(".shelves")) == 0
}

test "the keys do nothing to the tray that was left for the empty Storeroom" {
  tab = open_deal(:well, 0)
  join(tab, 0, 1)
  visit(tab, "Storeroom")
  for key in ["l", "ctrl+z"] { tab.press(key) }
  visit(tab, "Well")
  expect guidance(tab).starts_with("7 pieces on the tray.")
}

test "choosing a size gives a crate of that size" {
  (size, shards, blanks, hours) = each(
    ("Small", (8, 10), (3, 4), (3, 5)),
    ("Medium", (12, 12), (5, 8), (5, 7)),
    ("Large", (14, 16), (9, 12), (5, 7)),
  )

  tab = open_storeroom()
  tab.click(size)
  code = shown_code(tab)
  expect code.starts_with("{size[..1]}-") and read_code(code)?.text() == code
  expect shards.0 <= tab.count(css(".handle")) <= shards.1
  expect blanks.0 <= tab.count(css(".blank")) <= blanks.1
  expect hours.0 <= tab.count(css(".pips i")) <= hours.1 and tab.count(css(".pips .spent")) == 0
  expect listed(tab) == [code, "Unfinished"]
}

test "the list is newest first, and the tab returns to the crate that I was last in" {
  tab = open_storeroom()
  tab.click("Small")
  first = shown_code(tab)
  tab.click("Small")
  second = shown_code(tab)
  tab.click(css(".crates b", text: first))
  visit(tab, "Cellar")
  tab.reload()
  visit(tab, "Storeroom")
  expect first != second and shown_code(tab) == first
  expect listed(tab) == [second, "Unfinished", first, "Unfinished"]
  expect tab.texts(css(".crates [aria-current] b")) == [first]
}

test "the Kiln's verdict leads on to the Storeroom" {
  tab = open_deal(:kiln, 0)
  tab.click("Ask a colleague for one")
  submit(tab)
  tab.click("On to the Storeroom")
  expect tab.texts(css("[aria-selected=true] .tray-name")) == ["The Storeroom"]
  expect tab.is_enabled("Large") and total(tab) == "★ 0"
}

test "all seven tabs fit, with no sideways scrolling" {
  tab = open_storeroom()
  tab.click("Large")
  for width in [320, 390, 641, 781, 1001] {
    tab.resize(width, 844)
    expect not tab.overflows_horizontally(css("html"))
    expect not tab.overflows_horizontally(css("[role=tablist]"))
    boxes = tab.bounding_boxes(css("[role=tab]"))
    expect boxes.size == 7 and boxes.all(box => box.y == boxes[0].y)
    for at in 1..7 {
      expect boxes[at].x - boxes[at - 1].x - boxes[at - 1].width >= 4.0
    }
  }
}
