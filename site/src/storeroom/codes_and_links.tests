// Opening a crate by its code or its link.
import test_tabs { BrowserTab, css, open_blank_tab, open_tab }
import ../crate_helpers {
  build, listed, listed_codes, open_crate, open_storeroom, originals_of, run_first_test, shown_code,
  type_code,
}
import ../helpers { join, letter, progress, stars, stored, submit, visit }
import ../rules/shards

with test_tabs

const refusal = "That isn't a crate's code. One looks like M-4821."

fn drawings(tab: BrowserTab) -> List<(Text, Text?)> {
  List.filled_by(
    tab.count(css(".handle")),
    shard => (letter(tab, shard), tab.attribute(css("#shard-{shard} .clay"), "d")),
  )
}

test "a code gives the same crate when it's typed, typed loosely on a phone, or linked to" {
  set_time_limit(120s)
  first = open_storeroom()
  type_code(first, "M-4821")
  first.click("Copy link")
  link = first.copied() else panic("the link was copied")
  expect link.starts_with("http") and link.ends_with("/?crate=M-4821")
  expect first.is_visible("Copied the link to M-4821.")

  phone = open_blank_tab(browser: "phone")
  phone.resize(390, 844)
  phone.visit("/")
  phone.click(css("[role=tab]:last-child"))
  phone.type("Crate's code", " m004821 ")
  phone.click("Open")

  tabs = [first, phone, open_tab("/?{link.cut('?').1 else ""}", browser: "friend")]
  shards = drawings(first)
  for tab in tabs {
    expect shown_code(tab) == "M-4821" and shards.size == 12 and drawings(tab) == shards
    run_first_test(tab)
    expect tab.texts(css(".results li")) == ["Finger marks of D: dot down"]
  }

  for tab in tabs {
    build(tab, originals_of("M-4821"))
    submit(tab)
    expect stars(tab) >= 1
      and tab.texts(css(".members")) == ["Shards A E K L", "Shards B C D F G M", "Shards H J"]
  }
}

test "what isn't a code is refused, and changes nothing" {
  set_time_limit(120s)
  tab = open_crate("S-7")
  run_first_test(tab)
  (before, saved) = (progress(tab), stored(tab))
  for typed in ["X-12", "M-0", "M-1000000", "M-12a", "M--12", "M", "tl", ""] {
    type_code(tab, "S-7")
    expect not tab.is_visible(refusal)
    type_code(tab, typed)
    expect tab.is_visible(refusal) and shown_code(tab) == "S-7" and progress(tab) == before
    expect listed(tab) == ["S-7", "Unfinished"] and stored(tab) == saved
  }

  for typed in ["S-1", "L-999999"] {
    type_code(tab, typed)
    expect shown_code(tab) == typed and not tab.is_visible(refusal)
  }
}

test "Undo's keys in the code's field leave the tray alone" {
  tab = open_crate("S-7")
  join(tab, 0, 1)
  before = progress(tab)
  tab.press_in("Crate's code", "ctrl+z")
  expect progress(tab) == before and tab.is_enabled("Undo")
}

test "a link with a bad code shows the refusal in the Storeroom, and adds no crate" {
  earlier: List<Text> = each([], ["S-7"])
  for code in earlier { visit(open_crate(code), "Well") }
  tab = open_crate(each("X-12", ""))
  expect tab.is_visible(refusal) and listed_codes(tab) == earlier
  expect tab.texts(css("[aria-selected=true] .tray-name")) == ["The Storeroom"]
  tab.click("Medium")
  code = shown_code(tab)
  tab.reload()
  expect shown_code(tab) == code and not tab.is_visible(refusal)
}

test "a crate is as I left it, by its code or its link, and a reload doesn't follow a link again" {
  set_time_limit(120s)
  tab = open_storeroom()
  type_code(tab, "S-7")
  fresh = progress(tab)
  join(tab, 0, 1)
  run_first_test(tab)
  left = progress(tab)
  expect left.size == 3 and left.all(line => not fresh.has(line))

  tab.click("Medium")
  medium = shown_code(tab)
  visit(tab, "Well")
  tab.reload()
  visit(tab, "Storeroom")
  type_code(tab, "s7")
  expect progress(tab) == left and listed(tab) == [medium, "Unfinished", "S-7", "Unfinished"]

  second = open_crate("S-7")
  expect progress(second) == left
  visit(second, "Well")
  second.reload()
  expect second.texts(css("[aria-selected=true] .tray-name")) == ["The Well"]
  expect second.address() == "/" and progress(tab) == left
}
