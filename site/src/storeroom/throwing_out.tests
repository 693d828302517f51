// Throwing a crate out, and bringing it back. The tests in tabs/ have it with several tabs.
import test_tabs { css, wait }
import ../crate_helpers {
  earn_three_stars, expect_the_welcome, listed, listed_codes, open_crate, open_in_turn,
  run_first_test, shown_code, total, type_code,
}
import ../helpers { join, progress, run_test_of, stored, visit }

with test_tabs

test "throwing out another crate leaves my tray and Undo as they were" {
  tab = open_in_turn(["S-1", "S-2", "S-3"])
  fresh = progress(tab)
  join(tab, 0, 1)
  joined = progress(tab)
  tab.click("Throw out S-2")
  expect listed_codes(tab) == ["S-3", "S-1"] and shown_code(tab) == "S-3"
  expect progress(tab) == joined and joined != fresh
  tab.click("Undo")
  expect progress(tab) == fresh
  tab.reload()
  expect listed_codes(tab) == ["S-3", "S-1"] and shown_code(tab) == "S-3"
}

test "throwing out the crate that I'm in leads to the first one left, and then to the welcome" {
  tab = open_in_turn(["S-1", "S-2", "S-3"])
  tab.click(css(".crates b", text: "S-1"))
  tab.click("Throw out S-1")
  expect shown_code(tab) == "S-3"
  tab.click("Throw out S-3")
  expect shown_code(tab) == "S-2"
  tab.click("Throw out S-2")
  expect_the_welcome(tab)
  tab.reload()
  expect_the_welcome(tab)
  visit(tab, "Well")
  visit(tab, "Storeroom")
  expect_the_welcome(tab)
}

test "the Storeroom's tab returns to the crate that throwing one out led to" {
  tab = open_in_turn(["S-1", "S-2", "S-3", "S-2", "S-1"])
  tab.click("Throw out S-1")
  visit(tab, "Well")
  visit(tab, "Storeroom")
  expect shown_code(tab) == "S-3" and listed_codes(tab) == ["S-3", "S-2"]
}

test "a reload doesn't follow a thrown-out crate's link, and its code puts it at the head" {
  tab = open_crate("S-7")
  tab.click("Throw out S-7")
  tab.reload()
  expect_the_welcome(tab)
  for typed in ["S-8", "s7"] { type_code(tab, typed) }
  expect listed(tab) == ["S-7", "Unfinished", "S-8", "Unfinished"]
  expect tab.count(css(".handle")) == 10 and tab.texts(css(".hours")) == ["5 of 5 hours left"]
}

test "going back to a thrown-out crate's link doesn't follow it, and drops it" {
  tab = open_crate("S-1")
  for code in ["S-7", "S-2"] { tab.visit("/?crate={code}") }
  tab.click("Throw out S-7")
  tab.back()
  expect shown_code(tab) == "S-2" and listed_codes(tab) == ["S-2", "S-1"] and tab.address() == "/"
}

test "a thrown-out crate's stars stay in the total, and it comes back with its verdict" {
  set_time_limit(120s)
  tab = open_crate("S-7")
  earn_three_stars(tab)
  type_code(tab, "M-4821")
  run_test_of(tab, "D", "marks")
  tab.click("Throw out S-7")
  for _ in 0..2 {
    expect listed(tab) == ["M-4821", "Unfinished"] and total(tab) == "★ 3"
    expect tab.texts(css(".results li")) == ["Finger marks of D: dot down"]
    expect tab.texts(css(".hours")) == ["5 of 6 hours left"]
    tab.reload()
  }

  type_code(tab, "S-7")
  expect tab.is_visible("Established") and total(tab) == "★ 3"
  expect listed(tab) == ["S-7", "★★★", "M-4821", "Unfinished"]
}

test "throwing a crate out doesn't give its hours back, by its code or by its link" {
  tab = open_crate("S-7")
  join(tab, 0, 1)
  run_first_test(tab)
  left = progress(tab)
  tab.click("Throw out S-7")
  if each(true, false) { type_code(tab, "S-7") } else { tab.visit("/?crate=S-7") }
  for _ in 0..2 {
    expect progress(tab) == left and left.size == 3 and listed_codes(tab) == ["S-7"]
    tab.reload()
  }
}

test "the focus stays in the list when throwing a crate out leads to a verdict" {
  set_time_limit(120s)
  tab = open_in_turn(["S-1", "S-2", "S-7"])
  earn_three_stars(tab)
  type_code(tab, "S-2")
  tab.press_in("Throw out S-2", "enter")
  wait(1s)
  expect tab.is_visible("Established") and tab.is_focused("Throw out S-1")
}

test "a double click, or a held Enter, throws out only one crate" {
  set_time_limit(120s)
  tab = open_in_turn(["S-1", "S-2", "S-3", "S-4"])
  tab.double_click("Throw out S-3")
  expect listed_codes(tab) == ["S-4", "S-2", "S-1"]
  tab.focus("Throw out S-2")
  tab.key_down("enter")
  for _ in 0..3 { tab.key_repeat("enter") }
  tab.key_up("enter")
  expect listed_codes(tab) == ["S-4", "S-1"]
}

test "after a click on Throw out, Space and Enter don't throw out another" {
  tab = open_in_turn(["S-1", "S-2", "S-3"])
  tab.click("Throw out S-2")
  for key in ["space", "enter"] { tab.press(key) }
  expect listed_codes(tab) == ["S-3", "S-1"] and shown_code(tab) == "S-3"
}

test "after Space on Throw out, the focus is on the next crate's button" {
  tab = open_in_turn(["S-1", "S-2", "S-3"])
  tab.press_in("Throw out S-2", "space")
  expect listed_codes(tab) == ["S-3", "S-1"] and tab.is_focused("Throw out S-1")
}

// The focus may be anywhere beforehand, even on another crate's button.
test "whichever crate a mouse or a finger throws out, no key then presses a button unasked" {
  set_time_limit(120s)
  (typed, chosen): (List<Text>, Text) = each(
    (["S-1"], "S-1"),
    (["S-1", "S-2", "S-3"], "S-1"),
    (["S-1", "S-2", "S-3"], "S-2"),
    (["S-1", "S-2", "S-3"], "S-3"),
  )

  tab = open_in_turn(typed)
  tab.focus("Throw out S-1")
  if each(true, false) { tab.click("Throw out {chosen}") } else { tab.tap("Throw out {chosen}") }
  (shown, saved) = (tab.screen(), stored(tab))
  expect listed_codes(tab) == typed.reversed().filter(code => code != chosen)
  for key in ["enter", "space", "enter"] {
    tab.press(key)
    expect tab.screen() == shown and stored(tab) == saved
  }
}
