// Storage that's full, or has been erased.
import test_tabs { css, wait }
import ../crate_helpers { listed_codes, open_crate, open_in_turn, shown_code, type_code }
import ../helpers { open_both, run_test, run_test_of, stars, store, submit, visit }

with test_tabs

const warning = "Your changes couldn't be saved on this device."

test "a game goes on while its saves fail, or after they've been erased" {
  tab = open_both()
  if each(true, false) {
    tab.set_storage_full(true)
  } else {
    store(tab, Map(), is_heard: each(true, false))
  }

  run_test(tab, 4, "marks")
  tab.click("Lay out reconstruction 1")
  submit(tab)
  visit(tab, "Cellar")
  visit(tab, "Well")
  expect stars(tab) == 3
}

test "a save that fails is reported until it, or a later one, gets through with all that's owed" {
  tab = open_both()
  tab.set_storage_full(true)
  run_test(tab, 4, "wall")
  tab.click("Try again")
  expect tab.is_visible(warning)
  tab.set_storage_full(false)
  if each(true, false) { tab.click("Try again") } else { visit(tab, "Cellar") }
  wait(1s)
  expect not tab.is_visible(warning)
  tab.reload()
  visit(tab, "Well")
  expect tab.texts(css(".hours")) == ["1 of 3 hours left"]
}

test "a crate can be thrown out and brought back while saves fail" {
  tab = open_in_turn(["S-1", "S-2"])
  tab.set_storage_full(true)
  tab.click("Throw out S-2")
  expect listed_codes(tab) == ["S-1"] and shown_code(tab) == "S-1"
  type_code(tab, "S-2")
  expect listed_codes(tab) == ["S-2", "S-1"] and shown_code(tab) == "S-2"
}

test "Try again saves what's owed for every crate, and where the player is" {
  tab = open_crate("M-4821")
  tab.set_storage_full(true)
  run_test_of(tab, "D", "marks")
  type_code(tab, "S-1")
  tab.click("Throw out M-4821")
  expect tab.is_visible(warning)
  tab.set_storage_full(false)
  tab.click("Try again")
  wait(1s)
  expect not tab.is_visible(warning)
  tab.reload()
  expect shown_code(tab) == "S-1" and listed_codes(tab) == ["S-1"]
  type_code(tab, "M-4821")
  expect tab.texts(css(".hours")) == ["5 of 6 hours left"]
}
