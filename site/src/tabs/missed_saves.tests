// A tab that acts after another has saved, but before it has heard of that. The other is its twin,
// in a browser of its own.
import test_tabs { BrowserTab, css, open_tab }
import ../crate_helpers {
  expect_the_welcome, listed_codes, open_crate, open_in_turn, open_storeroom, run_first_test,
  shown_code, type_code, welcome,
}
import ../helpers {
  join, miss_save, open_both, open_copy, open_deal, open_old_save, progress, run_test, saved_well,
  submit, visit,
}

with test_tabs

test "a tab that has missed a result doesn't erase it" {
  tab = open_both()
  twin = open_copy(tab)
  run_test(twin, 4, "wall")
  miss_save(tab, twin)
  tab.click("Scatter")
  tab.reload()
  expect tab.texts(css(".hours")) == ["1 of 3 hours left"]
    and tab.texts(css(".results b")) == ["7 mm"]
}

type Deed = move | undo | test | report | visit

fn perform(tab: BrowserTab, deed: Deed, method: Str) {
  match deed {
    :move => tab.click("Ask a colleague for one")
    :undo => tab.click("Undo")
    :test => run_test(tab, 4, method)
    :report => submit(tab)
    :visit => {
      visit(tab, "Cellar")
      visit(tab, "Well")
    }
  }
}

test "whatever a tab does after missing a save, it catches up and replaces nothing" {
  set_time_limit(120s)
  tab = open_deal(:well, 0)
  tab.click("Ask a colleague for one")
  twin = open_copy(tab)
  missed = each(Deed.move, Deed.test, Deed.report)
  perform(twin, missed, "wall")
  if missed == :report and each(false, true) { twin.click("Deal this tray again") }
  miss_save(tab, twin)
  perform(tab, each(Deed.all), "marks")
  expect saved_well(tab) == saved_well(twin)
  for part in [".hours", ".results", ".guidance", ".verdict", ".tally"] {
    expect tab.texts(css(part)) == twin.texts(css(part))
  }
}

test "a missed step is kept in a game that an earlier release saved, too" {
  tab = open_old_save(`{"games":[{"case":"well","seed":3}]}`)
  twin = open_copy(tab)
  perform(twin, :test, "wall")
  miss_save(tab, twin)
  perform(tab, each(Deed.move, Deed.test, Deed.visit), "marks")
  expect saved_well(tab) == saved_well(twin) and progress(tab) == progress(twin)
  expect tab.texts(css(".results li")) == ["Wall thickness of A: 8 mm"]
}

test "a missed save of another tray costs neither tray anything" {
  tab = open_both()
  twin = open_copy(tab)
  visit(twin, "Cellar")
  twin.click("Ask a colleague for one")
  miss_save(tab, twin)
  run_test(tab, 4, "wall")
  expect tab.texts(css(".hours")) == ["1 of 3 hours left"] and tab.is_enabled("Undo")
  visit(tab, "Cellar")
  expect tab.texts(css(".tally")) == ["1 of 4 found"]
  visit(tab, "Well")
  expect tab.texts(css(".hours")) == ["1 of 3 hours left"]
}

test "a tab that has missed a crate's save can't open it afresh, or spend its hours again" {
  (tab, twin) = (open_storeroom(), open_tab("/?crate=S-7", browser: "twin"))
  is_open = each(true, false)
  if is_open { type_code(tab, "S-7") }
  run_first_test(twin)
  miss_save(tab, twin)
  if is_open { join(tab, 0, 1) } else { type_code(tab, "S-7") }
  for _ in 0..2 {
    expect progress(tab) == progress(twin) and tab.count(css(".results li")) == 1
    tab.reload()
  }
}

test "a tab that has missed a result doesn't erase it by throwing that crate out" {
  (tab, twin) = (open_crate("S-7"), open_tab("/?crate=S-7", browser: "twin"))
  run_first_test(twin)
  miss_save(tab, twin)
  tab.click("Throw out S-7")
  expect_the_welcome(tab)
  type_code(tab, "S-7")
  expect progress(tab) == progress(twin) and tab.count(css(".results li")) == 1
}

// The tab has opened these crates and is inside one. It hasn't heard that S-2 has been thrown out.
fn miss_throwing_out(inside: Str, typed: [Str]) -> BrowserTab {
  tab = open_in_turn(typed)
  type_code(tab, inside)
  twin = open_copy(tab)
  twin.click("Throw out S-2")
  miss_save(tab, twin)
  expect listed_codes(tab).has("S-2") and shown_code(tab) == inside
  tab
}

type Slip = move | test | choose | throw_out_again

test "a tab that has missed a crate's throwing out doesn't put it back, or change its game" {
  set_time_limit(120s)
  slip = each(Slip.all)
  others: List<Text> = if slip == :choose { ["S-1"] } else { each([], ["S-1"]) }
  tab = miss_throwing_out(if slip == :choose { "S-1" } else { "S-2" }, others + ["S-2"])
  match slip {
    :move => join(tab, 0, 1)
    :test => run_first_test(tab)
    :choose => tab.click(css(".crates b", text: "S-2"))
    :throw_out_again => tab.click("Throw out S-2")
  }

  for _ in 0..2 {
    expect listed_codes(tab) == others and shown_code(tab) == others.join("")
    expect tab.is_visible(welcome) == others.is_empty()
    tab.reload()
  }

  type_code(tab, "S-2")
  expect progress(tab) == progress(open_tab("/?crate=S-2", browser: "fresh"))
}

test "a tab that has missed a crate's throwing out can still bring it back by its code" {
  tab = miss_throwing_out(each("S-1", "S-2"), ["S-2", "S-1"])
  type_code(tab, "S-2")
  for _ in 0..2 {
    expect listed_codes(tab) == ["S-2", "S-1"] and shown_code(tab) == "S-2"
    tab.reload()
  }
}

test "a tab that has missed one crate's throwing out isn't led to it by throwing out another" {
  tab = miss_throwing_out("S-3", ["S-1", "S-2", "S-3"])
  tab.click("Throw out S-3")
  expect listed_codes(tab) == ["S-1"] and shown_code(tab) == "S-1"
}

// A phone unloads the tabs that are out of sight, and loads each again when it's next shown.
test "a link that was left in a tab's address doesn't bring a crate back at a reload" {
  (tab, twin) = (open_crate("S-2"), open_tab("/?crate=S-1", browser: "twin"))
  type_code(twin, "S-2")
  twin.click("Throw out S-2")
  miss_save(tab, twin)
  expect tab.address() == "/?crate=S-2"
  tab.reload()
  expect listed_codes(tab) == ["S-1"] and shown_code(tab) == "S-1" and tab.address() == "/"
  tab.visit("/?crate=S-2")
  expect listed_codes(tab) == ["S-2", "S-1"] and shown_code(tab) == "S-2"
}
