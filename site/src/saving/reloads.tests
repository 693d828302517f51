// What's stored, and what's still there after a reload or a visit to another tray.
import test_tabs { css, open_tab }
import ../crate_helpers { open_in_turn }
import ../helpers {
  faces, guidance, open_both, run_test, run_test_of, scores, stars, submit, visit,
}
import ../rules/catalog { Case, place }

with test_tabs

// These keys are in players' browsers, so they can never change.
test "each tray and crate is stored under keys of its own" {
  tab = open_in_turn(["S-1", "M-4821"])
  run_test_of(tab, "D", "marks")
  tab.click("Throw out S-1")
  names: List<Text> = [
    "M-4821/listing", "M-4821/play", "M-4821/visit", "S-1/deal", "S-1/listing", "S-1/visit",
    "Well/deal", "Well/visit",
  ]

  expect tab.stored_keys(:local).sorted() == names.map(name => "one-pot-or-two/{name}")
  expect tab.stored(:local, "one-pot-or-two/S-1/listing") == `"thrown_out"`
}

test "a game outlasts a reload, and a visit to another tray" {
  tab = open_both()
  run_test(tab, 4, "wall")
  (results, advice) = (tab.texts(css(".results li")), guidance(tab))
  visit(tab, "Kiln")
  tab.reload()
  expect tab.count(css(".handle")) == 16 and tab.texts(css(".hours")) == ["6 of 6 hours left"]
  visit(tab, "Well")
  expect tab.texts(css(".hours")) == ["1 of 3 hours left"] and tab.is_disabled("Undo")
  expect tab.texts(css(".results li")) == results and guidance(tab) == advice
}

test "a move that's undone stays undone after a reload" {
  tab = open_both()
  expect guidance(tab).ends_with("Test a shard that the reconstructions disagree about.")
  tab.click("Undo")
  tab.reload()
  expect guidance(tab).starts_with("Reconstruction 1 makes one pot.")
}

test "a verdict outlasts a reload, and a new deal keeps the stars" {
  tab = open_both()
  run_test(tab, 4, "wall")
  tab.click("Lay out reconstruction 1")
  submit(tab)
  tab.reload()
  expect stars(tab) == 2
  tab.click("Deal this tray again")
  expect tab.texts(css(".tally")) == ["0 of 2 found"]
    and tab.texts(css(".hours")) == ["3 of 3 hours left"]
  expect scores(tab)[..2] == ["★★☆", "☆☆☆"]
}

test "a new deal looks the same after a visit to another tray" {
  tab = open_tab("/")
  visit(tab, "Cellar")
  before = faces(tab)
  visit(tab, "Well")
  visit(tab, "Cellar")
  expect faces(tab) == before and before.size == 10
}

test "the very first deal looks the same after a visit to another tray" {
  tab = open_tab("/")
  before = faces(tab)
  visit(tab, "Cellar")
  visit(tab, "Well")
  expect faces(tab) == before and before.size == 8
}

type Opening = reload | new_tab | other_tray

test "a deal looks the same however it's opened again" {
  set_time_limit(120s)
  var tab = open_tab("/"), case = Case.well, seen = Map<Case, List<(Text, Bool)>>()
  seen[case] = faces(tab)
  for _ in 0..2 {
    match each(Opening.all) {
      :reload => tab.reload()
      :new_tab => tab = open_tab("/")
      :other_tray => {
        case = if case == :well { :shrine } else { :well }
        visit(tab, place(case))
      }
    }

    shown = faces(tab)
    expect seen.get_or_insert(case, shown) == shown
  }
}
