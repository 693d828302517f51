// Tabs that act at the same moment, each saving before it has heard of the others' saves. Each has
// a browser of its own here, and the test carries the news between them.
import test_tabs { BrowserTab, css, open_blank_tab, open_tab, wait }
import ./helpers { run_test_of, shown_code, store, stored, type_code }

with test_tabs

fn codes(tab: BrowserTab) -> List<Text> { tab.texts(css(".crates b")) }

// A tab with no page yet, which has all that the other has saved.
fn beside(tab: BrowserTab, name: Str) -> BrowserTab {
  other = open_blank_tab(browser: name)
  store(other, stored(tab))
  other
}

// What the tabs save during the deeds reaches storage in the tabs' order, and then they all hear.
fn at_the_same_moment(tabs: [BrowserTab], deeds: fn()) {
  before = stored(tabs[0])
  expect tabs.all(tab => stored(tab) == before)
  deeds()

  var after = copy before
  for tab in tabs {
    own = stored(tab)
    after.retain((key, _) => own.has(key) or not before.has(key))
    for key, text in own {
      if before.get(key) != text { after[key] = text }
    }
  }

  for tab in tabs { store(tab, after) }
  wait(1s)

  // A tab that saved on hearing the news would start another race.
  expect tabs.all(tab => stored(tab) == after)
}

test "links that are opened all at once are all listed, in one order" {
  first = open_tab("/?crate=S-1")
  links: List<Text> = ["M-1", "M-2", "M-3"]
  others = links.map(code => beside(first, code))
  at_the_same_moment([first] + others, () => {
    for at, tab in others { tab.visit("/?crate={links[at]}") }
  })

  list = codes(first)
  expect list.sorted() == links + ["S-1"] and list.last() == "S-1"
  expect others.map(shown_code) == links and others.all(tab => codes(tab) == list)
  for tab in others { tab.close() }
  first.reload()
  expect codes(first) == list
}

fn open_two_crates() -> BrowserTab {
  tab = open_tab("/?crate=S-1")
  type_code(tab, "M-4821")
  tab
}

fn in_either_order(one: BrowserTab, other: BrowserTab) -> List<BrowserTab> {
  each([one, other], [other, one])
}

test "a test is kept though another tab is opening a link" {
  set_time_limit(120s)
  tab = open_two_crates()
  other = beside(tab, "other")
  (link, list): (Text, List<Text>) =
    each(("L-5", ["L-5", "M-4821", "S-1"]), ("M-4821", ["M-4821", "S-1"]))
  at_the_same_moment(in_either_order(tab, other), () => {
    run_test_of(tab, "D", "marks")
    other.visit("/?crate={link}")
  })

  for one in [tab, other, tab, other] {
    expect codes(one) == list
    type_code(one, "M-4821")
    expect one.texts(css(".results li")) == ["Finger marks of D: dot down"]
    expect one.texts(css(".hours")) == ["5 of 6 hours left"]
    one.reload()
  }
}

test "a crate stays thrown out though another tab is opening a link" {
  tab = open_two_crates()
  other = beside(tab, "other")
  at_the_same_moment(in_either_order(tab, other), () => {
    tab.click("Throw out S-1")
    other.visit("/?crate=L-5")
  })

  for one in [tab, other, tab, other] {
    expect codes(one) == ["L-5", "M-4821"]
    one.reload()
  }
}
