import test_tabs { BrowserTab, css, open_tab, wait }
import ../helpers {
  letter, open_both, open_kitchen_with_two_results, open_seed, run_test, run_test_of, stars, submit,
}

with test_tabs

test "loose shards, and pots that a result contradicts, can't be submitted" {
  expect open_tab("/", browser: "other").is_disabled("Submit these pots…")
  tab = open_both()
  expect tab.is_enabled("Submit these pots…")
  run_test(tab, 4, "marks")
  expect tab.is_disabled("Submit these pots…")
  expect tab.texts(css(".obstacle"))
    == ["The finger marks of {letter(tab, 4)} ruled these pots out."]
}

test "the cheapest proof earns three stars, and a dearer one two" {
  (method, earned, account) = each(
    ("marks", 3, "Your evidence rules out 1 rival in 1 hour. The curator couldn't ask for better."),
    ("clay", 2, "Your evidence rules out 1 rival in 3 hours. It can be done in 1."),
  )

  tab = open_both()
  run_test(tab, 4, method)
  tab.click("Lay out reconstruction 1")
  submit(tab)
  expect tab.is_focused(css("h2", text: "Established")) and stars(tab) == earned
  expect tab.texts(css(".account")) == [account]
  expect tab.texts(css(".members")) == ["Shards A B C D E F G H"]
}

test "a result that isn't cited proves nothing" {
  tab = open_both()
  run_test(tab, 4, "marks")
  tab.click("Lay out reconstruction 1")
  tab.click("Submit these pots…")
  expect tab.texts(css(".strength")) == ["This rules out every rival, with 1 hour of tests."]
  tab.click(css("dialog input"))
  expect tab.texts(css(".strength")) == ["This leaves 1 rival standing, so it's a guess."]
  tab.click("Submit")
  expect tab.is_visible("Right, but not proved") and stars(tab) == 1
  expect tab.texts(css(".lesson b")) == ["dot up", "dot down"]
}

test "a dear proof that can't be trimmed is told that the third star is out of reach" {
  tab = open_seed(:well, 3)
  run_test_of(tab, "A", "wall")
  tab.click("Ask a colleague for one")
  tab.click("Submit these pots…")
  expect tab.texts(css(".strength")) == [
    "This rules out every rival, with 2 hours of tests. The third star is out of reach in this deal. It can be done in 1 hour.",
  ]
  tab.click("Submit")
  expect stars(tab) == 2
}

test "a dear proof that can be trimmed is told what the third star takes" {
  tab = open_seed(:cellar, 2)
  run_test_of(tab, "B", "clay")
  run_test_of(tab, "G", "wall")
  expect tab.texts(css(".results b")) == ["like base D+J", "9 mm"]
  tab.click("Ask a colleague for one")
  tab.click("Submit these pots…")
  expect tab.texts(css(".strength")) == [
    "This rules out every rival, with 5 hours of tests. For the third star, cite no more than 4 hours.",
  ]
  tab.click(css("dialog label:nth-of-type(1) input"))
  expect tab.texts(css(".strength")) == ["This rules out every rival, with 2 hours of tests."]
  tab.click("Submit")
  expect stars(tab) == 3
}

test "a report that's put aside submits nothing, and starts afresh" {
  tab = open_both()
  run_test(tab, 4, "marks")
  tab.click("Lay out reconstruction 1")
  tab.click("Submit these pots…")
  tab.click(css("dialog input"))
  tab.click("Keep working")
  submit(tab)
  expect stars(tab) == 3
}

test "a wrong guess shows the originals, and the test that would have told" {
  tab = open_both()
  name = letter(tab, 4)
  submit(tab)
  expect tab.is_visible("Those pots never existed") and stars(tab) == 0
  expect tab.texts(css(".summary")) == ["These shards were one pot."]
    and tab.count(css("figure")) == 1
  expect tab.texts(css(".lesson"))
    == ["A test of the finger marks of {name} gives dot up, where this needs dot down."]
}

test "a wrong report is credited with the bowl that did exist" {
  tab = open_seed(:kitchen, 2)
  for _ in 0..2 { tab.click("Ask a colleague for one") }
  submit(tab)
  expect tab.texts(css(".verdict h2")) == ["Only one of those pots existed"] and stars(tab) == 0
  expect tab.texts(css(".credit")) == ["Of your pots, the real one is C D F M."]
}

test "a report with no real pot is credited with none" {
  tab = open_seed(:kitchen, 2)
  for _ in 0..6 { tab.click("Ask a colleague for one") }
  tab.click("Lay out reconstruction 5")
  submit(tab)
  expect tab.texts(css(".verdict h2")) == ["Those pots never existed"]
    and tab.count(css(".credit")) == 0
}

test "a pot that's submitted upside down isn't real" {
  tab = open_seed(:cellar, 2)
  for _ in 0..4 { tab.click("Ask a colleague for one") }
  tab.click("Lay out reconstruction 2")
  submit(tab)
  expect tab.texts(css(".members")) == ["Shards B D E J", "Shards A C F G H K"]
  expect tab.texts(css(".verdict h2")) == ["Only one of those pots existed"] and stars(tab) == 0
  expect tab.texts(css(".credit")) == ["Of your pots, the real one is B D E J."]
}

// The sixth has the same shards in each pot as the originals, but the ring E Q is upside down.
test "each real pot is named, and one that's joined another way isn't among them" {
  tab = open_seed(:kiln, 2)
  for _ in 0..6 { tab.click("Ask a colleague for one") }
  submit(tab)
  expect tab.texts(css(".members"))
    == ["Shards A B D E J Q", "Shards C F L N P R", "Shards G H K M"]
  expect tab.texts(css(".verdict h2")) == ["Only two of those pots existed"] and stars(tab) == 0
  expect tab.texts(css(".credit")) == ["Of your pots, the real ones are C F L N P R and G H K M."]
}

test "the verdict counts and lists only the results that were cited" {
  tab = open_kitchen_with_two_results()
  run_test(tab, 6, "wall")
  walls = ["Wall thickness of {letter(tab, 4)}: 8 mm", "Wall thickness of {letter(tab, 6)}: 6 mm"]
  tab.click("Lay out reconstruction 5")
  tab.click("Submit these pots…")
  tab.click(css("dialog label:nth-of-type(1) input"))
  expect tab.texts(css(".strength")) == ["This rules out every rival, with 4 hours of tests."]
  tab.click("Submit")
  expect stars(tab) == 3 and tab.texts(css(".verdict li")) == walls
  expect tab.texts(css(".account"))
    == ["Your evidence rules out 5 rivals in 4 hours. The curator couldn't ask for better."]
}

// The fifth and the sixth are left. They differ only in which pot shard 6 is the top of.
test "a guess is shown the rival that was still standing, or the pots that were wrongly submitted" {
  (number, earned) = each((5, 1), (6, 0))
  tab = open_kitchen_with_two_results()
  name = letter(tab, 6)
  tab.click("Lay out reconstruction {number}")
  submit(tab)
  expect stars(tab) == earned
  expect tab.texts(css(".lesson"))
    == ["A test of the wall thickness of {name} gives 6 mm, where this needs 7 mm."]
}

test "the originals turn until they're stopped" {
  tab = open_both()
  submit(tab)
  first = tab.attribute(css(".mend"), "d")
  wait(500ms)
  tab.click("Stop turning")
  stopped = tab.attribute(css(".mend"), "d")
  wait(500ms)
  expect stopped != first and tab.attribute(css(".mend"), "d") == stopped
}

test "with reduced motion the originals stand still, and stay where a drag turns them to" {
  tab = open_seed(:well, 3)
  tab.set_reduced_motion(true)
  tab.click("Ask a colleague for one")
  submit(tab)
  expect tab.texts(css(".verdict h2")) == ["Those pots never existed"]
  expect tab.texts(css("figcaption > *"))
    == ["Red earthenware", "Shards C E F G", "Buff marl", "Shards A B D H"]
  still = mends(tab)
  wait(500ms)
  expect mends(tab) == still and tab.texts(css(".gallery button")) == ["Turn"]

  tab.point_at(css(".shelf"), 100.0, 100.0)
  tab.pointer_down()
  tab.point_at(css(".shelf"), 200.0, 100.0)
  dragged = mends(tab)
  expect dragged[0] != still[0] and dragged[1] != still[1]
  tab.pointer_up()
  tab.point_at(css(".shelf"), 260.0, 100.0)
  wait(500ms)
  expect mends(tab) == dragged
}

// The gold seams of the first two pots, which show how far each has turned.
fn mends(tab: BrowserTab) -> List<Text?> {
  [1, 2].map(number => tab.attribute(css("figure:nth-child({number}) .mend"), "d"))
}

test "Enter on a result in the report doesn't hand the report in" {
  tab = open_kitchen_with_two_results()
  tab.click("Lay out reconstruction 5")
  tab.press_in("Submit these pots…", "enter")
  expect tab.is_focused(css("dialog label:nth-of-type(1) input"))
  tab.press("enter")
  expect tab.count(css(".verdict")) == 0 and tab.count(css("dialog")) == 1
}

test "a key hands the report in only if it's pressed on Submit" {
  set_time_limit(120s)
  tab = open_kitchen_with_two_results()
  tab.click("Lay out reconstruction 5")
  tab.click("Submit these pots…")
  expect tab.count(css("dialog :is(input, button)")) == 4
  for _ in 0..each(0..4) { tab.press("tab") }
  is_on_submit = tab.is_focused("Submit")
  tab.press(each("enter", "shift+enter", "space"))
  expect (tab.count(css(".verdict")) == 1) == is_on_submit
}
