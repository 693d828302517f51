import ../rules/lab { Test }
import ../rules/samples { FewNumber, small }
import ./old_save { OldSave, Score }

test "no two keys have the same text, since each is read back from its own" (key: Key) {
  expect read_key(key.text()) == key
}

test "an entry is read as it was written" (entry: Entry) {
  expect read_entry(json.encode(entry)) == entry
}

// The keys and texts are in players' browsers, so they can never change.
test "this release's entries are read over an earlier one's save" {
  texts: List<(Text, Text)> = [
    ("Well/deal", `{"dealt":{"case":"well","seed":1}}`),
    ("Kiln/deal", `{"dealt":{"case":"kiln","seed":2}}`),
    ("Cellar/play", `{"played":{"game":{"case":"cellar","seed":3},"stars":1}}`),
    ("S-1/listing", `"thrown_out"`),
    ("S-2/listing", `{"listed":5}`),
    ("S-3/listing", `{"listed":4}`),
    ("Kiln/visit", `{"visited":6}`),
    ("Cellar/visit", `{"left_for_welcome":7}`),
    ("Attic/visit", `{"visited":8}`),
  ]

  earlier = OldSave {
    games: [SavedGame { case: :well, seed: 8 }, SavedGame { case: :cellar, seed: 9 }],
    scores: [Score { case: :cellar, stars: 2 }],
    crates: [small(1), small(2), small(4)],
    thrown_out: Set.of([small(2)]),
  }

  entries = entries_in(Map.of(texts, it => ("one-pot-or-two/{it.0}", copy it.1)))
  saves = assembled(earlier.upgraded(), entries)
  expect [Case.well, Case.kiln, Case.cellar].map(case => saves.game(case)?.seed else 0) == [8, 2, 3]
  expect saves.listed_crates().map(line => line.code.text()) == ["S-2", "S-3", "S-4"]
  expect saves.best(:cellar) == 2 and saves.location == :welcome(:cellar)
}

test "damage to a game doesn't cost its stars, or the other way round" {
  game = SavedGame { case: :well, seed: 77 }
  (part, left) = each(("77", Play { stars: 3 }), ("3", Play { game }))
  text = json.encode(Entry.played(Play { game, stars: 3 }))
  expect read_entry(text.replace(part, each(`"x"`, "1.5", "[[0]]"))) == :played(left)
}

type Where = well | cellar | crate(FewNumber)
type Deed = look | step(Stars) | leave_for_welcome | throw_out | bring_back

fn Where.case(self) -> Case {
  match self {
    :well => :well
    :cellar => :cellar
    :crate(number) => :crate(small(number))
  }
}

const all_cases: List<Case> =
  [Case.well, Case.cellar] + [1, 2, 3, 4].map(at => Case.crate(small(at)))

// What the page does to a save. It only throws out a crate that it lists.
fn perform(edit saves: Saves, case: Case, deed: Deed) {
  if deed == :throw_out and case is :crate(code) {
    if saves.opened_crates().has(code) { saves.throw_out(code) }
    return
  }

  if deed == :bring_back and case is :crate(code) { saves.bring_back(code) }
  if saves.is_thrown_out(case) { return }
  last_seen = saves.game(case)
  var game = copy last_seen else SavedGame { case, seed: 0 }
  if deed is :step(_) { game.tests.push(Test { shard: 0, method: :marks }) }
  saves.visit(if deed == :leave_for_welcome { :welcome(case) } else { :at(case) })
  expect saves.keep(game, if deed is :step(stars) { stars } else { 0 }, last_seen)
}

// Each deed is done by a tab of its own, and none of them hears of the others until all are saved.
fn at_once(earlier: Saves, edit entries: Map<Key, Entry>, deeds: [(Where, Deed)]) {
  (before, stamp) = (assembled(earlier, entries), next_stamp(entries))
  for (spot, deed) in deeds {
    var after = copy before
    perform(edit after, spot.case(), deed)
    for (key, entry) in writes_for(spot.case(), before, after, stamp) {
      if entry is some(new) { entries[key] = new } else { _ = entries.swap_remove(key) }
    }
  }
}

fn played_through(deeds: [(Where, Deed)]) -> Saves {
  var saves = Saves {}
  for (spot, deed) in deeds { perform(edit saves, spot.case(), deed) }
  saves
}

fn expect_the_same_games(one: Saves, other: Saves) {
  for case in all_cases {
    expect one.game(case) == other.game(case) and one.best(case) == other.best(case)
    expect one.listed_crates().any(line => line.code == case.code())
      == other.listed_crates().any(line => line.code == case.code())
  }
}

test "a save that goes on in entries is all that it would have been in one piece" (
  long_ago: List<(Where, Deed)>,
  since: List<(Where, Deed)>,
) {
  earlier = played_through(long_ago)
  var whole = copy earlier, entries = Map<Key, Entry>()
  for (spot, deed) in since {
    perform(edit whole, spot.case(), deed)
    at_once(earlier, edit entries, [(spot, deed)])
    saves = assembled(earlier, entries)
    expect_the_same_games(saves, whole)
    expect saves.listed_crates() == whole.listed_crates()
      and saves.last_crate() == whole.last_crate()
    expect saves.location == whole.location
  }
}

test "changes to different trays at once are all kept, and look the same in any order of hearing" (
  long_ago: List<(Where, Deed)>,
  moments: List<Map<Where, Deed>>,
) {
  earlier = played_through(long_ago)
  var whole = copy earlier, entries = Map<Key, Entry>()
  for deeds in moments {
    for spot, deed in deeds { perform(edit whole, spot.case(), deed) }
    at_once(earlier, edit entries, deeds.map((spot, deed) => (spot, deed)))
    saves = assembled(earlier, entries)
    expect_the_same_games(saves, whole)
    expect assembled(earlier, Map.of(entries.keys().reversed(), key => (key, entries[key])))
      == saves
  }
}
