// How the save is spread over the browser's storage. That has no lock, so when two tabs write one
// key at the same moment, one of the writes is lost. Each tray and crate therefore has keys of its
// own, and a change is written only to those that it's about.
import json { Json }
import ../rules/catalog { Case, place, six_trays }
import ../rules/codes { read_code }
import ../rules/inquiry { Stars }
import ./saved_game { SavedGame }
import ./saves { Saves, Score, leniently }

// Looking at a game may write its deal, its listing and a visit, so the play is apart from those.
pub type Topic = deal | play | listing | visit

pub data Key { case: Case, topic: Topic }

// A turn is later than any that its tab could see, so tabs that write at once may take the same.
pub type Entry =
  | dealt(SavedGame)
  | played(Play)
  | listed(turn: Size)
  | thrown_out
  | visited(turn: Size)
  | left_for_welcome(turn: Size)

// The game is none only if it can't be read.
pub data Play { game: SavedGame? = none, stars: Stars = 0 }

pub Entry is Json { is_saved = true }
Play is Json

pub const key_prefix = "one-pot-or-two/"

fn name_of(case: Case) -> Text { case.code()?.text() else Text(place(case)) }

pub fn Key.text(self) -> Text { "{key_prefix}{name_of(@case)}/{@topic.name}" }

pub fn read_key(text: Str) -> Key? {
  (name, some(topic)) = (try text.strip_prefix(key_prefix)).cut('/') else return none
  case = six_trays.first_where(tray => name_of(tray) == name) else Case.crate(try read_code(name))
  Key { case, topic: try Topic.from_name(topic) }
}

// Damage to a game doesn't cost its stars, or the other way round.
fn read_entry(text: Str) -> Entry? {
  if json.try_decode<Entry>(text) is some(entry) { return entry }
  saved = try leniently(text)
  Entry.played(Play {
    game: json.try_decode<SavedGame>(saved.at("played").at("game").json()),
    stars: json.try_decode<Stars>(saved.at("played").at("stars").json()) else 0,
  })
}

pub fn entries_in(texts: Map<Text, Text>) -> Map<Key, Entry> {
  var found = Map<Key, Entry>()
  for name, text in texts {
    found[read_key(name) else continue] = read_entry(text) else continue
  }

  found
}

fn Entry.turn(self) -> Size {
  if self is :listed(turn) | :visited(turn) | :left_for_welcome(turn) { turn } else { 0 }
}

pub fn next_turn(entries: Map<Key, Entry>) -> Size {
  1 + (entries.map((_, entry) => entry.turn()).max() else 0)
}

// What to write, in this order, for a change to one tray or crate. A none removes its key.
pub fn writes_for(case: Case, before: Saves, after: Saves, turn: Size) -> List<(Key, Entry?)> {
  // No other tray or crate is written, so nothing that another tab is doing to one can be lost.
  claim every write in result { write.0.case == case }

  // Dealing a game, or looking at one, can't replace a step that another tab is taking in it.
  claim if before.best(case) == after.best(case)
      and (before.game(case) is none or before.game(case) == after.game(case)) {
    every write in result { write.0.topic != :play }
  }

  var writes = List<(Topic, Entry?)>()
  if case is :crate(code) {
    if after.thrown_out.has(code) {
      if not before.thrown_out.has(code) { writes.push((:listing, Entry.thrown_out)) }
    } else if after.crates.has(code)
        and (before.thrown_out.has(code) or not before.crates.has(code)) {
      writes.push((:listing, Entry.listed(turn)))
    }
  }

  (game, stars) = (after.game(case), after.best(case))
  if stars != before.best(case) or (before.game(case) is not none and game != before.game(case)) {
    writes += [(:play, Entry.played(Play { game, stars })), (:deal, none)]
  } else if before.game(case) is none and game is some(deal) {
    writes.push((:deal, Entry.dealt(deal)))
  }

  is_away = after.is_in_empty_storeroom
  if after.current == case and (before.current, before.is_in_empty_storeroom) != (case, is_away) {
    writes.push((:visit, if is_away { Entry.left_for_welcome(turn) } else { Entry.visited(turn) }))
  }

  writes.map(((topic, entry)) => (Key { case, topic }, entry))
}

// The entries, laid over what earlier releases saved under their one key. Every tab gets the same,
// in whatever order it heard of them.
pub fn assembled(earlier: Saves, entries: Map<Key, Entry>) -> Saves {
  var saves = Saves { ..earlier, crates: earlier.opened_crates().keys() }
  var games = Map<Case, SavedGame>(), best = Map<Case, Stars>()
  for game in earlier.games { _ = games.get_or_insert(game.case, game) }
  for score in earlier.scores { _ = best.get_or_insert(score.case, score.stars) }

  var listed_at = Map<Case, Size>(), visited_at = Map<Case, Size>()
  in_turn = entries.keys().sorted_by(key => (entries[key].turn(), name_of(key.case)))
  for at, key in in_turn {
    (case, entry) = (key.case, entries[key])
    match entry {
      :dealt(game) => _ = games.get_or_insert(case, game)
      :played(play) => {
        if play.game is some(game) { games[case] = game }
        if play.stars > (best.get(case) else 0) { best[case] = play.stars }
      }
      :listed(_) => {
        _ = saves.thrown_out.swap_remove(case.code() else continue)
        saves.crates.push(case.code() else continue)
        listed_at[case] = at + 1
      }
      :thrown_out => saves.thrown_out.add(case.code() else continue)
      :visited(_) | :left_for_welcome(_) => {
        (saves.current, saves.is_in_empty_storeroom) = (case, entry is :left_for_welcome(_))
        visited_at[case] = at + 1
      }
    }
  }

  saves.games = games.values().sorted_by(game => visited_at.get(game.case) else 0)
  saves.scores = best.map((case, stars) => Score { case, stars })
  saves.crates = saves.opened_crates().keys().sorted_by(code => listed_at.get(:crate(code)) else 0)
  saves
}
