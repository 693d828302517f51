// How this release stores the save. The browser's storage has no lock, so when two tabs write one
// key at the same moment, one of the writes is lost. Each tray and crate therefore has keys of its
// own, and a change is written only to those that it's about.
import json { Json }
import ../rules/catalog { Case, place, six_trays }
import ../rules/codes { Code, read_code }
import ../rules/inquiry { Stars }
import ./location { Location }
import ./old_save { parse_leniently }
import ./saved_game { SavedGame, games_by_case }
import ./saves { Saves, crates_among }

// Looking at a game may write its deal, its listing and a visit, so the play is apart from those.
pub type Topic = deal | play | listing | visit

pub data Key { case: Case, topic: Topic }

// A stamp puts entries in order. It's one more than the highest that its tab could see, so tabs
// that write at once may take the same.
pub type Entry =
  | dealt(SavedGame)
  | played(Play)
  | listed(stamp: Size)
  | thrown_out
  | visited(stamp: Size)
  | left_for_welcome(stamp: Size)

// The game is none only if it can't be read.
pub data Play { game: SavedGame? = none, stars: Stars = 0 }

pub Entry is Json { is_saved = true }
Play is Json

pub const key_prefix = "one-pot-or-two/"

fn name_of(case: Case) -> Text { case.code()?.text() else Text(place(case)) }

pub fn Key.text(self) -> Text { "{key_prefix}{name_of(@case)}/{@topic.name}" }

pub fn read_key(text: Str) -> Key? {
  (name, some(topic)) = (try text.strip_prefix(key_prefix)).cut('/') else return none
  case = six_trays.first_where(tray => name_of(tray) == name) else Case.crate(try read_code(name))
  Key { case, topic: try Topic.from_name(topic) }
}

// Damage to a game doesn't cost its stars, or the other way round.
fn read_entry(text: Str) -> Entry? {
  if json.try_decode<Entry>(text) is some(entry) { return entry }
  saved = try parse_leniently(text)
  Entry.played(Play {
    game: json.try_decode<SavedGame>(saved.at("played").at("game").json()),
    stars: json.try_decode<Stars>(saved.at("played").at("stars").json()) else 0,
  })
}

pub fn entries_in(texts: Map<Text, Text>) -> Map<Key, Entry> {
  var found = Map<Key, Entry>()
  for name, text in texts {
    found[read_key(name) else continue] = read_entry(text) else continue
  }

  found
}

fn Entry.stamp(self) -> Size {
  if self is :listed(stamp) | :visited(stamp) | :left_for_welcome(stamp) { stamp } else { 0 }
}

pub fn next_stamp(entries: Map<Key, Entry>) -> Size {
  1 + (entries.map((_, entry) => entry.stamp()).max() else 0)
}

// An entry, and the tray or crate that it's about.
data Line { case: Case, entry: read Entry }

// The entries, laid over what an earlier release saved. Every tab gets the same, in whatever order
// it heard of them.
pub fn assembled(earlier: Saves, entries: Map<Key, Entry>) -> Saves {
  var lines = List<Line>()
  for key, entry in entries { lines.push(Line { case: key.case, entry }) }
  lines.sort_by(line => (line.entry.stamp(), name_of(line.case)))

  games = games_after(earlier.games, lines)
  stars = stars_after(earlier.stars, lines)
  visited = visited_after(earlier.visited + games.keys(), lines)

  // A crate that has lost its listing still has its game or its stars to show that it was opened.
  played = crates_among(visited.filter(case => games.has(case)) + stars.keys())
  Saves {
    location: location_after(earlier.location, lines),
    crates: crates_after(earlier.opened_crates().keys() + played, lines),
    thrown_out: thrown_out_after(earlier.thrown_out, lines),
    visited,
    games,
    stars,
  }
}

// An entry for one of a tray's keys. A none removes the key.
type Write = (Topic, Entry?)

// What to write, in this order, for a change to one tray or crate.
pub fn writes_for(case: Case, before: Saves, after: Saves, stamp: Size) -> List<(Key, Entry?)> {
  // No other tray or crate is written, so nothing that another tab is doing to one can be lost.
  claim every write in result { write.0.case == case }

  // Dealing a game, or looking at one, can't replace a step that another tab is taking in it.
  claim if before.best(case) == after.best(case)
      and (before.game(case) is none or before.game(case) == after.game(case)) {
    every write in result { write.0.topic != :play }
  }

  writes = listing_writes(case, before, after, stamp)
    + game_writes(case, before, after)
    + visit_writes(case, before.location, after.location, stamp)
  writes.map(((topic, entry)) => (Key { case, topic }, entry))
}

// A game and its stars are under `deal` until the first step, and under `play` from then on.

fn game_writes(case: Case, before: Saves, after: Saves) -> List<Write> {
  (game, stars) = (after.game(case), after.best(case))
  if stars != before.best(case) or (before.game(case) is not none and game != before.game(case)) {
    return [(:play, Entry.played(Play { game, stars })), (:deal, none)]
  }

  if before.game(case) is none and game is some(deal) { [(:deal, Entry.dealt(deal))] } else { [] }
}

// A play replaces an earlier release's game, and a deal replaces nothing.
fn games_after(take games: Map<Case, SavedGame>, lines: [Line]) -> Map<Case, SavedGame> {
  for line in lines {
    if line.entry is :dealt(game) { _ = games.get_or_insert(line.case, game) }
    if line.entry is :played(play) and play.game is some(game) { games[line.case] = game }
  }

  // Damage could have left a game under another tray's key.
  games_by_case(games.values())
}

fn stars_after(take stars: Map<Case, Stars>, lines: [Line]) -> Map<Case, Stars> {
  for line in lines {
    if line.entry is :played(play) and play.stars > (stars.get(line.case) else 0) {
      stars[line.case] = play.stars
    }
  }

  stars
}

// A crate's `listing` says when it was added to the Storeroom's list, or that it was thrown out.

fn listing_writes(case: Case, before: Saves, after: Saves, stamp: Size) -> List<Write> {
  code = case.code() else return []
  was_out = before.thrown_out.has(code)
  if after.thrown_out.has(code) {
    return if was_out { [] } else { [(:listing, Entry.thrown_out)] }
  }

  is_added = after.crates.has(code) and (was_out or not before.crates.has(code))
  if is_added { [(:listing, Entry.listed(stamp))] } else { [] }
}

fn crates_after(crates: [Code], lines: [Line]) -> List<Code> {
  listed = lines.filter_map(line => if line.entry is :listed(_) { line.case.code() } else { none })
  ending_with(crates, listed)
}

fn thrown_out_after(take thrown_out: Set<Code>, lines: [Line]) -> Set<Code> {
  for line in lines {
    code = line.case.code() else continue
    if line.entry is :thrown_out { thrown_out.add(code) }
    if line.entry is :listed(_) { _ = thrown_out.swap_remove(code) }
  }

  thrown_out
}

// A `visit` says when the player last went there, and the latest of all is where the player is.

fn visit_writes(case: Case, before: Location, after: Location, stamp: Size) -> List<Write> {
  if after == before or after.last_case() != case { return [] }
  match after {
    :at(_) => [(:visit, Entry.visited(stamp))]
    :welcome(_) => [(:visit, Entry.left_for_welcome(stamp))]
  }
}

fn Line.location(self) -> Location? {
  match @entry {
    :visited(_) => Location.at(@case)
    :left_for_welcome(_) => Location.welcome(@case)
    else => none
  }
}

fn location_after(location: Location, lines: [Line]) -> Location {
  lines.last_where(line => line.location() is not none)?.location() else location
}

fn visited_after(visited: [Case], lines: [Line]) -> List<Case> {
  ending_with(visited, lines.filter_map(line => line.location()?.last_case()))
}

// Each item once. The latest come last, in their own order, and the others keep theirs.
fn ending_with<T: Key + Copy + Owned>(items: [T], latest: [T]) -> List<T> {
  var ranks = Map.of(items, item => (item, 0))
  for at, item in latest { ranks[item] = at + 1 }
  ranks.keys().sorted_by(item => ranks[item])
}
