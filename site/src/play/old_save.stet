// The one text in which earlier releases kept everything. It's still read, and never written.
import json { Json }
import ../rules/catalog { Case }
import ../rules/codes { Code }
import ../rules/inquiry { Stars }
import ./saved_game { SavedGame, games_by_case }
import ./saves { Saves }

pub data Score { case: Case, stars: Stars }

pub data OldSave {
  current: Case = :well,
  // Those releases moved a game to the end whenever they opened it or took a step in it.
  games: List<SavedGame> = [],
  scores: List<Score> = [],
  crates: List<Code> = [],
  thrown_out: Set<Code> = Set(),
  is_in_empty_storeroom: Bool = false,
}

Score is Json
OldSave is Json

// The same save, as today's page works on it.
pub fn OldSave.upgraded(self) -> Saves {
  games = games_by_case(@games)
  var stars = Map<Case, Stars>()
  for score in @scores { _ = stars.get_or_insert(score.case, score.stars) }
  Saves {
    location: if @is_in_empty_storeroom { :welcome(@current) } else { :at(@current) },
    visited: games.keys(),
    games,
    stars,
    crates: @crates,
    thrown_out: @thrown_out,
  }
}

pub fn read_old_save(text: Str) -> OldSave? {
  json.try_decode<OldSave>(text) else try salvaged(text)
}

// Each part is read by itself, so one that's damaged costs only itself. This is none unless the
// text is a JSON object.
fn salvaged(text: Str) -> OldSave? {
  saved = try parse_leniently(text)
  if saved.root().as_object() is none { return none }
  OldSave {
    current: json.try_decode<Case>(saved.at("current").json()) else OldSave {}.current,
    games: readable_items<SavedGame>(saved.at("games")),
    scores: readable_items<Score>(saved.at("scores")),
    crates: readable_items<Code>(saved.at("crates")),
    thrown_out: Set.of(readable_items<Code>(saved.at("thrown_out"))),
    is_in_empty_storeroom: saved.at("is_in_empty_storeroom").as_bool() == true,
  }
}

// A field that's repeated, or nested too deeply, mustn't stop the others from being read.
pub fn parse_leniently(text: Str) -> json.Doc? {
  options = json.Options { allow_duplicates: true, keep_deeper_raw: true }
  json.parse_with(text, options) catch _ { none }
}

fn readable_items<T: Json + Owned>(list: json.Node) -> List<T> {
  (list.as_list() else json.no_items).filter_map(item => json.try_decode<T>(item.json()))
}
