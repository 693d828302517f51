import ../rules/samples { Pick, junk }

test "a save that's whole is read as it was written" (saves: OldSave) {
  expect read_old_save(json.encode(saves)) == saves
}

test "text that isn't a save at all can't be read" {
  expect read_old_save(each("", `{"current": 7`, "7", "null", "[]", `"well"`)) is none
}

fn joined(items: [Text]) -> Text { "[{items.join(",")}]" }

// Spoils one of the record's fields, or repeats it, or else spoils the whole record.
fn spoiled(record: Str, field: Pick, damage: Pick) -> Text {
  var fields = json.parse(record).root().entries().map(it => (Text(it.name), it.value.json()))
  (at, value) = (field % (fields.size + 1), junk.get(damage % (junk.size + 1)))
  if at == fields.size { return value else "null" }
  if value is some(bad) { fields[at].1 = bad } else { fields.push(copy fields[at]) }
  "\{{fields.map(((name, text)) => "\"{name}\":{text}").join(",")}\}"
}

// Each record as it's saved, with any damage that's given for it.
fn written<T: Json>(records: [(T, (Pick, Pick)?)]) -> Text {
  joined(records.map(((record, harm)) => {
    text = json.encode(record)
    if harm is some((field, damage)) { spoiled(text, field, damage) } else { text }
  }))
}

test "whatever is damaged in some games and scores, all the others are read" (
  current: Case,
  games: List<(SavedGame, (Pick, Pick)?)>,
  scores: List<(Score, (Pick, Pick)?)>,
) {
  text =
    "\{\"current\":{json.encode(current)},\"games\":{written(games)},\"scores\":{written(scores)}\}"
  expect read_old_save(text) == OldSave {
    current,
    games: games.filter(it => it.1 is none).map(it => it.0),
    scores: scores.filter(it => it.1 is none).map(it => it.0),
  }
}

test "damage to the current tray's name, or to a whole list, costs only that" {
  saves = OldSave {
    current: :kiln,
    games: [SavedGame { case: :well, seed: 3 }],
    scores: [Score { case: :well, stars: 3 }],
  }

  (part, left) = each(
    (`"kiln"`, OldSave { ..saves, current: :well }),
    (json.encode(saves.games), OldSave { ..saves, games: [] }),
    (json.encode(saves.scores), OldSave { ..saves, scores: [] }),
  )

  expect read_old_save(json.encode(saves).replace(part, each(junk))) == left
}
