import ../rules/codes { CrateNumber }
import ../rules/lab { Test }
import ../rules/samples { FewNumber, Pick, small }
import ./saved_game { SavedGame }

test "a worse attempt keeps the best score" {
  var saves = Saves {}
  for stars in [Stars(1), Stars(3), Stars(2)] {
    known = saves.game(:wreck)
    expect saves.keep(SavedGame { case: :wreck, seed: stars }, stars, known)
  }

  expect saves.best(:wreck) == 3 and saves.best(:well) == 0
  expect saves.games == [SavedGame { case: :wreck, seed: 2 }]
}

test "a save that's whole is read as it was written" (saves: Saves) {
  expect read_saves(json.encode(saves)) == saves
}

test "text that isn't a save at all can't be read" {
  expect read_saves(each("", `{"current": 7`, "7", "null", "[]", `"well"`)) is none
}

// None of these is right for any part of a save.
const junk: List<Text> = [`"x"`, "1.5", "1e999", "[[0]]", `{"case":7}`, `{"a":1,"a":2}`]

fn joined(items: [Text]) -> Text { "[{items.join(",")}]" }

// Spoils one of the record's fields, or repeats it, or else spoils the whole record.
fn spoiled(record: Str, field: Pick, damage: Pick) -> Text {
  var fields = json.parse(record).root().entries().map(it => (Text(it.name), it.value.json()))
  (at, value) = (field % (fields.size + 1), junk.get(damage % (junk.size + 1)))
  if at == fields.size { return value else "null" }
  if value is some(bad) { fields[at].1 = bad } else { fields.push(copy fields[at]) }
  "\{{fields.map(((name, text)) => "\"{name}\":{text}").join(",")}\}"
}

// Each record as it's saved, with any damage that's given for it.
fn written<T: Json>(records: [(T, (Pick, Pick)?)]) -> Text {
  joined(records.map(((record, harm)) => {
    text = json.encode(record)
    if harm is some((field, damage)) { spoiled(text, field, damage) } else { text }
  }))
}

test "whatever is damaged in some games and scores, all the others are read" (
  current: Case,
  games: List<(SavedGame, (Pick, Pick)?)>,
  scores: List<(Score, (Pick, Pick)?)>,
) {
  text =
    "\{\"current\":{json.encode(current)},\"games\":{written(games)},\"scores\":{written(scores)}\}"
  expect read_saves(text) == Saves {
    current,
    games: games.filter(it => it.1 is none).map(it => it.0),
    scores: scores.filter(it => it.1 is none).map(it => it.0),
  }
}

test "damage to the current tray's name, or to a whole list, costs only that" {
  saves = Saves {
    current: :kiln,
    games: [SavedGame { case: :well, seed: 3 }],
    scores: [Score { case: :well, stars: 3 }],
  }

  (part, left) = each(
    (`"kiln"`, Saves { ..saves, current: :well }),
    (json.encode(saves.games), Saves { ..saves, games: [] }),
    (json.encode(saves.scores), Saves { ..saves, scores: [] }),
  )

  expect read_saves(json.encode(saves).replace(part, each(junk))) == left
}

fn keep_crate(edit saves: Saves, number: CrateNumber, stars: Stars?) {
  case = Case.crate(small(number))
  game = SavedGame { case, seed: 0, cited: stars.map(_ => List<Test>()) }
  known = saves.game(case)
  expect saves.keep(game, stars else 0, known)
}

fn three_crates() -> Saves {
  var saves = Saves { scores: [Score { case: :well, stars: 2 }] }
  keep_crate(edit saves, 7, none)
  keep_crate(edit saves, 9, 0)
  keep_crate(edit saves, 8, none)
  for _ in 0..2 { keep_crate(edit saves, 7, 3) }
  saves
}

fn lines(saves: Saves) -> List<(Text, Stars?)> {
  saves.listed_crates().map(line => (line.code.text(), line.stars))
}

test "crates are listed by when they were first opened, and a wrong report finishes one" {
  saves = three_crates()
  expect lines(saves) == [("S-8", none), ("S-9", some(0)), ("S-7", some(3))]
  expect saves.total_stars() == 3 and saves.last_crate() == small(7)
  expect lines(Saves {}).is_empty() and Saves {}.last_crate() is none
}

test "a crate stays listed, with its stars, if its game or the list itself is damaged" {
  saves = three_crates()
  part = each(json.encode(saves.games[2]), json.encode(saves.crates))
  read = read_saves(json.encode(saves).replace(part, each(junk))) else panic("it's an object")
  expect read != saves and read.total_stars() == 3
  expect lines(read).sorted_by(line => line.0)
    == [("S-7", some(3)), ("S-8", none), ("S-9", some(0))]
}

test "a crate that's thrown out stays out if another part of the save is damaged" {
  var saves = three_crates()
  saves.throw_out(small(7))
  part = each(json.encode(saves.games[2]), json.encode(saves.crates), `"well"`)
  read = read_saves(json.encode(saves).replace(part, each(junk))) else panic("it's an object")
  expect read != saves and read.total_stars() == 3 and read.last_crate() == small(8)
  expect lines(read).sorted_by(line => line.0) == [("S-8", none), ("S-9", some(0))]
}

test "a crate that's brought back heads the list, even if the list's order was lost" {
  var saves = Saves { ..three_crates(), crates: [] }
  saves.throw_out(small(9))
  saves.bring_back(small(9))
  expect lines(saves) == [("S-9", some(0)), ("S-7", some(3)), ("S-8", none)]
}

type Errand = open_by_code(FewNumber) | finish(FewNumber, Stars) | throw_out(FewNumber)

test "the list and the total follow a plain model, whatever is opened, finished or thrown out" (
  errands: List<Errand>,
) {
  var saves = Saves { scores: [Score { case: :well, stars: 2 }] }
  var listed = List<FewNumber>(), visited = List<FewNumber>(), earned = Map<FewNumber, Stars>()
  for errand in errands {
    match errand {
      :open_by_code(number) => {
        saves.bring_back(small(number))
        keep_crate(edit saves, number, earned.get(number))
        if not listed.has(number) { listed.insert(0, number) }
        visited.insert(0, number)
      }
      :finish(number, stars) => {
        if not listed.has(number) or earned.has(number) { continue }
        keep_crate(edit saves, number, stars)
        earned[number] = stars
        visited.insert(0, number)
      }
      :throw_out(number) => {
        saves.throw_out(small(number))
        listed.retain(other => other != number)
      }
    }

    saves = read_saves(json.encode(saves)) else panic("it was just written")
    expect lines(saves) == listed.map(number => ("S-{number}", earned.get(number)))
    expect saves.total_stars() == earned.values().sum(stars => Int(stars))
    expect saves.last_crate()?.number == visited.first_where(number => listed.has(number))
    expect visited.all(number => saves.opened_crates().has(small(number)))
  }
}
