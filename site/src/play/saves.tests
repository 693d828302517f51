import ../rules/codes { CrateNumber }
import ../rules/lab { Method }
import ../rules/samples { FewNumber, Pick, small }

test "a finished game comes back as it was" {
  var game = Game(:kitchen, 5)
  for test in copy game.inquiry.tray.plan {
    _ = game.inquiry.run(test) catch _ { continue }
  }

  layout = game.inquiry.standing(game.inquiry.findings)[0]
  game.note(copy game.assemblies()[3])
  game.note(layout)
  _ = game.inquiry.submit(layout, [copy game.inquiry.tray.plan[0]])
  expect SavedGame(game, layout).restore() == (game, some(layout))
}

// An assembly with some shards lifted out, and then some pieces turned over.
fn half_mended(game: Game, lifts: [Pick], turns: [Pick]) -> Layout {
  var layout = game.assemblies()[0]
  for pick in lifts { layout = moves.lifted(layout, pick % game.order.size) }
  for pick in turns { layout = moves.turned(layout, pick % game.order.size) }
  layout
}

test "the shards come back as the player left them" (
  case: Case,
  seed: Int,
  lifts: List<Pick>,
  turns: List<Pick>,
) {
  game = Game(case, seed)
  layout = half_mended(game, lifts, turns)
  expect SavedGame(game, layout).restore().1 == layout
}

type Act = test(Pick, Method) | lay_out(Pick) | lift(Pick) | submit(omitted: List<Pick>)

test "a game comes back from its text as it was, after anything that a player does" (
  case: Case,
  seed: Int,
  acts: List<Act>,
) {
  var game = Game(case, seed)
  var layout = dealt_layout(case.courses(), game.order, seed)
  for act in acts {
    if game.inquiry.report is not none { break }
    match act {
      :test(pick, method) => _ = game.inquiry.run(Test {
        shard: pick % game.order.size,
        method,
      }) catch _ {
        continue
      }
      :lay_out(pick) => layout = game.assemblies()[pick % game.assemblies().size]
      :lift(pick) => layout = moves.lifted(layout, pick % game.order.size)
      :submit(omitted) => {
        tests = game.inquiry.findings.map(finding => finding.test)
        cited = tests.filter(test => not omitted.any(pick => tests[pick % tests.size] == test))
        _ = game.inquiry.submit(layout, cited) catch _ { continue }
      }
    }

    game.note(layout)
  }

  text = json.encode(Saves { games: [SavedGame(game, layout)] })
  expect read_saves(text)?.game(case)?.restore() == (game, some(layout))
}

test "a save of the first release keeps its pieces, and nothing of how its loose shards lay" (
  case: Case,
  seed: Int,
  lifts: List<Pick>,
  turns: List<Pick>,
) {
  game = Game(case, seed)
  layout = half_mended(game, lifts, turns)
  restored = SavedGame { case, seed, places: layout.places }.restore().1 else panic("it's valid")
  for piece in layout.pieces() {
    if piece.size > 1 {
      expect piece.all(shard => restored.places[shard] == layout.places[shard])
    } else {
      places = moves.turned(layout, piece[0]).places
      expect SavedGame { case, seed, places }.restore().1 == restored
    }
  }
}

test "nothing that's saved breaks the rules" (saved: SavedGame) {
  (game, _) = saved.restore()
  expect game.inquiry.hours_left() >= 0
  expect game.found.all(assembly => game.found.count(other => other == assembly) == 1)
}

test "a worse attempt keeps the best score" {
  var saves = Saves {}
  for stars in [Stars(1), Stars(3), Stars(2)] {
    known = saves.game(:wreck)
    expect saves.keep(SavedGame { case: :wreck, seed: stars }, stars, known)
  }

  expect saves.best(:wreck) == 3 and saves.best(:well) == 0
  expect saves.games == [SavedGame { case: :wreck, seed: 2 }]
}

test "a save that's whole is read as it was written" (saves: Saves) {
  expect read_saves(json.encode(saves)) == saves
}

test "text that isn't a save at all can't be read" {
  expect read_saves(each("", `{"current": 7`, "7", "null", "[]", `"well"`)) is none
}

// None of these is right for any part of a save.
const junk: List<Text> = [`"x"`, "1.5", "1e999", "[[0]]", `{"case":7}`, `{"a":1,"a":2}`]

fn joined(items: [Text]) -> Text { "[{items.join(",")}]" }

// Spoils one of the record's fields, or repeats it, or else spoils the whole record.
fn spoiled(record: Str, field: Pick, damage: Pick) -> Text {
  var fields = json.parse(record).root().entries().map(it => (Text(it.name), it.value.json()))
  (at, value) = (field % (fields.size + 1), junk.get(damage % (junk.size + 1)))
  if at == fields.size { return value else "null" }
  if value is some(bad) { fields[at].1 = bad } else { fields.push(copy fields[at]) }
  "\{{fields.map(((name, text)) => "\"{name}\":{text}").join(",")}\}"
}

// Each record as it's saved, with any damage that's given for it.
fn written<T: Json>(records: [(T, (Pick, Pick)?)]) -> Text {
  joined(records.map(((record, harm)) => {
    text = json.encode(record)
    if harm is some((field, damage)) { spoiled(text, field, damage) } else { text }
  }))
}

test "whatever is damaged in some games and scores, all the others are read" (
  current: Case,
  games: List<(SavedGame, (Pick, Pick)?)>,
  scores: List<(Score, (Pick, Pick)?)>,
) {
  text =
    "\{\"current\":{json.encode(current)},\"games\":{written(games)},\"scores\":{written(scores)}\}"
  expect read_saves(text) == Saves {
    current,
    games: games.filter(it => it.1 is none).map(it => it.0),
    scores: scores.filter(it => it.1 is none).map(it => it.0),
  }
}

test "damage to the current tray's name, or to a whole list, costs only that" {
  saves = Saves {
    current: :kiln,
    games: [SavedGame { case: :well, seed: 3 }],
    scores: [Score { case: :well, stars: 3 }],
  }

  (part, left) = each(
    (`"kiln"`, Saves { ..saves, current: :well }),
    (json.encode(saves.games), Saves { ..saves, games: [] }),
    (json.encode(saves.scores), Saves { ..saves, scores: [] }),
  )

  expect read_saves(json.encode(saves).replace(part, each(junk))) == left
}

fn keep_crate(edit saves: Saves, number: CrateNumber, stars: Stars?) {
  case = Case.crate(small(number))
  game = SavedGame { case, seed: 0, cited: stars.map(_ => List<Test>()) }
  known = saves.game(case)
  expect saves.keep(game, stars else 0, known)
}

fn three_crates() -> Saves {
  var saves = Saves { scores: [Score { case: :well, stars: 2 }] }
  keep_crate(edit saves, 7, none)
  keep_crate(edit saves, 9, 0)
  keep_crate(edit saves, 8, none)
  for _ in 0..2 { keep_crate(edit saves, 7, 3) }
  saves
}

fn lines(saves: Saves) -> List<(Text, Stars?)> {
  saves.listed_crates().map(line => (line.code.text(), line.stars))
}

test "crates are listed by when they were first opened, and a wrong report finishes one" {
  saves = three_crates()
  expect lines(saves) == [("S-8", none), ("S-9", some(0)), ("S-7", some(3))]
  expect saves.total_stars() == 3 and saves.last_crate() == small(7)
  expect lines(Saves {}).is_empty() and Saves {}.last_crate() is none
}

test "a crate stays listed, with its stars, if its game or the list itself is damaged" {
  saves = three_crates()
  part = each(json.encode(saves.games[2]), json.encode(saves.crates))
  read = read_saves(json.encode(saves).replace(part, each(junk))) else panic("it's an object")
  expect read != saves and read.total_stars() == 3
  expect lines(read).sorted_by(line => line.0)
    == [("S-7", some(3)), ("S-8", none), ("S-9", some(0))]
}

test "a crate that's thrown out stays out if another part of the save is damaged" {
  var saves = three_crates()
  saves.throw_out(small(7))
  part = each(json.encode(saves.games[2]), json.encode(saves.crates), `"well"`)
  read = read_saves(json.encode(saves).replace(part, each(junk))) else panic("it's an object")
  expect read != saves and read.total_stars() == 3 and read.last_crate() == small(8)
  expect lines(read).sorted_by(line => line.0) == [("S-8", none), ("S-9", some(0))]
}

test "a crate that's brought back heads the list, even if the list's order was lost" {
  var saves = Saves { ..three_crates(), crates: [] }
  saves.throw_out(small(9))
  saves.bring_back(small(9))
  expect lines(saves) == [("S-9", some(0)), ("S-7", some(3)), ("S-8", none)]
}

type Errand = open_by_code(FewNumber) | finish(FewNumber, Stars) | throw_out(FewNumber)

test "the list and the total follow a plain model, whatever is opened, finished or thrown out" (
  errands: List<Errand>,
) {
  var saves = Saves { scores: [Score { case: :well, stars: 2 }] }
  var listed = List<FewNumber>(), visited = List<FewNumber>(), earned = Map<FewNumber, Stars>()
  for errand in errands {
    match errand {
      :open_by_code(number) => {
        saves.bring_back(small(number))
        keep_crate(edit saves, number, earned.get(number))
        if not listed.has(number) { listed.insert(0, number) }
        visited.insert(0, number)
      }
      :finish(number, stars) => {
        if not listed.has(number) or earned.has(number) { continue }
        keep_crate(edit saves, number, stars)
        earned[number] = stars
        visited.insert(0, number)
      }
      :throw_out(number) => {
        saves.throw_out(small(number))
        listed.retain(other => other != number)
      }
    }

    saves = read_saves(json.encode(saves)) else panic("it was just written")
    expect lines(saves) == listed.map(number => ("S-{number}", earned.get(number)))
    expect saves.total_stars() == earned.values().sum(stars => Int(stars))
    expect saves.last_crate()?.number == visited.first_where(number => listed.has(number))
    expect visited.all(number => saves.opened_crates().has(small(number)))
  }
}
