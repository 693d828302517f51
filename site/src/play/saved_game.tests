import ../rules/lab { Method }
import ../rules/samples { Pick }
import ./old_save { OldSave, read_old_save }

test "a finished game comes back as it was" {
  var game = Game(:kitchen, 5)
  for test in copy game.inquiry.tray.plan {
    _ = game.inquiry.run(test) catch _ { continue }
  }

  layout = game.inquiry.standing(game.inquiry.findings)[0]
  game.note(copy game.assemblies()[3])
  game.note(layout)
  _ = game.inquiry.submit(layout, [copy game.inquiry.tray.plan[0]])
  expect SavedGame(game, layout).restore() == (game, some(layout))
}

// An assembly with some shards lifted out, and then some pieces turned over.
fn half_mended(game: Game, lifts: [Pick], turns: [Pick]) -> Layout {
  var layout = game.assemblies()[0]
  for pick in lifts { layout = moves.lifted(layout, pick % game.order.size) }
  for pick in turns { layout = moves.turned(layout, pick % game.order.size) }
  layout
}

test "the shards come back as the player left them" (
  case: Case,
  seed: Int,
  lifts: List<Pick>,
  turns: List<Pick>,
) {
  game = Game(case, seed)
  layout = half_mended(game, lifts, turns)
  expect SavedGame(game, layout).restore().1 == layout
}

type Act = test(Pick, Method) | lay_out(Pick) | lift(Pick) | submit(omitted: List<Pick>)

test "a game comes back from its text as it was, after anything that a player does" (
  case: Case,
  seed: Int,
  acts: List<Act>,
) {
  var game = Game(case, seed)
  var layout = dealt_layout(case.courses(), game.order, seed)
  for act in acts {
    if game.inquiry.report is not none { break }
    match act {
      :test(pick, method) => _ = game.inquiry.run(Test {
        shard: pick % game.order.size,
        method,
      }) catch _ {
        continue
      }
      :lay_out(pick) => layout = game.assemblies()[pick % game.assemblies().size]
      :lift(pick) => layout = moves.lifted(layout, pick % game.order.size)
      :submit(omitted) => {
        tests = game.inquiry.findings.map(finding => finding.test)
        cited = tests.filter(test => not omitted.any(pick => tests[pick % tests.size] == test))
        _ = game.inquiry.submit(layout, cited) catch _ { continue }
      }
    }

    game.note(layout)
  }

  text = json.encode(OldSave { games: [SavedGame(game, layout)] })
  expect read_old_save(text)?.upgraded().game(case)?.restore() == (game, some(layout))
}

test "a save of the first release keeps its pieces, and nothing of how its loose shards lay" (
  case: Case,
  seed: Int,
  lifts: List<Pick>,
  turns: List<Pick>,
) {
  game = Game(case, seed)
  layout = half_mended(game, lifts, turns)
  restored = SavedGame { case, seed, places: layout.places }.restore().1 else panic("it's valid")
  for piece in layout.pieces() {
    if piece.size > 1 {
      expect piece.all(shard => restored.places[shard] == layout.places[shard])
    } else {
      places = moves.turned(layout, piece[0]).places
      expect SavedGame { case, seed, places }.restore().1 == restored
    }
  }
}

test "nothing that's saved breaks the rules" (saved: SavedGame) {
  (game, _) = saved.restore()
  expect game.inquiry.hours_left() >= 0
  expect game.found.all(assembly => game.found.count(other => other == assembly) == 1)
}
