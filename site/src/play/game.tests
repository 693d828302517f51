import ../helpers { truth_of }
import ../rules/lab { Method }
import ../rules/samples { Pick }

// A saved game has only its seed to say what these are, so they can never change.
test "a seed always deals the same originals and letters" {
  (case, seed, truth, names) = each(
    (Case.well, 999_999_999, 1, "BGDAHCEF"),
    (Case.cellar, 3, 2, "BJGCHDKAEF"),
    (Case.shrine, 999_999_999, 5, "CJEBFKHDGA"),
    (Case.kitchen, 3, 4, "DGLJFKBMHECA"),
    (Case.wreck, 2, 1, "AHNEGJFLMCPBKD"),
    (Case.kiln, 3, 8, "BHLQMNGPJARFDKEC"),
  )

  game = Game(case, seed)
  expect truth_of(game) == truth
  expect game.assemblies()[0].shards().map(shard => game.letter(shard)).join("") == names
}

test "any assembly can be dealt as the truth" {
  case = each(Case.well, Case.shrine)
  var truths = List<Layout>()
  for seed in 0..40 {
    var game = Game(case, seed)
    _ = game.inquiry.submit(copy game.assemblies()[0], [])
    truths.push(game.inquiry.originals() else panic("the report is in"))
  }

  expect case.tray().assemblies.all(layout => truths.has(layout))
}

test "reconstructions are numbered as they're found, and only once" {
  var game = Game(:cellar, 1)
  assemblies = Case.cellar.tray().assemblies
  for layout in [assemblies[2], Layout.loose(Case.cellar.courses()), assemblies[0], assemblies[2]] {
    game.note(layout)
  }

  expect assemblies.map(layout => game.number_of(layout) else 0) == [2, 0, 1, 0]
}

// The bowl with the collar is upside down, so its break isn't a rim. That favors both of the pots
// that it could stand on, though either of their breaks could still be a rim.
test "a join that only its other edge has a result for is strengthened too" {
  var game = Game(:kitchen, 3)
  finding = game.inquiry.run(Test { shard: 6, method: :marks })
  (below, above) = (Edge { shard: 4, side: :dotted }, Edge { shard: 7, side: :dotted })
  rivals = evidence.neighbors_across(game.assemblies(), below)
  expect rivals.all(rival => game.status(below, rival) is not :ruled_out(_))
  expect game.status(below, :edge(above)) == :strengthened(finding)
  expect game.status(above, :edge(below)) == :strengthened(finding)
  expect game.status(below, :rim) == :open and game.status(above, :rim) == :ruled_out([finding])
}

test "a join that's strengthened is no less likely than it was before any test" (
  case: Case,
  seed: Int,
  picks: List<(Pick, Method)>,
) {
  var game = Game(case, seed)
  for (pick, method) in picks {
    _ = game.inquiry.run(Test { shard: pick % game.order.size, method }) catch _ { continue }
  }

  (all, left) = (game.assemblies(), game.inquiry.standing(game.inquiry.findings))
  for edge in all[0].edges() {
    for neighbor in game.candidates(edge) {
      if game.status(edge, neighbor) is not :strengthened(_) { continue }
      before = all.count(layout => evidence.neighbor_in(layout, edge) == neighbor)
      after = left.count(layout => evidence.neighbor_in(layout, edge) == neighbor)
      expect after * all.size >= before * left.size
    }
  }
}
