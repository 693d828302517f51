import ../helpers { truth_of }

// A saved game has only its seed to say what these are, so they can never change.
test "a seed always deals the same originals and letters" {
  (case, seed, truth, names) = each(
    (Case.well, 999_999_999, 1, "BGDAHCEF"),
    (Case.cellar, 3, 2, "BJGCHDKAEF"),
    (Case.shrine, 999_999_999, 5, "CJEBFKHDGA"),
    (Case.kitchen, 3, 4, "DGLJFKBMHECA"),
    (Case.wreck, 2, 1, "AHNEGJFLMCPBKD"),
    (Case.kiln, 3, 8, "BHLQMNGPJARFDKEC"),
  )

  game = Game(case, seed)
  expect truth_of(game) == truth
  expect game.assemblies()[0].shards().map(shard => game.letter(shard)).join("") == names
}

test "any assembly can be dealt as the truth" {
  case = each(Case.well, Case.shrine)
  var truths = List<Layout>()
  for seed in 0..40 {
    var game = Game(case, seed)
    _ = game.inquiry.submit(copy game.assemblies()[0], [])
    truths.push(game.inquiry.originals() else panic("the report is in"))
  }

  expect case.tray().assemblies.all(layout => truths.has(layout))
}

test "reconstructions are numbered as they're found, and only once" {
  var game = Game(:cellar, 1)
  assemblies = Case.cellar.tray().assemblies
  for layout in [assemblies[2], Layout.loose(Case.cellar.courses()), assemblies[0], assemblies[2]] {
    game.note(layout)
  }

  expect assemblies.map(layout => game.number_of(layout) else 0) == [2, 0, 1, 0]
}
