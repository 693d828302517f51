test "any assembly can be dealt as the truth" {
  case = each(Case.well, Case.shrine)
  var truths = List<Layout>()
  for seed in 0..40 {
    var game = Game(case, seed)
    _ = game.inquiry.submit(copy game.assemblies()[0], [])
    truths.push(game.inquiry.originals() else panic("the report is in"))
  }

  expect case.tray().assemblies.all(layout => truths.has(layout))
}

test "reconstructions are numbered as they're found, and only once" {
  var game = Game(:cellar, 1)
  assemblies = Case.cellar.tray().assemblies
  for layout in [assemblies[2], Layout.loose(Case.cellar.courses()), assemblies[0], assemblies[2]] {
    game.note(layout)
  }

  expect assemblies.map(layout => game.number_of(layout) else 0) == [2, 0, 1, 0]
}
