test "a finished game comes back as it was" {
  var game = Game(:kitchen, 5)
  for test in copy game.inquiry.tray.plan {
    _ = game.inquiry.run(test) catch _ { continue }
  }

  layout = game.inquiry.standing(game.inquiry.findings)[0]
  game.note(copy game.assemblies()[3])
  game.note(layout)
  _ = game.inquiry.submit(layout, [copy game.inquiry.tray.plan[0]])
  expect SavedGame(game, layout).restore() == (game, some(layout))
}

test "nothing that's saved breaks the rules" (saved: SavedGame) {
  (game, _) = saved.restore()
  expect game.inquiry.hours_left() >= 0
  expect game.found.all(assembly => game.found.count(other => other == assembly) == 1)
}

test "a worse attempt keeps the best score" {
  var saves = Saves {}
  for stars in [Stars(1), Stars(3), Stars(2)] {
    saves.keep(SavedGame { case: :wreck, seed: stars }, stars)
  }

  expect saves.best(:wreck) == 3 and saves.best(:well) == 0
  expect saves.games == [SavedGame { case: :wreck, seed: 2 }]
}
