test "three results are listed in order, with no reading that they would have had" {
  game = Game(:kiln, 2)
  named = [2, 6, 14].map(shard => Finding {
    test: Test { shard, method: :marks },
    reading: :marks(shard != 6),
  })

  expect refutation(game, named, Edge { shard: 2, side: :plain }, :rim)
    == "Ruled out by the finger marks of Q (dot up), the finger marks of C (dot down) and the finger marks of M (dot up) together."
}
