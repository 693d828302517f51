import ./samples { bowls, jar }

test "the top of the jar reads differently from the bowl that it could be" {
  readings = Method.all.map(method => predict(jar(), Test { shard: 3, method }))
  expect readings == [Reading.marks(true), Reading.wall(8), Reading.clay(0)]
  as_bowl = Method.all.map(method => predict(bowls(), Test { shard: 3, method }))
  expect as_bowl == [Reading.marks(false), Reading.wall(9), Reading.clay(none)]
}

test "no test of the base tells the jar from the bowls" {
  expect not Test { shard: 1, method: each(Method.all) }.tells_apart(jar(), bowls())
}
