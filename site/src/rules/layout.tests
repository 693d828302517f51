import ./samples { bowls, contour, course, crack, jar, stacked, two_bowls }

test "the same shards make a jar or two bowls" {
  expect jar().is_whole() and jar().pieces() == [[0, 1, 2, 3]]
  expect bowls().is_whole() and bowls().pieces() == [[0, 1], [2, 3]]
}

test "an edge's partner is the edge that touches it" {
  expect jar().partner(Edge { shard: 0, side: :dotted }) == Edge { shard: 2, side: :plain }
  expect jar().partner(Edge { shard: 3, side: :inner }) == Edge { shard: 2, side: :inner }
  expect jar().partner(Edge { shard: 3, side: :dotted }) is none
  expect bowls().partner(Edge { shard: 0, side: :dotted }) is none
}

test "shards can't overlap, or touch where they don't fit" {
  expect stacked(two_bowls(), [(0, 0, false), (0, 0, false)]) is none
  expect stacked(two_bowls(), [(0, 0, false), (0, 1, true)]) is none
  expect stacked(two_bowls(), [(0, 0, false)]) is none
}

test "a pot isn't whole in halves, upside down, on a break or with a sharp break for a rim" {
  expect not Layout.loose(two_bowls()).is_whole()
  expect stacked(two_bowls(), [(0, 1, true), (0, 0, true)])?.is_whole() == false
  expect stacked(two_bowls(), [(0, 0, false), (2, 0, false)])?.is_whole() == false
  expect stacked([course(:base(contour), :tongue(crack(1)))], [(0, 0, false)])?.is_whole() == false
}

// Turning a shard puts it in the other column, so a left half then meets a right one.
test "a shard that's upside down is joined by its other end, and in the other column" {
  courses = [course(:base(contour), :tongue(crack(1))), course(:lip(contour), :groove(crack(1)))]
  pot = stacked(courses, [(0, 0, false), (0, 1, true)]) else panic("the groove faces down")
  expect pot.is_whole() and pot.facing(Edge { shard: 2, side: :plain }) == :up
  expect pot.partner(Edge { shard: 0, side: :dotted }) == Edge { shard: 3, side: :dotted }
  expect pot.partner(Edge { shard: 2, side: :dotted }) == Edge { shard: 1, side: :dotted }
}
