import ./lab { Test }
import ./samples { bowls, jar }

const brim = Edge { shard: 0, side: :dotted }
const onto_top = Neighbor.edge(Edge { shard: 2, side: :plain })

fn marks(is_dot_up: Bool) -> Finding {
  Finding { test: Test { shard: 3, method: :marks }, reading: :marks(is_dot_up) }
}

test "with no results, every neighbor is open" {
  expect neighbors_across([jar(), bowls()], brim) == [onto_top, Neighbor.rim]
  expect status([], [jar(), bowls()], brim, each(onto_top, Neighbor.rim)) == :open
}

test "marks that suit the bowls rule out the join, and strengthen the rim" {
  expect status([marks(false)], [jar(), bowls()], brim, onto_top) == :ruled_out(marks(false))
  expect status([marks(false)], [jar(), bowls()], brim, :rim) == :strengthened(marks(false))
}

test "marks that suit the jar do the opposite" {
  expect status([marks(true)], [jar(), bowls()], brim, onto_top) == :strengthened(marks(true))
  expect status([marks(true)], [jar(), bowls()], brim, :rim) == :ruled_out(marks(true))
}

test "a result says nothing of a join that has no rival, or that's in no assembly" {
  expect status([marks(true)], [jar(), bowls()], Edge { shard: 0, side: :plain }, :foot) == :open
  expect status([marks(true)], [jar(), bowls()], brim, :foot) == :open
}

test "the result that's named is the one that contradicts the join" {
  idle = Finding { test: Test { shard: 0, method: :wall }, reading: :wall(9) }
  expect status([idle, marks(false)], [jar(), bowls()], brim, onto_top) == :ruled_out(marks(false))
  expect objection([idle, marks(false)], jar()) == marks(false)
}
