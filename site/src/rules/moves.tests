import ./samples { Pick, bowls, contour, course, crack, jar, two_bowls }
import ./shards { Side }

fn edge(shard: Shard, side: Side) -> Edge { Edge { shard, side } }

fn joins(layout: Layout) -> Int {
  layout.edges().count(one => layout.partner(one) is not none) / 2
}

test "four loose shards can be joined into the jar, in any order and either way up" {
  var layout = turned(Layout.loose(two_bowls()), 3)
  layout = joined(layout, edge(0, :dotted), edge(2, :plain)) else panic("they fit")
  layout = joined(layout, edge(3, :inner), edge(2, :inner)) else panic("they fit")
  layout = joined(layout, edge(1, :inner), edge(0, :inner)) else panic("they fit")
  expect layout == jar()
}

test "an edge fits only the half that mirrors it" {
  loose = Layout.loose(two_bowls())
  expect fitting(loose, edge(0, :dotted)) == [edge(2, :plain)]
  expect fitting(loose, edge(0, :inner)) == [edge(1, :inner)]
  expect fitting(loose, edge(0, :plain)).is_empty()
  expect joined(loose, edge(0, :dotted), edge(3, :plain)) is none
}

test "parting the jar and turning its top over makes the bowls" {
  expect turned(parted(jar(), edge(1, :dotted)), 2) == bowls()
  expect turned(parted(jar(), edge(2, :plain)), 3) == bowls()
}

test "shards that only meet at a corner fall apart" {
  expect lifted(lifted(jar(), 0), 3).pieces() == [[0], [1], [2], [3]]
}

type Move = join(Pick, Pick) | turn(Pick) | lift(Pick) | part(Pick)

test "each move changes only the joins that it should" (moves: List<Move>) {
  (tongue, groove) = (shards.End.tongue(crack(1)), shards.End.groove(crack(1)))
  var layout = Layout.loose([
    course(:base(contour), tongue),
    course(groove, groove),
    course(groove, tongue),
    course(tongue, :lip(contour)),
  ])

  edges = layout.edges()
  for move in moves {
    before = copy layout
    match move {
      :join(first, second) => {
        moving = edges[first % edges.size]
        fits = fitting(layout, moving)
        if fits.is_empty() { continue }
        fixed = fits[second % fits.size]
        expect joined(cleared(layout, moving, fixed), moving, fixed) is not none
        if joined(layout, moving, fixed) is some(after) {
          expect before.partner(moving) is none and before.partner(fixed) is none
          expect edges.all(e => before.partner(e) is none or after.partner(e) == before.partner(e))
          layout = after
        } else {
          // Only a shard that's already joined to something can be in the way.
          expect layout.piece_of(moving.shard).size + layout.piece_of(fixed.shard).size > 2
        }
      }
      :turn(pick) => {
        layout = turned(layout, pick % 8)
        expect edges.all(e => layout.partner(e) == before.partner(e))
        expect layout.places[pick % 8].is_turned != before.places[pick % 8].is_turned
      }
      :lift(pick) => {
        layout = lifted(layout, pick % 8)
        lost = Side.all.count(side => before.partner(edge(pick % 8, side)) is not none)
        expect layout.piece_of(pick % 8).size == 1 and joins(layout) == joins(before) - lost
      }
      :part(pick) => {
        layout = parted(layout, edges[pick % edges.size])
        expect layout.partner(edges[pick % edges.size]) is none
        expect edges.all(e => layout.partner(e) is none or layout.partner(e) == before.partner(e))
      }
    }
  }
}
