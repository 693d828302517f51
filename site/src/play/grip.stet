// A piece that's being dragged, and the join that it would make if it were let go.
import ../art/geometry { Point }
import ../rules/moves
import ../rules/shards { Edge, Shard }
import ./bench { Bench, Felt }

// A join that the held piece could make. `shift` is the drag that would bring it there.
pub data Landing { fixed: Edge, shift: Point, must_turn: Bool, after: Bench }

pub data Grip { shard: Shard, piece: List<Shard>, landings: List<Landing> }

const snap_distance = 48.0

// A join that needs the piece to be turned over counts as this much farther away.
const turning_handicap = 12.0

pub fn Grip.new(felt: Felt, bench: Bench, shard: Shard) -> Grip {
  piece = bench.layout.piece_of(shard)
  center = felt.bounds(bench, piece).center()

  var landings = List<Landing>()
  for moving in bench.layout.edges().filter(edge => piece.has(edge.shard)) {
    for fixed in moves.fitting(bench.layout, moving) {
      after = felt.closed(bench, moving, fixed) else continue
      shift = felt.bounds(after, piece).center().minus(center)
      must_turn = after.layout.places[shard].is_turned != bench.layout.places[shard].is_turned
      landings.push(Landing { fixed, shift, must_turn, after })
    }
  }

  Grip { shard, piece, landings }
}

// The position in `landings` of the join that this drag would make.
pub fn Grip.aim(self, shift: Point) -> Size? {
  var best: Size? = none, least = snap_distance
  for at, landing in @landings {
    distance =
      landing.shift.minus(shift).length() + (if landing.must_turn { turning_handicap } else { 0.0 })
    if distance < least { (best, least) = (at, distance) }
  }

  best
}

pub fn Grip.drop(self, felt: Felt, bench: Bench, shift: Point) -> Bench {
  at = @aim(shift) else return felt.slide(bench, @shard, shift)
  felt.settled(@landings[at].after, @shard)
}
