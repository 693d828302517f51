// The sizes and places of what's drawn over the shards, before the felt's zoom. The tray draws them
// from these, and the tags keep clear of them.
import ../art/geometry { Point, point }
import ../art/shapes
import ../rules/shards { Edge }
import ./bench { Bench, Felt }

// A shard's letter is in a circle at its center.
pub const letter_radius = 12.0

// Its chalk dot is this far from there, toward its dotted end.
pub const dot_distance = 20.0
pub const dot_radius = 4.0

pub const scissors_radius = 16.0

// Room for the outline of a letter's circle, or of the scissors'.
pub const outline_room = 2.0

// The scissors' center is this far from the pot, so that they don't cover the break.
const scissors_distance = 24.0

// A point just outside the pot's outline, where the edge meets it.
pub fn scissors_spot(felt: Felt, bench: Bench, edge: Edge) -> Point {
  line = shapes.edge_line(bench.layout, felt.shapes, edge)
  corner = bench.spots[edge.shard].plus(line[line.size - 1])
  is_left = bench.layout.places[edge.shard].is_left(edge.shard)
  x = if is_left { corner.x - scissors_distance } else { corner.x + scissors_distance }
  reach = scissors_radius + outline_room
  point(x.clamp(reach, felt.size.x - reach), corner.y)
}
