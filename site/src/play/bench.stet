// Where each shard lies on the felt. Every move keeps the pieces on it, and out of each other's
// way.
import ../art/geometry { Bounds, Point, point }
import ../art/shapes { Shape, bounds_of, lined_up, offset, shapes_of }
import ../rules/layout { Layout }
import ../rules/moves
import ../rules/pieces { is_tidy, loses_only_what_it_must }
import ../rules/shards { Course, Edge, Shard }
import ../rules/draws { Draw }

// A phone gets the tall felt. That's drawn small, so the letters, dots, scissors and tags on it are
// zoomed to stay legible. tray.css has the same zoom for the first three.
pub table FeltSize | width: F64 | height: F64 | zoom: F64 {
  wide             | 960.0      | 520.0       | 1.0
  tall             | 600.0      | 800.0       | 1.3
}

// What stays the same from one move to the next.
pub data Felt { size: Point, zoom: F64, shapes: List<Shape> }

pub fn Felt.new(size: FeltSize, courses: [Course]) -> Felt {
  Felt { size: point(size.width, size.height), zoom: size.zoom, shapes: shapes_of(courses) }
}

// `spots` has the center of each shard.
pub data Bench { layout: Layout, spots: List<Point> }

// Shards and tags keep this far from the felt's sides.
const margin = 18.0

// A piece that's moved out of the way tries to leave this much felt around each of its shards.
const clearance = 5.0

// Pots that are laid out have room between them for the widest tag. A second row needs less.
const gap_between_pots = 125.0
const gap_between_rows = 40.0

// A dealt shard lies near the middle of its cell in a grid, but unevenly enough to look tipped out.
// These are shares of the cell's width or height.
const least_share_of_cell = 0.42
const spread_in_cell = 0.16

// A seed's deal can never change, so nor can this.
const chance_of_upside_down = 0.3

// The shards as they're dealt: loose, each a random way up, and at least one upside down.
pub fn dealt_layout(courses: [Course], order: [Shard], seed: Int) -> Layout {
  var rng = Draw.ways_up.generator(seed)
  var layout = Layout.loose(courses)
  for shard in order {
    if rng.chance(chance_of_upside_down) { layout = moves.turned(layout, shard) }
  }

  if layout.places.any(place => place.is_turned) { return layout }
  moves.turned(layout, order[rng.below(order.size)])
}

// Lays the shards out as they're dealt, in reading order.
pub fn Felt.scatter(self, courses: [Course], order: [Shard], seed: Int) -> Bench {
  var rng = Draw.spots.generator(seed)
  rows = (F64(order.size) * @size.y / @size.x).sqrt().round().to_int_clamped(1, order.size)
  columns = order.size.ceil_div(rows)
  cell = point((@size.x - 2.0 * margin) / F64(columns), (@size.y - 2.0 * margin) / F64(rows))
  var spots = List.filled(order.size, Point {})
  for at, shard in order {
    x = F64(at % columns) + least_share_of_cell + spread_in_cell * rng.float()
    y = F64(at / columns) + least_share_of_cell + spread_in_cell * rng.float()
    spots[shard] = point(margin + x * cell.x, margin + y * cell.y)
  }

  @settled(Bench { layout: dealt_layout(courses, order, seed), spots }, order[0])
}

// Stands the pieces in a row across the middle, with room for a tag between them. If the felt is
// too narrow for that, the second stands in front of the others.
pub fn Felt.arrange(self, layout: Layout) -> Bench {
  var row = lined_up(layout, @shapes, gap_between_pots)
  is_crowded = bounds_of(layout, @shapes, row, layout.shards()).width() > @size.x - 2.0 * margin
  if is_crowded and layout.pieces().get(1) is some(second) {
    drop = bounds_of(layout, @shapes, row, second).height() + gap_between_rows
    for shard in second { row[shard].y += drop }
  }

  shift = @size.times(0.5).minus(bounds_of(layout, @shapes, row, layout.shards()).center())
  @settled(Bench { layout, spots: row.map(spot => spot.plus(shift)) }, 0)
}

// Finds places for a layout that has none yet, as on a felt of a new shape.
pub fn Felt.restore(self, layout: Layout, order: [Shard], seed: Int) -> Bench {
  if layout.is_whole() { return @arrange(layout) }
  var spots = @scatter(layout.courses, order, seed).spots
  for piece in layout.pieces() { @align(layout, edit spots, piece[0]) }
  @settled(Bench { layout, spots }, order[0])
}

// Puts the rest of the anchor's piece where it belongs around the anchor.
fn Felt.align(self, layout: Layout, edit spots: [Point], anchor: Shard) {
  origin = spots[anchor].minus(offset(layout, @shapes, anchor))
  for shard in layout.piece_of(anchor) {
    spots[shard] = origin.plus(offset(layout, @shapes, shard))
  }
}

// Puts a piece down after a drag. If something is there, it slides to the nearest clear place.
pub fn Felt.slide(self, take bench: Bench, shard: Shard, by: Point) -> Bench {
  piece = bench.layout.piece_of(shard)
  bench.shift(piece, by)
  bench.shift(piece, @way_out(bench, piece))
  bench
}

pub fn Felt.turn(self, bench: Bench, shard: Shard) -> Bench {
  piece = bench.layout.piece_of(shard)
  pivot = @bounds(bench, piece).center()
  var spots = bench.spots
  for member in piece { spots[member] = pivot.times(2.0).minus(spots[member]) }
  @settled(Bench { layout: moves.turned(bench.layout, shard), spots }, shard)
}

pub fn Felt.lift(self, bench: Bench, shard: Shard) -> Bench {
  anchor = bench.layout.piece_of(shard).first_where(other => other != shard) else shard
  @settled(Bench { ..bench, layout: moves.lifted(bench.layout, shard) }, anchor)
}

pub fn Felt.part(self, bench: Bench, edge: Edge) -> Bench {
  @settled(Bench { ..bench, layout: moves.parted(bench.layout, edge) }, edge.shard)
}

// The bench just as the join closes, before anything has been moved out of its way.
pub fn Felt.closed(self, bench: Bench, moving: Edge, fixed: Edge) -> Bench? {
  claim if is_tidy(bench.layout) {
    (result is not none) == moves.can_join(bench.layout, moving, fixed)
  }

  layout = try moves.joined(bench.layout, moving, fixed)
  var spots = bench.spots
  @align(layout, edit spots, fixed.shard)
  Bench { layout, spots }
}

// Brings one edge to another that it fits, and undoes any joins that are in the way.
pub fn Felt.rejoin(self, bench: Bench, moving: Edge, fixed: Edge) -> Bench {
  require moves.fit(bench.layout, moving, fixed)
  claim result.layout.has_join(moving, fixed) and result.layout.courses == bench.layout.courses

  // The player loses no join that could have stayed.
  claim if is_tidy(bench.layout) { loses_only_what_it_must(bench.layout, result.layout) }

  layout = moves.rejoined(bench.layout, moving, fixed)
  var spots = bench.spots
  @align(layout, edit spots, fixed.shard)
  @settled(Bench { layout, spots }, fixed.shard)
}

// Pulls everything onto the felt, and moves the other pieces out of the way of the anchor's.
pub fn Felt.settled(self, take bench: Bench, anchor: Shard) -> Bench {
  claim result.layout == old bench.layout

  pieces = bench.layout.pieces()
  for piece in pieces {
    bench.shift(piece, @kept_inside(@bounds(bench, piece), Point {}))
  }

  for piece in pieces.sorted_by(piece => piece.size) {
    if not piece.has(anchor) { bench.shift(piece, @way_out(bench, piece)) }
  }

  bench
}

pub fn Felt.bounds(self, bench: Bench, members: [Shard]) -> Bounds {
  bounds_of(bench.layout, @shapes, bench.spots, members)
}

// No shard reaches past the felt's right side or its bottom, which are all that differ between
// felts.
pub fn Felt.holds(self, bench: Bench) -> Bool {
  corner = @bounds(bench, bench.layout.shards()).high
  corner.x <= @size.x and corner.y <= @size.y
}

fn Bench.shift(edit self, members: [Shard], by: Point) {
  for shard in members { @spots[shard] = @spots[shard].plus(by) }
}

// The nearest thing to this shift that keeps the box on the felt.
pub fn Felt.kept_inside(self, bounds: Bounds, shift: Point) -> Point {
  x = max(min(shift.x, @size.x - margin - bounds.high.x), margin - bounds.low.x)
  y = max(min(shift.y, @size.y - margin - bounds.high.y), margin - bounds.low.y)
  point(x, y)
}

// The shift that best trades a short move against lying on other shards. Each square unit of
// overlap costs as much as a unit of distance, so even a small one is worth a long move.
fn Felt.way_out(self, bench: Bench, piece: [Shard]) -> Point {
  bounds = @bounds(bench, piece)
  own = piece.map(shard => @bounds(bench, [shard]).grown(clearance))
  strangers = bench.layout.shards().filter(shard => not piece.has(shard))
  others = strangers.map(shard => @bounds(bench, [shard]))

  @cheapest_shift(bounds, rings: piece_rings, (shift, _) => {
    shift.length() + own.sum(box => others.sum(other => box.moved(shift).overlap(other)))
  })
}

// A search tries places about this far apart, on rings that are as far apart.
const search_step = 18.0

// These reach about as far as the tall felt is high.
const piece_rings = 45

// Searches outward, ring by ring, for the shift that costs least and keeps the box on the felt. It
// stops once a ring is too far out to win, taking a shift to cost at least its length less
// `head_start`. `cost_of` is also told the cost to beat, so that it can give up early.
pub fn Felt.cheapest_shift(
  self,
  box: Bounds,
  rings: Size,
  first_ring: Size = 0,
  head_start: F64 = 0.0,
  cost_of: fn(Point, F64) -> F64,
) -> Point {
  var best = Point {}, least_cost = F64.infinity()
  for ring in first_ring..rings {
    if F64(ring) * search_step - head_start > least_cost { break }
    for wanted in points_round(ring) {
      shift = @kept_inside(box, wanted)
      cost = cost_of(shift, least_cost)
      if cost < least_cost { (best, least_cost) = (shift, cost) }
    }
  }

  best
}

// Points about a step apart, on a circle whose radius is `ring` steps.
fn points_round(ring: Size) -> List<Point> {
  count = max(8 * ring, 1)
  List.filled_by(count, at => {
    angle = (360.0 * F64(at) / F64(count)).to_radians()
    point(angle.cos(), angle.sin()).times(F64(ring) * search_step)
  })
}
