// Where the scissors and the results' tags go on the felt, so that none hides another.
import ../art/geometry { Bounds, Point, point }
import ../art/shapes
import ../rules/shards { Edge, Shard }
import ./bench { Bench, Felt, points_round, search_step }

// One shard's readings, with a string from its letter. The box is measured from that letter.
pub data Tag { shard: Shard, readings: List<Text>, box: Bounds }

// A tag has its shard's letter in a column, and then a line for each reading. These are its sizes
// before it's zoomed.
pub const letter_width = 20.0
pub const line_height = 17.0
const character_width = 6.5

// A phone's felt is drawn small, so what's on its shards is drawn larger, as in tray.css.
pub fn zoom(felt: Felt) -> F64 {
  if felt.size.x < felt.size.y { 1.3 } else { 1.0 }
}

// A point just outside the pot's outline, where the edge meets it.
pub fn scissors_spot(felt: Felt, bench: Bench, edge: Edge) -> Point {
  line = shapes.edge_line(bench.layout, felt.shapes, edge)
  corner = bench.spots[edge.shard].plus(line[line.size - 1])
  outward = if bench.layout.places[edge.shard].is_left(edge.shard) { -24.0 } else { 24.0 }
  point((corner.x + outward).clamp(18.0, felt.size.x - 18.0), corner.y)
}

// A tag for each shard that has readings. Those that come first get the best places.
pub fn tags_for(felt: Felt, bench: Bench, readings: Map<Shard, List<Text>>) -> List<Tag> {
  var taken = marks(felt, bench), tags = List<Tag>()
  for shard, lines in readings {
    longest = lines.map(line => line.size).max() else 0
    size = point(
      letter_width + character_width * F64(longest) + 14.0,
      line_height * F64(lines.size) + 2.0,
    )

    tag = Tag { shard, readings: lines, box: best_box(felt, bench, shard, size, taken) }
    spot = bench.spots[shard]
    taken.push(tag.box.moved(spot).grown(3.0))
    taken += along_string(felt, tag.box).map(at => square(at.plus(spot), 4.0))
    tags.push(tag)
  }

  tags
}

fn square(center: Point, reach: F64) -> Bounds { Bounds.around([center]).grown(reach) }

// Every letter, dot and pair of scissors. There's room for a dot to tilt, and for the scissors of
// every piece, so the tags stay where they are whichever shard is selected.
fn marks(felt: Felt, bench: Bench) -> List<Bounds> {
  (layout, scale) = (bench.layout, zoom(felt))
  faces = layout.shards().flat_map(shard => {
    dot = point(0.0, -20.0 * scale).turned(layout.places[shard].is_turned)
    [square(bench.spots[shard], 14.0 * scale), square(bench.spots[shard].plus(dot), 13.0 * scale)]
  })

  breaks = layout.pieces().flat_map(piece => layout.breaks_across(piece[0]))
  faces + breaks.map(edge => square(scissors_spot(felt, bench, edge), 18.0 * scale))
}

// The box that best trades a short, clear string against lying on its shard, or touching another.
// Covering anything that's taken costs more than any string could.
fn best_box(felt: Felt, bench: Bench, shard: Shard, size: Point, taken: [Bounds]) -> Bounds {
  spot = bench.spots[shard]
  half = size.times(zoom(felt) / 2.0)
  centered = Bounds { low: spot.minus(half), high: spot.plus(half) }
  own = felt.bounds(bench, [shard])
  strangers = bench.layout.shards().filter(other => other != shard)
  others = strangers.map(other => felt.bounds(bench, [other]))

  var best = centered, least_cost = F64.infinity()
  for ring in 1..60 {
    if F64(ring) * search_step - half.length() > least_cost { break }
    for wanted in points_round(ring) {
      box = centered.moved(felt.kept_inside(centered, wanted))
      var cost = box.nearest_to(spot).minus(spot).length()
      cost += 0.05 * box.overlap(own) + 0.2 * others.sum(other => box.grown(6.0).overlap(other))
      if cost >= least_cost { continue }
      if taken.any(other => box.overlap(other) > 0.0) { cost += 1_000_000.0 }
      for step in along_string(felt, box.moved(spot.turned(true))) {
        bit = square(step.plus(spot), 1.0)
        if taken.any(other => bit.overlap(other) > 0.0) { cost += 60.0 }
        if bit.overlap(own) == 0.0 and others.any(other => bit.overlap(other) > 0.0) {
          cost += 20.0
        }
      }

      if cost < least_cost { (best, least_cost) = (box, cost) }
    }
  }

  best.moved(spot.turned(true))
}

// The ends of the string, at the rim of the shard's letter and at the tag.
pub fn string_to(felt: Felt, box: Bounds) -> (Point, Point) {
  end = box.nearest_to(Point {})
  (end.times(12.0 * zoom(felt) / max(end.length(), 1.0)), end)
}

// Points along the string, from where it has cleared its own letter.
fn along_string(felt: Felt, box: Bounds) -> List<Point> {
  (_, end) = string_to(felt, box)
  first = 21.0 * zoom(felt)
  count = ((end.length() - first) / 8.0).ceil().to_int_clamped(0, 200)
  List.filled_by(count, at => end.times((first + 8.0 * F64(at)) / end.length()))
}
