// Where the results' tags go on the felt, so that they hide nothing.
import ../art/geometry { Bounds, Point, point }
import ../rules/shards { Shard }
import ./bench { Bench, Felt }
import ./marks {
  dot_distance, dot_radius, letter_radius, outline_room, scissors_radius, scissors_spot,
}

// One shard's readings, with a string from its letter. The box is measured from that letter.
pub data Tag { shard: Shard, readings: List<Text>, box: Bounds }

// A tag has its shard's letter in a column, and then a line for each reading. These are its sizes
// before it's zoomed.
pub const letter_width = 20.0
pub const line_height = 17.0
const character_width = 6.5
const padding = Point { x: 14.0, y: 2.0 }

// Tags keep this far from each other, and try to keep this far from other shards.
const gap_from_tags = 3.0
const gap_from_shards = 6.0

// A loose shard is drawn at a tilt, which swings its dot to one side.
const tilt_room = 9.0

// A string is judged at points this far apart. They begin past the corners of the square that's
// kept clear around its own letter, or it would be charged for crossing that.
const string_step = 8.0
const string_start = 21.0

// A tag for each shard that has readings. Those that come first get the best places.
pub fn tags_for(felt: Felt, bench: Bench, readings: Map<Shard, List<Text>>) -> List<Tag> {
  var taken = marked_areas(felt, bench), tags = List<Tag>()
  for shard, lines in readings {
    longest = lines.map(line => line.size).max() else 0
    writing = point(letter_width + character_width * F64(longest), line_height * F64(lines.size))
    box = best_box(felt, bench, shard, writing.plus(padding), taken)
    spot = bench.spots[shard]
    taken.push(box.moved(spot).grown(gap_from_tags))
    taken += along_string(felt, box).map(at => square(at.plus(spot), string_step / 2.0))
    tags.push(Tag { shard, readings: lines, box })
  }

  tags
}

fn square(center: Point, reach: F64) -> Bounds { Bounds.around([center]).grown(reach) }

// Every letter, dot and pair of scissors. There's room for the scissors of every piece, so the tags
// stay where they are whichever shard is selected.
fn marked_areas(felt: Felt, bench: Bench) -> List<Bounds> {
  layout = bench.layout
  faces = layout.shards().flat_map(shard => {
    spot = bench.spots[shard]
    dot = point(0.0, -dot_distance * felt.zoom).turned(layout.places[shard].is_turned)
    [
      square(spot, (letter_radius + outline_room) * felt.zoom),
      square(spot.plus(dot), (dot_radius + tilt_room) * felt.zoom),
    ]
  })

  breaks = layout.pieces().flat_map(piece => layout.breaks_across(piece[0]))
  reach = (scissors_radius + outline_room) * felt.zoom
  faces + breaks.map(edge => square(scissors_spot(felt, bench, edge), reach))
}

// A place for a tag costs the length of its string, so each of these is how much longer a string
// would be worth having to avoid that fault.

// For each square unit. A tag on another shard seems to belong to that one, so that's worse.
const cost_of_covering_own_shard = 0.05
const cost_of_covering_other_shard = 0.2

// For each point of the string. Crossing a letter, a dot, scissors, a tag or another string spoils
// it, where crossing a shard only looks untidy.
const cost_of_crossing_taken = 60.0
const cost_of_crossing_other_shard = 20.0

// This is more than all the rest could add up to, so it's only paid if no place is clear.
const cost_of_covering_taken = 1_000_000.0

// What one shard's tag has to find a place among. `spot` is that shard's letter.
data Surroundings { spot: Point, own: Bounds, others: List<Bounds>, taken: [Bounds] }

// The string is the slowest part to judge, so that's left out if the box has already lost.
fn Surroundings.cost_of(self, felt: Felt, box: Bounds, to_beat: F64) -> F64 {
  on_others = @others.sum(other => box.grown(gap_from_shards).overlap(other))
  var cost = box.nearest_to(@spot).minus(@spot).length()
  cost += cost_of_covering_own_shard * box.overlap(@own) + cost_of_covering_other_shard * on_others
  if cost >= to_beat { return cost }
  if overlaps_any(box, @taken) { cost += cost_of_covering_taken }
  for step in along_string(felt, box.moved(@spot.negated())) {
    bit = square(step.plus(@spot), 1.0)
    if overlaps_any(bit, @taken) { cost += cost_of_crossing_taken }
    if bit.overlap(@own) == 0.0 and overlaps_any(bit, @others) {
      cost += cost_of_crossing_other_shard
    }
  }

  cost
}

fn overlaps_any(box: Bounds, others: [Bounds]) -> Bool {
  others.any(other => box.overlap(other) > 0.0)
}

// These reach about as far as a felt's diagonal.
const tag_rings = 60

fn best_box(felt: Felt, bench: Bench, shard: Shard, size: Point, taken: [Bounds]) -> Bounds {
  spot = bench.spots[shard]
  half = size.times(felt.zoom / 2.0)
  centered = Bounds { low: spot.minus(half), high: spot.plus(half) }
  strangers = bench.layout.shards().filter(other => other != shard)
  others = strangers.map(other => felt.bounds(bench, [other]))
  around = Surroundings { spot, own: felt.bounds(bench, [shard]), others, taken }

  best = felt.cheapest_shift(
    centered,
    rings: tag_rings,
    // Ring 0 would cover the letter.
    first_ring: 1,
    // The string only has to reach the box's edge.
    head_start: half.length(),
    (shift, to_beat) => around.cost_of(felt, centered.moved(shift), to_beat),
  )

  centered.moved(best).moved(spot.negated())
}

// The ends of the string, at the rim of the shard's letter and at the tag.
pub fn string_to(felt: Felt, box: Bounds) -> (Point, Point) {
  end = box.nearest_to(Point {})
  (end.times(letter_radius * felt.zoom / max(end.length(), 1.0)), end)
}

// Points along the string, from where it has cleared its own letter. No felt has room for 200.
fn along_string(felt: Felt, box: Bounds) -> List<Point> {
  (_, end) = string_to(felt, box)
  first = string_start * felt.zoom
  count = ((end.length() - first) / string_step).ceil().to_int_clamped(0, 200)
  List.filled_by(count, at => end.times((first + string_step * F64(at)) / end.length()))
}
