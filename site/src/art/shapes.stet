// Each shard's size and drawing, and where the shards of a piece lie in relation to each other.
import random
import ../rules/layout { Layout }
import ../rules/shards { Course, Edge, End, Shard, Side, course_of, is_left_half }
import ./geometry { Bounds, Point, between, closed_path, line_path, point }
import ./motifs
import ./outlines

// A shard is placed and turned by its center. Its paths are drawn as in outlines.stet.
pub data Shape {
  center: Point,
  bounds: Bounds,
  outline: Text,
  paint: Text,
  grit: Text,
  // The line of each edge, in the order of Side.all.
  edges: List<Text>,
  // The lines of a base and of a lip, which are empty if the shard has none.
  base: Text,
  lip: Text,
  // How the shard lies, in degrees, while it's loose.
  tilt: F64,
}

pub fn shapes_of(courses: [Course]) -> List<Shape> {
  List.filled_by(2 * courses.size, shard => shape_of(courses[course_of(shard)], shard))
}

fn shape_of(course: Course, shard: Shard) -> Shape {
  var rng = random.new(course.height * 100 + shard)
  outline = outlines.outline(course, is_left_half(shard))
  bounds = Bounds.around(outline)

  var grit = ""
  for _ in 0..45 {
    x = between(bounds.low.x, bounds.high.x, rng.float())
    y = between(bounds.low.y, bounds.high.y, rng.float())
    grit.add(line_path([point(x, y), point(x + 2.0 * rng.float(), y + rng.float())]))
  }

  reach = outlines.radius_at(course, 0.0) * (if is_left_half(shard) { -1.0 } else { 1.0 })
  Shape {
    center: point((reach + outlines.inner_line(course)[3].x) / 2.0, 0.0),
    bounds,
    outline: closed_path(outline),
    paint: motifs.front_path(course),
    grit,
    edges: Side.all.map(side => line_path(outlines.edge_line(course, is_left_half(shard), side))),
    base: end_path(course, end => end is :base(_)),
    lip: end_path(course, end => end is :lip(_)),
    tilt: between(-20.0, 20.0, rng.float()),
  }
}

fn end_path(course: Course, is_wanted: fn(End) -> Bool) -> Text {
  if is_wanted(course.plain) { return line_path(outlines.end_line(course, :plain)) }
  if is_wanted(course.dotted) { line_path(outlines.end_line(course, :dotted)) } else { "" }
}

// The box around a shard, with its center at the origin.
pub fn Shape.reach(self, is_turned: Bool) -> Bounds {
  Bounds.around([@bounds.low, @bounds.high].map(corner => corner.minus(@center).turned(is_turned)))
}

// How far the middle of the shard's course is above the bottom of its piece.
pub fn elevation(layout: Layout, shard: Shard) -> F64 {
  piece = layout.piece_of(shard)
  var height = outlines.half_height(layout.course(shard))
  for row in 0..layout.places[shard].row {
    below = piece.first_where(other => layout.places[other].row == row)
      else panic("a piece has no empty row")
    height += F64(layout.course(below).height)
  }

  height
}

// Where the shard's center is, from the point where its piece's axis meets the ground.
pub fn offset(layout: Layout, shapes: [Shape], shard: Shard) -> Point {
  shapes[shard].center.turned(layout.places[shard].is_turned)
    .minus(point(0.0, elevation(layout, shard)))
}

// The center of every shard when the pieces stand in a row, on the ground at y = 0.
pub fn lined_up(layout: Layout, shapes: [Shape], gap: F64) -> List<Point> {
  var spots = layout.shards().map(shard => offset(layout, shapes, shard)), left = 0.0
  for piece in layout.pieces() {
    bounds = bounds_of(layout, shapes, spots, piece)
    for shard in piece { spots[shard].x += left - bounds.low.x }
    left += bounds.width() + gap
  }

  spots
}

pub fn bounds_of(layout: Layout, shapes: [Shape], spots: [Point], members: [Shard]) -> Bounds {
  Bounds.enclosing(
    members.map(shard => shapes[shard].reach(layout.places[shard].is_turned).moved(spots[shard]))
  )
}

// An edge's line, with its shard's center at the origin.
pub fn edge_line(layout: Layout, shapes: [Shape], edge: Edge) -> List<Point> {
  line = outlines.edge_line(layout.course(edge.shard), is_left_half(edge.shard), edge.side)
  line.map(at => at.minus(shapes[edge.shard].center).turned(layout.places[edge.shard].is_turned))
}
