// Points, boxes and the text of SVG paths. As in SVG, y grows downward.

pub data Point { x: F64 = 0.0, y: F64 = 0.0 }

pub fn point(x: F64, y: F64) -> Point { Point { x, y } }
pub fn Point.plus(self, other: Point) -> Point { point(@x + other.x, @y + other.y) }
pub fn Point.minus(self, other: Point) -> Point { point(@x - other.x, @y - other.y) }
pub fn Point.times(self, factor: F64) -> Point { point(@x * factor, @y * factor) }
pub fn Point.negated(self) -> Point { @times(-1.0) }
pub fn Point.length(self) -> F64 { @x.hypot(@y) }

// The point after half a turn about the origin, if `is_turned`.
pub fn Point.turned(self, is_turned: Bool) -> Point {
  @times(if is_turned { -1.0 } else { 1.0 })
}

pub fn between(from: F64, to: F64, share: F64) -> F64 { from + (to - from) * share }

pub data Bounds { low: Point, high: Point }

pub fn Bounds.around(points: [Point]) -> Bounds {
  require points.size > 0

  var low = points[0], high = points[0]
  for at in points {
    low = point(min(low.x, at.x), min(low.y, at.y))
    high = point(max(high.x, at.x), max(high.y, at.y))
  }

  Bounds { low, high }
}

pub fn Bounds.enclosing(parts: [Bounds]) -> Bounds {
  Bounds.around(parts.map(part => part.low) + parts.map(part => part.high))
}

pub fn Bounds.width(self) -> F64 { @high.x - @low.x }
pub fn Bounds.height(self) -> F64 { @high.y - @low.y }
pub fn Bounds.center(self) -> Point { @low.plus(@high).times(0.5) }

pub fn Bounds.moved(self, by: Point) -> Bounds {
  Bounds { low: @low.plus(by), high: @high.plus(by) }
}

pub fn Bounds.grown(self, by: F64) -> Bounds {
  Bounds { low: @low.minus(point(by, by)), high: @high.plus(point(by, by)) }
}

pub fn Bounds.nearest_to(self, other: Point) -> Point {
  point(other.x.clamp(@low.x, @high.x), other.y.clamp(@low.y, @high.y))
}

// The area that the two have in common.
pub fn Bounds.overlap(self, other: Bounds) -> F64 {
  width = min(@high.x, other.high.x) - max(@low.x, other.low.x)
  height = min(@high.y, other.high.y) - max(@low.y, other.low.y)
  max(width, 0.0) * max(height, 0.0)
}

pub fn line_path(points: [Point]) -> Text {
  if points.is_empty() { return "" }
  "M" + points.map(at => "{at.x.to_fixed(1)} {at.y.to_fixed(1)}").join("L")
}

pub fn closed_path(points: [Point]) -> Text { line_path(points) + "Z" }

// The path of whatever parts of the lines can be seen. `project` gives none for a hidden point.
pub fn visible_path<T>(lines: [List<T>], project: fn(T) -> Point?) -> Text {
  var path = ""
  for line in lines {
    var is_drawing = false
    for spot in line {
      seen = project(spot)
      if seen is some(at) {
        path.add("{if is_drawing { "L" } else { "M" }}{at.x.to_fixed(1)} {at.y.to_fixed(1)}")
      }

      is_drawing = seen is not none
    }
  }

  path
}

expect closed_path([point(0.0, 1.25), point(-3.0, 4.0)]) == "M0.0 1.3L-3.0 4.0Z"
