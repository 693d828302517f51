// The painted decoration, as brush strokes that run all the way round a course.
import ../rules/shards { Course, Motif }
import ./geometry { Point, point, visible_path }
import ./outlines { half_height, radius_at }

pub const full_turn = 6.283185307179586

// A point on a pot's wall. An angle of 0 faces the viewer.
pub data WallPoint { angle: F64, radius: F64, y: F64 }

pub fn on_wall(course: Course, angle: F64, y: F64) -> WallPoint {
  WallPoint { angle, radius: radius_at(course, y), y }
}

pub fn strokes(course: Course) -> List<List<WallPoint>> {
  reach = half_height(course) - 19.0
  repeats = (radius_at(course, 0.0) / 5.5).to_int_clamped(8, 24)

  var painted = List<List<WallPoint>>()
  for repeat in 0..repeats {
    for stroke in unit(course.motif) + [level(-1.0), level(1.0)] {
      painted.push(
        stroke.map(
          at => on_wall(course, full_turn * (F64(repeat) + at.x) / F64(repeats), at.y * reach)
        )
      )
    }
  }

  painted
}

// One repeat of a motif, in which x runs from 0 to 1 and y from -1 to 1.
fn unit(motif: Motif) -> List<List<Point>> {
  match motif {
    :bands => [level(-0.45), level(-0.2), level(0.6)]
    :zigzag => [
      [point(0.0, 0.6), point(0.25, 0.0), point(0.5, -0.6), point(0.75, 0.0), point(1.0, 0.6)],
    ]
    :dots => [dab(0.25, -0.4), dab(0.75, -0.4), dab(0.5, 0.0), dab(0.0, 0.4)]
    :waves => [wave(-0.3), wave(0.3)]
    :rays => [slant(0.1, 1.0, 0.5, -0.7), slant(0.9, 1.0, 0.5, -0.7), slant(0.5, 1.0, 0.5, 0.1)]
    :lattice => [slant(0.0, -1.0, 1.0, 1.0), slant(0.0, 1.0, 1.0, -1.0)]
    :arches => [curve(x => 1.0 - 1.6 * (4.0 * x * (1.0 - x)).sqrt()), dab(0.5, 0.4)]
    :ferns => [slant(0.5, 1.0, 0.5, -0.7), fronds(-0.35), fronds(0.1), fronds(0.55)]
  }
}

fn level(y: F64) -> List<Point> { [point(0.0, y), point(0.5, y), point(1.0, y)] }
fn dab(x: F64, y: F64) -> List<Point> { [point(x - 0.03, y), point(x + 0.03, y)] }
fn wave(y: F64) -> List<Point> { curve(x => y + 0.22 * (full_turn * x).sin()) }
fn fronds(y: F64) -> List<Point> { [point(0.2, y - 0.3), point(0.5, y), point(0.8, y - 0.3)] }

fn curve(height: fn(F64) -> F64) -> List<Point> {
  List.filled_by(9, at => point(F64(at) / 8.0, height(F64(at) / 8.0)))
}

// A straight stroke has several points, so that it bends with the wall.
fn slant(from_x: F64, from_y: F64, to_x: F64, to_y: F64) -> List<Point> {
  (from, to) = (point(from_x, from_y), point(to_x, to_y))
  List.filled_by(5, at => from.plus(to.minus(from).times(F64(at) / 4.0)))
}

// The decoration as it's seen from straight in front.
pub fn front_path(course: Course) -> Text {
  visible_path(strokes(course), spot => {
    if spot.angle.cos() < -0.15 { return none }
    point(spot.radius * spot.angle.sin(), spot.y)
  })
}
