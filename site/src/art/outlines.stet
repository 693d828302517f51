// The lines that bound a course and its shards. They're drawn with the dotted end up, and with the
// origin on the pot's axis, halfway up the course.
import random
import ../rules/shards { Contour, Course, Crack, End, Side }
import ./geometry { Point, between, point }

pub fn half_height(course: Course) -> F64 { F64(course.height) / 2.0 }

// The radius of the wall at height y. It leaves each end at that end's flare, so a pot's profile is
// smooth across every join, whichever courses are put together.
pub fn radius_at(course: Course, y: F64) -> F64 {
  (bottom, top) = (contour_of(course.plain), contour_of(course.dotted))
  t = (0.5 - y / F64(course.height)).clamp(0.0, 1.0)
  s = 1.0 - t
  eased = between(F64(bottom.radius), F64(top.radius), t * t * (3.0 - 2.0 * t))
  flares = (F64(bottom.flare) * s + F64(top.flare) * t) * s * t * F64(course.height) / 100.0
  eased - flares + F64(course.swell) * 16.0 * s * s * t * t
}

fn contour_of(end: End) -> Contour {
  match end {
    :base(contour) | :lip(contour) | :collar(contour) => contour
    :tongue(crack) => crack.contour
    :groove(crack) => Contour { ..crack.contour, flare: -crack.contour.flare }
  }
}

// An end's line has this many steps on each side of the point where the two shards meet.
const steps = 7

// The line of one end of a course, from left to right.
pub fn end_line(course: Course, side: Side) -> List<Point> {
  end = if side == :dotted { course.dotted } else { course.plain }
  line = line_facing_up(end).map(at => point(at.x, at.y - half_height(course)))
  if side == :dotted { line } else { half_turned(line) }
}

fn line_facing_up(end: End) -> List<Point> {
  match end {
    :tongue(crack) => crack_line(crack)
    :groove(crack) => half_turned(crack_line(crack))
    :base(contour) | :lip(contour) | :collar(contour) => List.filled_by(
      2 * steps + 1,
      at => point(F64(contour.radius * (at - steps)) / F64(steps), 0.0),
    )
  }
}

fn half_turned(line: [Point]) -> List<Point> { line.reversed().map(at => at.turned(true)) }

fn crack_line(crack: Crack) -> List<Point> {
  var rng = random.new(crack.pattern)
  radius = F64(crack.contour.radius)
  depth = if crack.is_smooth { 3.0 } else { min(15.0, 0.17 * radius) }
  meeting = radius * between(-0.2, 0.2, rng.float())
  phase = 6.0 * rng.float()

  var line = List<Point>()
  for at in -steps..=steps {
    share = F64(at) / F64(steps)
    x = between(meeting, radius * share.sign(), share.abs())
    rise = depth * (0.75 * (phase + 4.5 * share).sin() + between(-0.4, 0.4, rng.float()))

    // The crack flattens toward the pot's outline, so that it stays inside both courses.
    limit = 0.55 * (radius - x.abs())
    line.push(point(x, rise.clamp(-limit.abs(), limit.abs())))
  }

  line
}

// The crack between a course's two shards, from top to bottom.
pub fn inner_line(course: Course) -> List<Point> {
  var rng = random.new(course.height * 31 + Int(course.motif))
  (top, bottom) = (end_line(course, :dotted)[steps], end_line(course, :plain)[steps])
  bow = between(8.0, 15.0, rng.float()) * (if rng.chance(0.5) { 1.0 } else { -1.0 })

  var line: List<Point> = [top]
  for at in 1..steps {
    share = F64(at) / F64(steps)
    sway = bow * (5.0 * share).sin() + between(-5.0, 5.0, rng.float())

    // It leaves each end squarely, or it would make a thin spike with that end's crack.
    freedom = min(4.5 * share * (1.0 - share), 1.0).powi(2)
    line.push(
      point(between(top.x, bottom.x, share) + sway * freedom, between(top.y, bottom.y, share))
    )
  }

  line + [bottom]
}

// One edge of a shard.
pub fn edge_line(course: Course, is_left: Bool, side: Side) -> List<Point> {
  if side == :inner { return inner_line(course) }
  line = end_line(course, side)
  if is_left { line[..steps + 1].reversed() } else { line[steps..] }
}

// The pot's own outline along one side of the course, from top to bottom.
pub fn profile(course: Course, is_left: Bool) -> List<Point> {
  List.filled_by(17, at => {
    y = half_height(course) * (F64(at) / 8.0 - 1.0)
    point(radius_at(course, y) * (if is_left { -1.0 } else { 1.0 }), y)
  })
}

pub fn outline(course: Course, is_left: Bool) -> List<Point> {
  edge_line(course, is_left, :dotted)
    + profile(course, is_left)
    + edge_line(course, is_left, :plain).reversed()
    + inner_line(course).reversed()
}
