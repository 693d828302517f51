// A whole pot in three dimensions, seen from a little above as it turns. Its foot is at the origin.
import ../rules/layout { Layout }
import ../rules/shards { Course, Shard, Side, is_left_half }
import ./geometry { Point, between, closed_path, point, visible_path }
import ./motifs { full_turn }
import ./outlines
import ./shapes { elevation }

// The sine and cosine of the angle from which the pot is seen.
pub const pitch_sin = 0.2
const pitch_cos = 0.9798

// `middle` is the y of the course's middle, which is negative, since y grows downward.
data Tier { course: Course, is_turned: Bool, middle: F64 }

// A point on the wall, before the pot is turned. It's in sight while its z is over `horizon`.
data Spot { x: F64, z: F64, y: F64, horizon: F64 }

pub type Pot {
  tiers: List<Tier>,
  pub readonly height: F64,
  paint: List<List<Spot>> = [],
  cracks: List<List<Spot>> = [],
}

pub fn Pot.new(layout: Layout, piece: [Shard]) -> Pot {
  tiers = piece.filter(is_left_half).map(shard => Tier {
    course: layout.course(shard),
    is_turned: layout.places[shard].is_turned,
    middle: -elevation(layout, shard),
  })

  var pot = Pot { height: tiers.sum(tier => F64(tier.course.height)), tiers }
  pot.paint = pot.tiers.flat_map(tier => pot.paint_on(tier))
  pot.cracks = pot.tiers.flat_map(tier => pot.cracks_in(tier))
  pot
}

pub fn Pot.radius_at(self, y: F64) -> F64 {
  tier = @tiers.min_by(tier => (y - tier.middle).abs() - outlines.half_height(tier.course))
    else panic("a pot has a course")
  outlines.radius_at(tier.course, point(0.0, y - tier.middle).turned(tier.is_turned).y)
}

pub fn Pot.widest(self) -> F64 { @levels().map(y => @radius_at(y)).max() else 0.0 }

// The cosine of the angle at which the wall turns out of sight. A shoulder shows more than half of
// itself, and the underside of a belly less.
fn Pot.horizon_at(self, y: F64) -> F64 {
  lean = (@radius_at(y - 1.0) - @radius_at(y + 1.0)) / 2.0
  (lean * pitch_sin / pitch_cos).clamp(-0.9, 0.9)
}

fn Pot.spot(self, angle: F64, y: F64) -> Spot {
  radius = @radius_at(y)
  Spot { x: radius * angle.sin(), z: radius * angle.cos(), y, horizon: radius * @horizon_at(y) }
}

// `at` has an angle for its x, and is as the course is drawn with its dot up.
fn Pot.spot_on(self, tier: Tier, at: Point) -> Spot {
  upright = at.turned(tier.is_turned)
  @spot(upright.x, tier.middle + upright.y)
}

fn Pot.paint_on(self, tier: Tier) -> List<List<Spot>> {
  motifs.strokes(tier.course).map(stroke => stroke.map(at => @spot_on(tier, point(at.angle, at.y))))
}

// Each shard wraps halfway round the pot, so a course has a crack at the back as well as in front.
fn Pot.cracks_in(self, tier: Tier) -> List<List<Spot>> {
  course = tier.course
  (dotted, plain) = (unwrapped_end(course, :dotted), unwrapped_end(course, :plain))
  var lines: List<List<Point>> = [
    crack_between(course, dotted[dotted.size / 2], plain[plain.size / 2]),
    crack_between(course, dotted[0], plain[0]),
  ]

  is_foot = tier.middle + outlines.half_height(course) > -1.0
  if not is_foot {
    lines.push(if tier.is_turned { dotted } else { plain })
  }

  lines.map(line => subdivided(line).map(at => @spot_on(tier, at)))
}

// The line of an end, with an angle for each x, so that it goes all the way round.
fn unwrapped_end(course: Course, side: Side) -> List<Point> {
  line = outlines.end_line(course, side)
  line.map(at => point(full_turn / 2.0 * at.x / line[0].x.abs(), at.y))
}

// Runs from one end of the course to the other, and wanders as its shards' inner edges do.
fn crack_between(course: Course, from: Point, to: Point) -> List<Point> {
  inner = outlines.inner_line(course)
  last = inner.size - 1
  List.filled_by(inner.size, at => {
    share = F64(at) / F64(last)
    sway =
      (inner[at].x - between(inner[0].x, inner[last].x, share)) / outlines.radius_at(course, 0.0)
    point(between(from.x, to.x, share) + sway, between(from.y, to.y, share))
  })
}

fn subdivided(line: [Point]) -> List<Point> {
  var points: List<Point> = [line[0]]
  for at in 1..line.size {
    for step in 1..=4 {
      points.push(line[at - 1].plus(line[at].minus(line[at - 1]).times(F64(step) / 4.0)))
    }
  }

  points
}

fn on_screen(x: F64, y: F64, z: F64) -> Point { point(x, y * pitch_cos + z * pitch_sin) }

fn turned_path(lines: [List<Spot>], turn: F64) -> Text {
  (sin, cos) = (turn.sin(), turn.cos())
  visible_path(lines, spot => {
    z = spot.z * cos - spot.x * sin
    if z < spot.horizon { return none }
    on_screen(spot.x * cos + spot.z * sin, spot.y, z)
  })
}

pub fn Pot.paint_path(self, turn: F64) -> Text { turned_path(@paint, turn) }
pub fn Pot.crack_path(self, turn: F64) -> Text { turned_path(@cracks, turn) }

// Heights from the rim down to the foot.
fn Pot.levels(self) -> List<F64> { List.filled_by(81, at => @height * (F64(at) / 80.0 - 1.0)) }

fn Pot.seen(self, angle: F64, y: F64) -> Point {
  radius = @radius_at(y)
  on_screen(radius * angle.sin(), y, radius * angle.cos())
}

pub fn Pot.rim_center(self) -> Point { on_screen(0.0, -@height, 0.0) }

pub fn Pot.silhouette(self) -> Text {
  (top, bottom) = (@horizon_at(-@height).acos(), @horizon_at(0.0).acos())
  back_of_rim =
    List.filled_by(13, at => @seen(between(full_turn / 2.0, top, F64(at) / 12.0), -@height))
  wall = @levels().map(y => @seen(@horizon_at(y).acos(), y))
  front_of_foot = List.filled_by(13, at => @seen(between(bottom, 0.0, F64(at) / 12.0), 0.0))
  right = back_of_rim + wall + front_of_foot
  closed_path(right + right.reversed().map(at => point(-at.x, at.y)))
}

// The part of the picture to one side of a line down the wall. Many of these, each nearly clear,
// add up to shading that follows the pot's form.
pub fn Pot.beyond(self, angle: F64, toward_x: F64) -> Text {
  line = @levels().map(y => @seen(angle, y))
  (above, below) = (-@height - 60.0, 60.0)
  closed_path(
    [point(toward_x, above), point(line[0].x, above)]
      + line
      + [point(line[line.size - 1].x, below), point(toward_x, below)]
  )
}
