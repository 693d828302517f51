// How the shards of a tray are joined. The work in progress, each rival reconstruction and the
// original pots are all Layouts.
import ./pieces { are_same_pots, is_same_pot, is_tidy, pieces_are_rigid }
import ./shards { Course, Edge, End, Shard, Side, course_of, is_left_half }

part proofs/whole

// A piece is a set of shards that hold together. It has two columns, and its rows count upward.
// A shard that's turned is upside down, which also puts it in the other column.
pub data Place { piece: Int, row: Size, is_turned: Bool }

pub type Facing = up | down | across

pub type Layout { pub readonly courses: List<Course>, pub readonly places: List<Place> }
  // Every shard has exactly one place, and so is in exactly one piece.
  claim @places.size == 2 * @courses.size
  // No two shards overlap, and wherever two touch, their edges fit.
  claim is_sound(@courses, @places)

pub spec fn is_sound(courses: [Course], places: [Place]) -> Bool {
  places.size == 2 * courses.size and every a in 0..places.size {
    every b in 0..places.size { a == b or can_coexist(courses, places, a, b) }
  }
}

// This is the only way to make a Layout, so every move is checked here.
pub fn Layout.checked(courses: [Course], places: [Place]) -> Layout? {
  claim if result is some(layout) { layout.courses == courses and layout.places == places }
  claim (result is not none) == is_sound(courses, places)

  if places.size != 2 * courses.size { return none }
  for a in 0..places.size {
    for b in 0..places.size {
      if a != b and not can_coexist(courses, places, a, b) { return none }
    }
  }

  Layout { courses, places }
}

pub fn Layout.loose(courses: [Course]) -> Layout {
  claim result.courses == courses and is_tidy(result)
  claim every shard, place in result.places {
    place == Place { piece: shard, row: 0, is_turned: false }
  }

  places =
    List.filled_by(2 * courses.size, shard => Place { piece: shard, row: 0, is_turned: false })
  Layout.checked(courses, places) else panic("loose shards can't be in each other's way")
}

fn can_coexist(courses: [Course], places: [Place], a: Shard, b: Shard) -> Bool {
  (one, other) = (places[a], places[b])
  if one.piece != other.piece { return true }

  // A course is a ring, so one pot can't have its halves at two heights.
  if course_of(a) == course_of(b) and one.row != other.row { return false }
  if one.is_left(a) != other.is_left(b) {
    return one.row != other.row or course_of(a) == course_of(b)
  }

  if one.row + 1 != other.row { return one.row != other.row }
  top_end(courses[course_of(a)], one.is_turned)
    .fits(bottom_end(courses[course_of(b)], other.is_turned))
}

pub fn top_end(course: Course, is_turned: Bool) -> End {
  if is_turned { course.plain } else { course.dotted }
}

pub fn bottom_end(course: Course, is_turned: Bool) -> End { top_end(course, not is_turned) }

pub fn Place.is_left(self, shard: Shard) -> Bool { is_left_half(shard) != @is_turned }

pub fn Place.facing(self, side: Side) -> Facing {
  if side == :inner { return :across }
  if (side == :dotted) != @is_turned { :up } else { :down }
}

pub fn Place.side_facing(self, facing: Facing) -> Side {
  claim @facing(result) == facing

  if facing == :across { return :inner }
  if (facing == :up) != @is_turned { :dotted } else { :plain }
}

pub fn Layout.shards(self) -> List<Shard> {
  claim result.size == @places.size and every shard in 0..result.size { result[shard] == shard }

  List.filled_by(@places.size, shard => shard)
}

pub fn Layout.edges(self) -> List<Edge> {
  claim every edge: Edge { result.has(edge) == (edge.shard < @places.size) }

  @shards().flat_map(shard => Side.all.map(side => Edge { shard, side }))
}

pub fn Layout.course(self, shard: Shard) -> Course { @courses[course_of(shard)] }

pub fn Layout.facing(self, edge: Edge) -> Facing { @places[edge.shard].facing(edge.side) }

pub fn Layout.are_together(self, a: Shard, b: Shard) -> Bool {
  @places[a].piece == @places[b].piece
}

// The shards that hold together with this one, including itself.
pub fn Layout.piece_of(self, shard: Shard) -> List<Shard> {
  require shard < @places.size
  claim every other in 0..@places.size { result.has(other) == @are_together(shard, other) }
  claim every member in result { member < @places.size }

  @shards().filter(other => @are_together(shard, other))
}

// The pieces, in the order of their first shards.
pub fn Layout.pieces(self) -> List<List<Shard>> {
  // Every shard belongs to exactly one.
  claim every shard in 0..@places.size { result.count(piece => piece.has(shard)) == 1 }
  claim every piece in result { @is_piece(piece) }

  var pieces = List<List<Shard>>()
  for first in 0..@places.size {
    invariant every shard in 0..@places.size {
      pieces.count(piece => piece.has(shard))
        == (if @places[..first].any(place => place.piece == @places[shard].piece) { 1 } else { 0 })
    }

    if not @places[..first].any(place => place.piece == @places[first].piece) {
      pieces.push(@piece_of(first))
    }
  }

  pieces
}

pub spec fn Layout.is_piece(self, members: [Shard]) -> Bool {
  members.size > 0
    and (every member in members { member < @places.size })
    and every other in 0..@places.size { members.has(other) == @are_together(members[0], other) }
}

pub fn Layout.are_joined(self, a: Edge, b: Edge) -> Bool {
  (one, other) = (@places[a.shard], @places[b.shard])
  is_same_column = one.is_left(a.shard) == other.is_left(b.shard)
  one.piece == other.piece and match (one.facing(a.side), other.facing(b.side)) {
    (:up, :down) => is_same_column and other.row == one.row + 1
    (:down, :up) => is_same_column and one.row == other.row + 1
    (:across, :across) => not is_same_column and one.row == other.row
    else => false
  }
}

// This is `are_joined` for claims, which may ask about a shard that isn't on the tray.
pub spec fn Layout.has_join(self, a: Edge, b: Edge) -> Bool {
  a.shard < @places.size and b.shard < @places.size and @are_joined(a, b)
}

pub spec fn Layout.is_open(self, edge: Edge) -> Bool {
  edge.shard < @places.size and every other: Edge { not @has_join(edge, other) }
}

// The edge that this one is joined to, if any.
pub fn Layout.partner(self, edge: Edge) -> Edge? {
  require edge.shard < @places.size
  claim if result is some(other) { other.shard < @places.size and @are_joined(edge, other) }
  claim (result is none) == @is_open(edge)
  claim every other: Edge {
    if other.shard < @places.size and @are_joined(edge, other) { result == other }
  }

  for shard in 0..@places.size {
    for side in Side.all {
      if @are_joined(edge, Edge { shard, side }) { return Edge { shard, side } }
    }
  }

  none
}

// Whether the other layout has this shard's pot too.
pub fn Layout.shares_pot(self, other: Layout, shard: Shard) -> Bool {
  require other.courses == @courses and shard < @places.size
  claim result == is_same_pot(self, other, shard)

  @edges().all(edge => {
    member = edge.shard
    if not @are_together(shard, member) { return not other.are_together(shard, member) }
    other.are_together(shard, member)
      and @places[member].is_turned == other.places[member].is_turned
      and @partner(edge) == other.partner(edge)
  })
}

// For each break that runs across the shard's piece, one joined edge just below it. That's the one
// on the right, if there are two.
pub fn Layout.breaks_across(self, shard: Shard) -> List<Edge> {
  tops =
    @piece_of(shard).map(member => Edge { shard: member, side: @places[member].side_facing(:up) })
  joined = tops.filter(edge => @partner(edge) is not none)
  joined.filter(edge => {
    is_alone = joined.count(other => course_of(other.shard) == course_of(edge.shard)) == 1
    is_alone or not @places[edge.shard].is_left(edge.shard)
  })
}

// Each piece is a stack of complete rings, with no gaps, from a foot up to a rim.
pub spec fn Layout.makes_whole_pots(self) -> Bool {
  opaque

  every course in 0..@courses.size { @is_in_a_pot(course) }
}

pub spec fn Layout.is_in_a_pot(self, course: Int) -> Bool {
  require 0 <= course < @courses.size

  place = @ring(course)
  is_rim = top_end(@courses[course], place.is_turned).can_be_rim()
  is_foot = bottom_end(@courses[course], place.is_turned).can_be_foot()
  @places[2 * course + 1] == place
    and (is_rim or @has_ring(place.piece, place.row + 1))
    and (if place.row == 0 { is_foot } else { @has_ring(place.piece, place.row - 1) })
}

// The place of the course's first half.
pub spec fn Layout.ring(self, course: Int) -> Place {
  require 0 <= course < @courses.size

  @places[2 * course]
}

pub spec fn Layout.has_ring(self, piece: Int, row: Int) -> Bool {
  any course in 0..@courses.size { @ring(course).piece == piece and @ring(course).row == row }
}

// Whether every piece is a finished pot, standing on its foot.
pub fn Layout.is_whole(self) -> Bool {
  claim result == @makes_whole_pots()

  proof whole_means_finished(self)
  @edges().all(edge => @partner(edge) is not none or @can_stay_open(edge))
}

fn Layout.can_stay_open(self, edge: Edge) -> Bool {
  end = @course(edge.shard).end(edge.side) else return false
  if @facing(edge) == :up {
    end.can_be_rim()
  } else {
    end.can_be_foot() and @places[edge.shard].row == 0
  }
}

pub proof fn no_edge_is_joined_twice(layout: Layout, edge: Edge, one: Edge, another: Edge) {
  require edge.shard < layout.places.size
  require one.shard < layout.places.size and another.shard < layout.places.size
  claim if layout.are_joined(edge, one) and layout.are_joined(edge, another) { one == another }
  claim layout.are_joined(edge, one) == layout.are_joined(one, edge)
}

pub proof fn joined_ends_fit(layout: Layout, a: Edge, b: Edge) {
  require a.shard < layout.places.size and b.shard < layout.places.size
  require layout.are_joined(a, b)
  claim match (layout.course(a.shard).end(a.side), layout.course(b.shard).end(b.side)) {
    (some(one), some(other)) => one.fits(other)
    (none, none) => course_of(a.shard) == course_of(b.shard)
    else => false
  }
}
