// What the player can do with the shards. Each move proposes new places, and Layout checks them.
import ./layout { Layout, Place, bottom_end, is_sound, top_end }
import ./pieces {
  are_linked, are_same_pots, has_chain, has_turned, have_same_joins, is_kept_if_possible, is_tidy,
  keeps_joins, loses_only_what_it_must, links_are_rigid, move_as_one, pieces_are_rigid, rise, touch,
  a_shard_with_no_joins_is_alone, the_same_joins_make_the_same_pieces, touching_is_mutual,
  turns_nothing,
}
import ./shards { Edge, Shard, Side, course_of }

part proofs/carrying, proofs/joining, proofs/regrouping

// Whether the two edges have the same shape, wherever their shards are now.
pub fn fit(layout: Layout, a: Edge, b: Edge) -> Bool {
  if a.shard == b.shard { return false }
  match (layout.course(a.shard).end(a.side), layout.course(b.shard).end(b.side)) {
    (none, none) => course_of(a.shard) == course_of(b.shard)
    (some(one), some(other)) => one.fits(other) and is_left_when_up(a) != is_left_when_up(b)
    else => false
  }
}

pub proof fn only_edges_that_fit_are_joined(layout: Layout, a: Edge, b: Edge) {
  require layout.has_join(a, b)
  claim fit(layout, a, b)
}

fn is_left_when_up(edge: Edge) -> Bool { shards.is_left_half(edge.shard) == (edge.side == :dotted) }

pub fn fitting(layout: Layout, edge: Edge) -> List<Edge> {
  claim every other: Edge {
    result.has(other) == (other.shard < layout.places.size and fit(layout, edge, other))
  }

  layout.edges().filter(other => fit(layout, edge, other))
}

// The edges fit and are on two pieces, and no shard of one would be in the way of the other.
pub spec fn can_join(layout: Layout, moving: Edge, fixed: Edge) -> Bool {
  moving.shard < layout.places.size
    and fixed.shard < layout.places.size
    and not layout.are_together(moving.shard, fixed.shard)
    and fit(layout, moving, fixed)
    and every a in 0..layout.places.size {
      every b in 0..layout.places.size {
        if layout.are_together(moving.shard, a) and layout.are_together(fixed.shard, b) {
          not would_clash(layout, moving, fixed, a, b)
        }
      }
    }
}

// Only the moving shard's piece may have turned, and each new join is between the two pieces.
spec fn joins_only(before: Layout, after: Layout, moving: Shard, fixed: Shard) -> Bool {
  require after.courses == before.courses
  require moving < before.places.size and fixed < before.places.size

  (every shard in 0..before.places.size {
    before.are_together(moving, shard) or not has_turned(before, after, shard)
  })
    and every a: Edge {
      every b: Edge {
        if after.has_join(a, b) and not before.has_join(a, b) {
          (before.are_together(moving, a.shard) and before.are_together(fixed, b.shard))
            or (before.are_together(fixed, a.shard) and before.are_together(moving, b.shard))
        }
      }
    }
}

// Brings the piece that has `moving` up against `fixed`, turning it over if it has to be.
// It's none if the edges don't fit, or if any other part of the two pieces would clash.
pub fn joined(layout: Layout, moving: Edge, fixed: Edge) -> Layout? {
  claim if result is some(after) {
    after.has_join(moving, fixed) and after.courses == layout.courses and is_tidy(after)
  }

  claim if is_tidy(layout) and result is some(after) {
    keeps_joins(layout, after) and joins_only(layout, after, moving.shard, fixed.shard)
  }

  claim if is_tidy(layout) { (result is not none) == can_join(layout, moving, fixed) }

  // Two pieces are never refused if any layout at all has their joins, and this one as well.
  claim if is_tidy(layout) and result is none {
    layout.are_together(moving.shard, fixed.shard) or not any target: Layout {
      keeps_joins(layout, target) and target.has_join(moving, fixed)
    }
  }

  proof no_possible_join_is_refused(layout, moving, fixed)
  if layout.are_together(moving.shard, fixed.shard) or not fit(layout, moving, fixed) {
    return none
  }

  aligned = if must_turn(layout, moving, fixed) { turned(layout, moving.shard) } else { layout }
  places = brought_together(aligned, moving, fixed)
  proof if is_tidy(layout) {
    aligning_is_enough(layout, aligned, moving, fixed, places)
    if can_join(layout, moving, fixed) { bringing_makes_no_clash(layout, moving, fixed, places) }
  }

  brought = try Layout.checked(layout.courses, places)
  proof if is_tidy(layout) { bringing_makes_the_join(layout, moving, fixed, brought) }
  after = tidied(brought)
  if after.are_joined(moving, fixed) { after } else { none }
}

// Whether any two pieces can be put together, with nothing parted.
pub fn has_join_left(layout: Layout) -> Bool {
  claim if is_tidy(layout) {
    result == any moving: Edge {
      any fixed: Edge { can_join(layout, moving, fixed) }
    }
  }

  layout.edges().any(moving => {
    fitting(layout, moving).any(fixed => joined(layout, moving, fixed) is not none)
  })
}

// Moves one piece up or down to meet the other. They're already the right way up for that.
fn brought_together(aligned: Layout, moving: Edge, fixed: Edge) -> List<Place> {
  claim moving.shard < aligned.places.size and fixed.shard < aligned.places.size
  claim if not aligned.are_together(moving.shard, fixed.shard)
      and not is_inverted(aligned, moving, fixed) {
    is_brought(aligned, moving, fixed, result)
  }

  target = aligned.places[fixed.shard]
  step = match aligned.facing(fixed) {
    :up => 1
    :down => -1
    :across => 0
  }

  // Whichever piece starts higher is raised, so that no row is negative.
  gap = target.row + step - aligned.places[moving.shard].row
  List.filled_by(aligned.places.size, shard => {
    place = aligned.places[shard]
    if aligned.are_together(moving.shard, shard) {
      Place { ..place, piece: target.piece, row: place.row + max(gap, 0) }
    } else if aligned.are_together(fixed.shard, shard) {
      Place { ..place, row: place.row + max(-gap, 0) }
    } else {
      place
    }
  })
}

fn must_turn(layout: Layout, moving: Edge, fixed: Edge) -> Bool {
  claim if (moving.side == :inner) == (fixed.side == :inner) {
    result == is_inverted(layout, moving, fixed)
  }

  if moving.side != :inner { return layout.facing(moving) == layout.facing(fixed) }
  layout.places[moving.shard].is_turned != layout.places[fixed.shard].is_turned
}

// Turns the shard's whole piece upside down.
pub fn turned(layout: Layout, shard: Shard) -> Layout {
  claim is_tidy(result) and have_same_joins(layout, result)
  claim shard < layout.places.size and every other in 0..layout.places.size {
    has_turned(layout, result, other) == layout.are_together(shard, other)
  }

  piece = layout.piece_of(shard)
  top = piece.map(member => layout.places[member].row).max() else 0
  var places = copy layout.places
  for member in piece {
    place = layout.places[member]
    places[member] = Place { ..place, row: top - place.row, is_turned: not place.is_turned }
  }

  proof turning_makes_no_clash(layout, places, shard, top)  // So the next line never panics.
  flipped = Layout.checked(layout.courses, places) else panic("turning a piece keeps its joins")
  proof turning_keeps_joins(layout, flipped, shard, top)
  tidied(flipped)
}

// Takes one shard out of its piece.
pub fn lifted(layout: Layout, shard: Shard) -> Layout {
  require shard < layout.places.size
  claim is_tidy(result) and turns_nothing(layout, result)

  // It loses its own joins, and no other join changes.
  claim if is_tidy(layout) {
    every a: Edge {
      every b: Edge {
        result.has_join(a, b) == (layout.has_join(a, b) and a.shard != shard and b.shard != shard)
      }
    }
  }

  separated(layout, [shard])
}

// Whether the join of `a` and `b` is on the same break as the edge. To part a shard from its mate
// is to lift it out, so an inner edge stands for all of its shard's joins.
spec fn is_on_break(layout: Layout, edge: Edge, a: Shard, b: Shard) -> Bool {
  require edge.shard < layout.places.size and a < layout.places.size and b < layout.places.size

  if edge.side == :inner { return a == edge.shard or b == edge.shard }
  beyond = if layout.facing(edge) == :up { 1 } else { -1 }
  layout.are_together(edge.shard, a)
    and (rise(layout, edge.shard, a) == beyond) != (rise(layout, edge.shard, b) == beyond)
    and (rise(layout, edge.shard, a) == 0 or rise(layout, edge.shard, b) == 0)
}

// Parts the shard's piece along the whole break that this edge is on.
pub fn parted(layout: Layout, edge: Edge) -> Layout {
  claim is_tidy(result) and turns_nothing(layout, result)
  claim if is_tidy(layout) { result.is_open(edge) }

  // The joins on that break are undone, and no other join changes.
  claim if is_tidy(layout) {
    every a: Edge {
      every b: Edge {
        result.has_join(a, b)
          == (layout.has_join(a, b) and not is_on_break(layout, edge, a.shard, b.shard))
      }
    }
  }

  row = layout.places[edge.shard].row
  piece = layout.piece_of(edge.shard)
  match layout.facing(edge) {
    :up => separated(layout, piece.filter(shard => layout.places[shard].row > row))
    :down => separated(layout, piece.filter(shard => layout.places[shard].row < row))
    :across => lifted(layout, edge.shard)
  }
}

// Joins two edges that fit, whatever is in the way.
pub fn rejoined(layout: Layout, moving: Edge, fixed: Edge) -> Layout {
  require fit(layout, moving, fixed)
  claim result.has_join(moving, fixed) and result.courses == layout.courses and is_tidy(result)
  claim if is_tidy(layout) { loses_only_what_it_must(layout, result) }
  claim if is_tidy(layout) and can_join(layout, moving, fixed) { keeps_joins(layout, result) }

  opened = cleared(layout, moving, fixed)
  prove if is_tidy(layout) { can_join(opened, moving, fixed) }  // So the next line never panics.
  made = joined(opened, moving, fixed) else panic("nothing is in the way now")
  remade(layout, made, fixed.shard)
}

// Makes again each of the earlier layout's joins that there's room for. The anchor's own come
// first, and its piece stays the way up that it is.
fn remade(before: Layout, after: Layout, anchor: Shard) -> Layout {
  proved require is_tidy(after) and after.courses == before.courses
  claim is_tidy(result) and keeps_joins(after, result) and loses_only_what_it_must(before, result)

  edges = before.edges().sorted_by(edge => not before.are_together(anchor, edge.shard))
  var layout = after
  for at, edge in edges {
    invariant is_tidy(layout) and keeps_joins(after, layout)
    invariant every a in edges[..at] {
      every b: Edge {
        not before.has_join(a, b) or is_kept_if_possible(layout, a, b)
      }
    }

    other = before.partner(edge) else continue
    layout = joined_if_possible(layout, edge, other, anchor)
  }

  layout
}

fn joined_if_possible(layout: Layout, a: Edge, b: Edge, anchor: Shard) -> Layout {
  proved require is_tidy(layout) and a.shard < layout.places.size and b.shard < layout.places.size
  claim is_tidy(result) and keeps_joins(layout, result) and is_kept_if_possible(result, a, b)

  (moving, fixed) = if layout.are_together(anchor, a.shard) { (b, a) } else { (a, b) }
  proof a_piece_gains_no_joins_within(layout, moving, fixed)
  joined(layout, moving, fixed) else layout
}

// Undoes the joins that keep these two edges from meeting, and perhaps some others.
fn cleared(layout: Layout, moving: Edge, fixed: Edge) -> Layout {
  claim if is_tidy(layout) {
    is_tidy(result) and keeps_joins(result, layout) and turns_nothing(layout, result)
  }

  // Edges that fit can always be joined afterward, and nothing is undone if they already could be.
  claim if is_tidy(layout) and fit(layout, moving, fixed) { can_join(result, moving, fixed) }
  claim if is_tidy(layout) and can_join(layout, moving, fixed) { result == layout }

  opened = parted(parted(layout, moving), fixed)

  // The edges may be the two ends of one piece, which can't bend round to meet itself.
  behind = Edge { ..moving, side: if moving.side == :dotted { :plain } else { :dotted } }
  for attempt in [layout, opened, parted(opened, behind)] {
    if joined(attempt, moving, fixed) is not none { return attempt }
  }

  apart = lifted(lifted(layout, moving.shard), fixed.shard)
  proof if is_tidy(layout) and fit(layout, moving, fixed) {
    loose_shards_can_be_joined(apart, moving, fixed)
  }

  apart
}

fn separated(layout: Layout, leaving: [Shard]) -> Layout {
  proved require are_in_one_piece(layout, leaving)
  claim is_tidy(result) and turns_nothing(layout, result)
  claim if is_tidy(layout) { cuts_around(layout, result, leaving) }

  var places = copy layout.places
  for at, shard in leaving {
    invariant is_split(layout, places, leaving[..at])

    places[shard].piece = -1
  }

  proof splitting_makes_no_clash(layout, places, leaving)  // So the next line never panics.
  split = Layout.checked(layout.courses, places) else panic("parting a piece makes no new joins")
  tidied(split)
}

// The same shards in these places, tidied. It's none if they'd be in each other's way.
pub fn regrouped(like: Layout, places: [Place]) -> Layout? {
  claim (result is not none) == is_sound(like.courses, places)
  claim if result is some(after) { after.courses == like.courses and is_tidy(after) }

  tidied(try Layout.checked(like.courses, places))
}

// Makes a piece of each set of shards that touch, names it for its first shard, and starts its rows
// at 0. Two layouts with the same joins and the same way up are then equal.
pub fn tidied(layout: Layout) -> Layout {
  claim is_tidy(result) and are_same_pots(layout, result)

  places = tidy_places(layout)
  proof regrouping_makes_no_clash(layout, places)  // So the next line never panics.
  after = Layout.checked(layout.courses, places) else panic("renaming pieces makes no clash")
  proof regrouping_keeps_joins(layout, after)
  after
}

fn tidy_places(layout: Layout) -> List<Place> {
  claim is_regrouping(layout, result)

  var places = copy layout.places, done = Set<Shard>()
  for first in 0..places.size {
    invariant is_regrouped_so_far(layout, places, done)
    invariant every shard in 0..first { done.has(shard) }

    if done.has(first) { continue }
    piece = connected(layout, first)
    bottom = piece.map(shard => layout.places[shard].row).min() else 0
    spec before = Progress { places, done }
    for at, shard in piece {
      invariant has_renamed(layout, before, Progress { places, done }, piece[..at], first, bottom)

      done.add(shard)
      place = layout.places[shard]
      places[shard] = Place { ..place, piece: first, row: place.row - bottom }
    }

    proof one_more_piece_is_done(layout, before, Progress { places, done }, piece, first, bottom)
  }

  places
}

fn connected(layout: Layout, first: Shard) -> List<Shard> {
  require first < layout.places.size
  claim is_piece(layout, first, result)

  var reached: List<Shard> = [first], at = 0
  while at < reached.size {
    invariant every shard in reached[..at] { has_all_that_touch(layout, reached, shard) }

    spec before = reached
    for tried, side in Side.all {
      invariant every earlier in Side.all[..tried] {
        has_partner(layout, reached, Edge { shard: before[at], side: earlier })
      }

      other = layout.partner(Edge { shard: reached[at], side }) else continue
      proof a_neighbor_is_in_reach(layout, first, reached, reached[at], other.shard)
      if not reached.has(other.shard) { reached.push(other.shard) }
    }

    at += 1
  }

  reached
}
