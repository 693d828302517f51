// A join is refused only if no layout could have it along with the joins that are already made.
part of moves

// Whether the join needs the moving piece to be turned over.
spec fn is_inverted(layout: Layout, moving: Edge, fixed: Edge) -> Bool {
  require moving.shard < layout.places.size and fixed.shard < layout.places.size

  (one, other) = (layout.places[moving.shard], layout.places[fixed.shard])
  (one.is_turned == other.is_turned) == (moving.side != :inner and moving.side == fixed.side)
}

// Where the join would put a shard of the moving piece, in rows above the fixed shard.
spec fn landing(layout: Layout, moving: Edge, fixed: Edge, shard: Shard) -> Int {
  require moving.shard < layout.places.size and fixed.shard < layout.places.size
  require shard < layout.places.size

  step = match layout.facing(fixed) {
    :up => 1
    :down => -1
    :across => 0
  }

  above = rise(layout, moving.shard, shard)
  step + (if is_inverted(layout, moving, fixed) { -above } else { above })
}

// Whether the join would put `a`, of the moving piece, in the way of `b`, of the fixed one.
spec fn would_clash(layout: Layout, moving: Edge, fixed: Edge, a: Shard, b: Shard) -> Bool {
  require moving.shard < layout.places.size and fixed.shard < layout.places.size
  require a < layout.places.size and b < layout.places.size

  is_a_turned = layout.places[a].is_turned != is_inverted(layout, moving, fixed)
  is_b_turned = layout.places[b].is_turned
  gap = landing(layout, moving, fixed, a) - rise(layout, fixed.shard, b)
  is_same_column = (a % 2 == b % 2) == (is_a_turned == is_b_turned)
  if a / 2 == b / 2 { return gap != 0 or is_same_column }
  (one, other) = (layout.courses[a / 2], layout.courses[b / 2])
  gap == 0
    or (is_same_column
      and gap == 1
      and not top_end(other, is_b_turned).fits(bottom_end(one, is_a_turned)))
    or (is_same_column
      and gap == -1
      and not top_end(one, is_a_turned).fits(bottom_end(other, is_b_turned)))
}

proof fn no_possible_join_is_refused(layout: Layout, moving: Edge, fixed: Edge) {
  claim every target: Layout {
    if is_tidy(layout) and keeps_joins(layout, target) and target.has_join(moving, fixed) {
      layout.are_together(moving.shard, fixed.shard) or can_join(layout, moving, fixed)
    }
  } by {
    if not layout.are_together(moving.shard, fixed.shard) {
      any_join_that_could_be_made_is_allowed(layout, moving, fixed, target)
    }
  }
}

proof fn any_join_that_could_be_made_is_allowed(
  layout: Layout,
  moving: Edge,
  fixed: Edge,
  target: Layout,
) {
  require is_tidy(layout) and keeps_joins(layout, target) and target.has_join(moving, fixed)
  require not layout.are_together(moving.shard, fixed.shard)
  claim can_join(layout, moving, fixed)

  only_edges_that_fit_are_joined(target, moving, fixed)
  pieces_are_rigid(layout, target)
  prove every a in 0..layout.places.size {
    every b in 0..layout.places.size {
      if layout.are_together(moving.shard, a) and layout.are_together(fixed.shard, b) {
        not would_clash(layout, moving, fixed, a, b)
      }
    }
  } by {
    a_pair_that_can_meet_has_no_clash(layout, moving, fixed, target, a, b)
  }
}

proof fn a_pair_that_can_meet_has_no_clash(
  layout: Layout,
  moving: Edge,
  fixed: Edge,
  target: Layout,
  a: Shard,
  b: Shard,
) {
  require target.courses == layout.courses and target.has_join(moving, fixed)
  require a < layout.places.size and b < layout.places.size and a != b
  require move_as_one(layout, target, moving.shard, a)
    and move_as_one(layout, target, fixed.shard, b)
  require has_turned(layout, target, moving.shard)
    == (has_turned(layout, target, fixed.shard) != is_inverted(layout, moving, fixed))
  claim not would_clash(layout, moving, fixed, a, b)
}

// The moving piece has been brought up against the fixed one, and no other has moved.
spec fn is_brought(layout: Layout, moving: Edge, fixed: Edge, places: [Place]) -> Bool {
  moving.shard < places.size
    and fixed.shard < places.size
    and places.size == layout.places.size
    and every shard in 0..places.size { is_in_place(layout, moving, fixed, places, shard) }
}

spec fn is_in_place(
  layout: Layout,
  moving: Edge,
  fixed: Edge,
  places: [Place],
  shard: Shard,
) -> Bool {
  require moving.shard < places.size and fixed.shard < places.size and shard < places.size
  require places.size == layout.places.size

  (before, after, anchor) = (layout.places[shard], places[shard], places[fixed.shard])
  if layout.are_together(moving.shard, shard) {
    after.piece == layout.places[fixed.shard].piece
      and after.row == anchor.row + landing(layout, moving, fixed, shard)
      and after.is_turned == (before.is_turned != is_inverted(layout, moving, fixed))
  } else if layout.are_together(fixed.shard, shard) {
    after.piece == before.piece
      and after.row == anchor.row + rise(layout, fixed.shard, shard)
      and after.is_turned == before.is_turned
  } else {
    after == before
  }
}

proof fn bringing_makes_no_clash(layout: Layout, moving: Edge, fixed: Edge, places: [Place]) {
  require is_brought(layout, moving, fixed, places) and can_join(layout, moving, fixed)
  claim is_sound(layout.courses, places)
}

proof fn bringing_makes_the_join(layout: Layout, moving: Edge, fixed: Edge, after: Layout) {
  require after.courses == layout.courses and is_brought(layout, moving, fixed, after.places)
  require fit(layout, moving, fixed) and not layout.are_together(moving.shard, fixed.shard)
  claim after.has_join(moving, fixed) and keeps_joins(layout, after)
  claim joins_only(layout, after, moving.shard, fixed.shard)
}

// Turning the moving piece first, and then bringing it straight up, puts it where it should land.
proof fn aligning_is_enough(
  layout: Layout,
  aligned: Layout,
  moving: Edge,
  fixed: Edge,
  places: [Place],
) {
  require is_tidy(layout) and is_tidy(aligned) and have_same_joins(layout, aligned)
  require moving.shard < layout.places.size and fixed.shard < layout.places.size
  require not layout.are_together(moving.shard, fixed.shard)
  require every shard in 0..layout.places.size {
    has_turned(layout, aligned, shard)
      == (is_inverted(layout, moving, fixed) and layout.are_together(moving.shard, shard))
  }

  require if not aligned.are_together(moving.shard, fixed.shard)
      and not is_inverted(aligned, moving, fixed) {
    is_brought(aligned, moving, fixed, places)
  }

  claim is_brought(layout, moving, fixed, places)

  the_same_joins_make_the_same_pieces(layout, aligned)
}

proof fn loose_shards_can_be_joined(layout: Layout, moving: Edge, fixed: Edge) {
  require is_tidy(layout) and moving.shard < layout.places.size and fixed.shard < layout.places.size
  require fit(layout, moving, fixed)
  require every other in 0..layout.places.size {
    not touch(layout, moving.shard, other) and not touch(layout, fixed.shard, other)
  }

  claim can_join(layout, moving, fixed)

  a_shard_with_no_joins_is_alone(layout, moving.shard)
  a_shard_with_no_joins_is_alone(layout, fixed.shard)
}

// Two edges of one piece that don't meet now never will, so long as it holds together.
proof fn a_piece_gains_no_joins_within(layout: Layout, a: Edge, b: Edge) {
  require is_tidy(layout) and a.shard < layout.places.size and b.shard < layout.places.size
  claim every target: Layout {
    if layout.are_together(a.shard, b.shard)
        and keeps_joins(layout, target)
        and target.has_join(a, b) {
      layout.has_join(a, b)
    }
  } by {
    pieces_are_rigid(layout, target)
  }
}
