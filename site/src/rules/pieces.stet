// What it means for a piece to hold together, and for a move to keep joins. This is all for claims,
// and none of it is compiled.
import ./layout { Layout }
import ./shards { Edge, Shard, Side }

pub spec fn touch(layout: Layout, a: Shard, b: Shard) -> Bool {
  any one: Side {
    any other: Side {
      layout.has_join(Edge { shard: a, side: one }, Edge { shard: b, side: other })
    }
  }
}

// A chain of this many joins leads from one shard to the other.
pub spec fn has_chain(layout: Layout, from: Shard, to: Shard, joins: Int) -> Bool {
  decreases max(joins, 0)

  if joins <= 0 { return from == to }
  any last in 0..layout.places.size {
    touch(layout, last, to) and has_chain(layout, from, last, joins - 1)
  }
}

pub spec fn are_linked(layout: Layout, from: Shard, to: Shard) -> Bool {
  any joins: Size { has_chain(layout, from, to, joins) }
}

// Each piece is named for its first shard, is held to that by joins, and has its rows start at 0.
pub spec fn is_tidy(layout: Layout) -> Bool {
  opaque

  every shard in 0..layout.places.size {
    first = layout.places[shard].piece
    0 <= first <= shard
      and layout.places[first].piece == first
      and are_linked(layout, first, shard)
      and any bottom in layout.places { bottom.piece == first and bottom.row == 0 }
  }
}

// The later layout has the same shards, and every join of the earlier one.
pub spec fn keeps_joins(before: Layout, after: Layout) -> Bool {
  after.courses == before.courses and every a: Edge {
    every b: Edge { not before.has_join(a, b) or after.has_join(a, b) }
  }
}

// There are whole pots that have every join of the layout, so no break has to be parted.
pub spec fn can_become_pots(layout: Layout) -> Bool {
  any target: Layout { target.makes_whole_pots() and keeps_joins(layout, target) }
}

// The layout has this join, or else no layout could have it along with those it has.
pub spec fn is_kept_if_possible(layout: Layout, a: Edge, b: Edge) -> Bool {
  layout.has_join(a, b)
    or not any target: Layout { keeps_joins(layout, target) and target.has_join(a, b) }
}

pub spec fn loses_only_what_it_must(before: Layout, after: Layout) -> Bool {
  every a: Edge {
    every b: Edge {
      not before.has_join(a, b) or is_kept_if_possible(after, a, b)
    }
  }
}

pub spec fn have_same_joins(one: Layout, other: Layout) -> Bool {
  keeps_joins(one, other) and keeps_joins(other, one)
}

pub spec fn has_turned(before: Layout, after: Layout, shard: Int) -> Bool {
  require 0 <= shard < before.places.size and shard < after.places.size

  before.places[shard].is_turned != after.places[shard].is_turned
}

pub spec fn turns_nothing(before: Layout, after: Layout) -> Bool {
  after.courses == before.courses
    and every shard in 0..before.places.size { not has_turned(before, after, shard) }
}

// They differ at most in the names of their pieces, and in which row each piece starts from.
pub spec fn are_same_pots(one: Layout, other: Layout) -> Bool {
  have_same_joins(one, other) and turns_nothing(one, other)
}

// The shard's pot has the same shards in both, joined the same way and standing the same way up.
pub spec fn is_same_pot(one: Layout, other: Layout, shard: Shard) -> Bool {
  require other.courses == one.courses and shard < one.places.size

  every member in 0..one.places.size {
    one.are_together(shard, member) == other.are_together(shard, member)
      and (if one.are_together(shard, member) { lies_alike(one, other, member) })
  }
}

spec fn lies_alike(one: Layout, other: Layout, shard: Shard) -> Bool {
  require other.courses == one.courses and shard < one.places.size

  not has_turned(one, other, shard) and every side: Side {
    every beyond: Edge {
      one.has_join(Edge { shard, side }, beyond) == other.has_join(Edge { shard, side }, beyond)
    }
  }
}

// How many rows the second shard is above the first.
pub spec fn rise(layout: Layout, from: Int, to: Int) -> Int {
  require 0 <= from < layout.places.size and 0 <= to < layout.places.size

  layout.places[to].row - layout.places[from].row
}

// The two shards are still in one piece, and lie as they did to each other.
pub spec fn move_as_one(before: Layout, after: Layout, a: Shard, b: Shard) -> Bool {
  require after.courses == before.courses and a < before.places.size and b < before.places.size

  is_turned = has_turned(before, after, a)
  after.are_together(a, b)
    and has_turned(before, after, b) == is_turned
    and rise(after, a, b) == (if is_turned { -rise(before, a, b) } else { rise(before, a, b) })
}

pub proof fn a_chain_is_rigid(before: Layout, after: Layout, from: Shard, to: Shard, joins: Size) {
  require keeps_joins(before, after) and from < before.places.size and to < before.places.size
  require has_chain(before, from, to, joins)
  claim move_as_one(before, after, from, to) and has_chain(after, from, to, joins)
  decreases joins

  if joins > 0 {
    prove every last in 0..before.places.size {
      if touch(before, last, to) and has_chain(before, from, last, joins - 1) {
        move_as_one(before, after, from, to) and has_chain(after, from, to, joins)
      }
    } by {
      a_chain_is_rigid(before, after, from, last, joins - 1)
      a_join_is_rigid(before, after, last, to)
    }
  }
}

proof fn a_join_is_rigid(before: Layout, after: Layout, a: Shard, b: Shard) {
  require keeps_joins(before, after) and touch(before, a, b)
  claim move_as_one(before, after, a, b) and touch(after, a, b)
}

pub proof fn links_are_rigid(before: Layout, after: Layout, from: Shard, to: Shard) {
  require keeps_joins(before, after) and from < before.places.size and to < before.places.size
  require are_linked(before, from, to)
  claim move_as_one(before, after, from, to) and are_linked(after, from, to)

  prove every joins: Size {
    if has_chain(before, from, to, joins) {
      move_as_one(before, after, from, to) and has_chain(after, from, to, joins)
    }
  } by {
    a_chain_is_rigid(before, after, from, to, joins)
  }
}

// So long as its joins are kept, a piece can only be carried or turned over.
pub proof fn pieces_are_rigid(before: Layout, after: Layout) {
  require is_tidy(before) and keeps_joins(before, after)
  claim every a in 0..before.places.size {
    every b in 0..before.places.size {
      if before.are_together(a, b) { move_as_one(before, after, a, b) }
    }
  }

  prove every shard in 0..before.places.size {
    move_as_one(before, after, before.places[shard].piece, shard)
  } by {
    links_are_rigid(before, after, before.places[shard].piece, shard)
  }
}

pub proof fn the_same_joins_make_the_same_pieces(one: Layout, other: Layout) {
  require is_tidy(one) and is_tidy(other) and have_same_joins(one, other)
  claim every shard in 0..one.places.size {
    one.places[shard].piece == other.places[shard].piece
      and (has_turned(one, other, shard) or one.places[shard] == other.places[shard])
  }

  claim every a in 0..one.places.size {
    every b in 0..one.places.size {
      if one.are_together(a, b) { move_as_one(one, other, a, b) }
    }
  }

  pieces_are_rigid(one, other)
  pieces_are_rigid(other, one)
  prove every shard in 0..one.places.size { one.places[shard].piece == other.places[shard].piece }
}

// The page compares layouts with `==`, so it matters that the same pots are never written two ways.
pub proof fn tidy_layouts_are_unique(one: Layout, other: Layout) {
  require is_tidy(one) and is_tidy(other) and are_same_pots(one, other)
  claim one == other

  the_same_joins_make_the_same_pieces(one, other)
}

pub proof fn touching_is_mutual(layout: Layout) {
  claim every a in 0..layout.places.size {
    every b in 0..layout.places.size { touch(layout, a, b) == touch(layout, b, a) }
  }
}

proof fn a_chain_begins_with_a_join(layout: Layout, from: Shard, to: Shard, joins: Size) {
  require has_chain(layout, from, to, joins) and from != to
  claim (any next in 0..layout.places.size { touch(layout, from, next) })
    and any last in 0..layout.places.size { touch(layout, last, to) }
  decreases joins

  prove every last in 0..layout.places.size {
    if joins > 0 and last != from and has_chain(layout, from, last, joins - 1) {
      any next in 0..layout.places.size { touch(layout, from, next) }
    }
  } by {
    a_chain_begins_with_a_join(layout, from, last, joins - 1)
  }
}

pub proof fn a_shard_with_no_joins_is_alone(layout: Layout, shard: Shard) {
  require is_tidy(layout) and shard < layout.places.size
  require every other in 0..layout.places.size { not touch(layout, shard, other) }
  claim every other in 0..layout.places.size {
    layout.are_together(shard, other) == (other == shard)
  }

  touching_is_mutual(layout)
  prove every other in 0..layout.places.size {
    every joins: Size {
      if other != shard {
        not has_chain(layout, shard, other, joins) and not has_chain(layout, other, shard, joins)
      }
    }
  } by {
    if has_chain(layout, shard, other, joins) {
      a_chain_begins_with_a_join(layout, shard, other, joins)
    }
  }

  prove layout.places[shard].piece == shard
}
