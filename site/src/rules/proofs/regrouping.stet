// Sorting shards into pieces changes no join.
part of moves

spec fn has_partner(layout: Layout, reached: [Shard], edge: Edge) -> Bool {
  every other: Edge { not layout.has_join(edge, other) or reached.has(other.shard) }
}

spec fn has_all_that_touch(layout: Layout, reached: [Shard], shard: Shard) -> Bool {
  every other in 0..layout.places.size { not touch(layout, shard, other) or reached.has(other) }
}

// These are all the shards that joins lead to from the first.
spec fn is_piece(layout: Layout, first: Shard, piece: [Shard]) -> Bool {
  piece.has(first) and every shard in piece {
    shard < layout.places.size
      and are_linked(layout, first, shard)
      and has_all_that_touch(layout, piece, shard)
  }
}

spec fn are_in_reach(layout: Layout, first: Shard, reached: [Shard]) -> Bool {
  every shard in reached {
    shard < layout.places.size
      and any joins in 0..reached.size { has_chain(layout, first, shard, joins) }
  }
}

proof fn a_neighbor_is_in_reach(
  layout: Layout,
  first: Shard,
  reached: [Shard],
  last: Shard,
  next: Shard,
) {
  require are_in_reach(layout, first, reached) and reached.has(last) and touch(layout, last, next)
  claim any joins in 0..reached.size + 1 { has_chain(layout, first, next, joins) }

  prove every joins in 0..reached.size {
    if has_chain(layout, first, last, joins) { has_chain(layout, first, next, joins + 1) }
  }
}

// No join leads out of the set.
spec fn is_closed(layout: Layout, members: Set<Shard>) -> Bool {
  every a in 0..layout.places.size {
    every b in 0..layout.places.size { not touch(layout, a, b) or members.has(a) == members.has(b) }
  }
}

proof fn chains_stay_out(layout: Layout, members: Set<Shard>, from: Shard, to: Shard, joins: Size) {
  require is_closed(layout, members) and has_chain(layout, from, to, joins)
  claim members.has(from) == members.has(to)
  decreases joins

  if joins > 0 {
    prove every last in 0..layout.places.size {
      if has_chain(layout, from, last, joins - 1) { members.has(from) == members.has(last) }
    } by {
      chains_stay_out(layout, members, from, last, joins - 1)
    }
  }
}

proof fn a_new_piece_is_apart(layout: Layout, done: Set<Shard>, first: Shard, piece: [Shard]) {
  require is_closed(layout, done) and not done.has(first) and first < layout.places.size
  require every shard in piece {
    shard < layout.places.size and are_linked(layout, first, shard)
  }

  claim every shard in piece { not done.has(shard) and layout.are_together(first, shard) }

  prove every shard in piece { layout.are_together(first, shard) } by {
    links_are_rigid(layout, layout, first, shard)
  }

  prove every shard in piece {
    every joins: Size {
      if has_chain(layout, first, shard, joins) { not done.has(shard) }
    }
  } by {
    chains_stay_out(layout, done, first, shard, joins)
  }
}

// The shard has been given the name of its piece's first shard, and has been lowered with it.
spec fn is_renamed(layout: Layout, tidied: [Place], shard: Shard) -> Bool {
  require tidied.size == layout.places.size and shard < tidied.size

  first = tidied[shard].piece
  0 <= first <= shard
    and tidied[first].piece == first
    and are_linked(layout, first, shard)
    and layout.are_together(first, shard)
    and tidied[shard].is_turned == layout.places[shard].is_turned
    and tidied[shard].row - tidied[first].row == rise(layout, first, shard)
}

spec fn is_lowered(before: Place, after: Place, piece: Int, rows: Int) -> Bool {
  after.piece == piece and after.row == before.row - rows and after.is_turned == before.is_turned
}

spec fn is_done(layout: Layout, places: [Place], done: Set<Shard>, shard: Shard) -> Bool {
  require places.size == layout.places.size and shard < places.size

  piece = places[shard].piece
  is_renamed(layout, places, shard)
    and done.has(piece)
    and (any bottom in 0..places.size {
      done.has(bottom) and places[bottom].piece == piece and places[bottom].row == 0
    })
    and every other in 0..places.size {
      not touch(layout, shard, other) or places[other].piece == piece
    }
}

spec fn is_regrouped_so_far(layout: Layout, places: [Place], done: Set<Shard>) -> Bool {
  places.size == layout.places.size and is_closed(layout, done) and every shard in 0..places.size {
    not done.has(shard) or is_done(layout, places, done, shard)
  }
}

spec data Progress { places: [Place], done: Set<Shard> }

spec fn has_renamed(
  layout: Layout,
  before: Progress,
  after: Progress,
  piece: [Shard],
  first: Shard,
  rows: Int,
) -> Bool {
  before.places.size == layout.places.size
    and after.places.size == layout.places.size
    and (every shard: Shard {
      after.done.has(shard) == (before.done.has(shard) or piece.has(shard))
    })
    and every shard in 0..layout.places.size {
      if piece.has(shard) {
        is_lowered(layout.places[shard], after.places[shard], first, rows)
      } else {
        after.places[shard] == before.places[shard]
      }
    }
}

proof fn one_more_piece_is_done(
  layout: Layout,
  before: Progress,
  after: Progress,
  piece: [Shard],
  first: Shard,
  rows: Int,
) {
  require is_regrouped_so_far(layout, before.places, before.done) and is_piece(layout, first, piece)
  require not before.done.has(first) and every shard in 0..first { before.done.has(shard) }
  require has_renamed(layout, before, after, piece, first, rows)
  require any shard in piece { layout.places[shard].row == rows }
  claim is_regrouped_so_far(layout, after.places, after.done)

  touching_is_mutual(layout)
  a_new_piece_is_apart(layout, before.done, first, piece)
  prove is_closed(layout, after.done)
  prove every shard in 0..layout.places.size {
    if piece.has(shard) { is_done(layout, after.places, after.done, shard) }
  } by {
    prove not before.done.has(shard) and first <= shard
    prove is_renamed(layout, after.places, shard)
    prove any bottom in 0..layout.places.size {
      piece.has(bottom) and after.places[bottom].piece == first and after.places[bottom].row == 0
    }
  }

  prove every shard in 0..layout.places.size {
    if before.done.has(shard) { is_done(layout, after.places, after.done, shard) }
  } by {
    done_shards_stay_done(layout, before, after, shard)
  }
}

proof fn done_shards_stay_done(layout: Layout, before: Progress, after: Progress, shard: Shard) {
  require before.places.size == layout.places.size and after.places.size == layout.places.size
  require shard < layout.places.size and before.done.has(shard)
  require is_done(layout, before.places, before.done, shard) and is_closed(layout, before.done)
  require every other in 0..layout.places.size {
    if before.done.has(other) {
      after.done.has(other) and after.places[other] == before.places[other]
    }
  }

  claim is_done(layout, after.places, after.done, shard)
}

spec fn is_regrouping(layout: Layout, tidied: [Place]) -> Bool {
  tidied.size == layout.places.size and every shard in 0..tidied.size {
    is_renamed(layout, tidied, shard)
      and (any bottom in tidied { bottom.piece == tidied[shard].piece and bottom.row == 0 })
      and every other in 0..tidied.size {
        not touch(layout, shard, other) or tidied[other].piece == tidied[shard].piece
      }
  }
}

proof fn regrouping_makes_no_clash(layout: Layout, tidied: [Place]) {
  require is_regrouping(layout, tidied)
  claim is_sound(layout.courses, tidied)
}

proof fn regrouping_keeps_joins(layout: Layout, after: Layout) {
  require after.courses == layout.courses and is_regrouping(layout, after.places)
  claim is_tidy(after) and have_same_joins(layout, after) and turns_nothing(layout, after)

  prove every a: Edge {
    every b: Edge {
      if layout.has_join(a, b) { after.has_join(a, b) }
    }
  }

  prove every shard in 0..after.places.size {
    are_linked(after, after.places[shard].piece, shard)
  } by {
    links_are_rigid(layout, after, after.places[shard].piece, shard)
  }
}
