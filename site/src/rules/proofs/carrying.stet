// What becomes of the joins when a piece is turned, parted or carried to another.
part of moves

// The shard's piece is mirrored about the given row, and nothing else has moved.
spec fn is_flipped(layout: Layout, places: [Place], shard: Shard, top: Int) -> Bool {
  shard < places.size and places.size == layout.places.size and every other in 0..places.size {
    (before, after) = (layout.places[other], places[other])
    if layout.are_together(shard, other) {
      after.piece == before.piece
        and after.row == top - before.row
        and after.is_turned != before.is_turned
    } else {
      after == before
    }
  }
}

proof fn turning_makes_no_clash(layout: Layout, places: [Place], shard: Shard, top: Int) {
  require is_flipped(layout, places, shard, top)
  claim is_sound(layout.courses, places)
}

proof fn turning_keeps_joins(layout: Layout, after: Layout, shard: Shard, top: Int) {
  require after.courses == layout.courses and is_flipped(layout, after.places, shard, top)
  claim have_same_joins(layout, after)
}

spec fn are_in_one_piece(layout: Layout, members: [Shard]) -> Bool {
  (every a in members { a < layout.places.size }) and every a in members {
    every b in members { layout.are_together(a, b) }
  }
}

// The leaving shards are in a piece of their own, and nothing else has changed.
spec fn is_split(layout: Layout, places: [Place], leaving: [Shard]) -> Bool {
  places.size == layout.places.size and every shard, before in layout.places {
    places[shard] == (if leaving.has(shard) { Place { ..before, piece: -1 } } else { before })
  }
}

spec fn cuts_around(before: Layout, after: Layout, leaving: [Shard]) -> Bool {
  every a: Edge {
    every b: Edge {
      after.has_join(a, b)
        == (before.has_join(a, b) and leaving.has(a.shard) == leaving.has(b.shard))
    }
  }
}

proof fn splitting_makes_no_clash(layout: Layout, places: [Place], leaving: [Shard]) {
  require is_split(layout, places, leaving) and are_in_one_piece(layout, leaving)
  claim if is_tidy(layout) { is_sound(layout.courses, places) }
}
