// The pots are whole just when each edge is joined, or can stay open.
part of layout

spec fn Layout.is_finished(self, edge: Edge) -> Bool {
  edge.shard < @places.size and (not @is_open(edge) or @can_stay_open(edge))
}

spec fn Layout.has_only_finished_edges(self) -> Bool {
  every edge: Edge { edge.shard >= @places.size or @is_finished(edge) }
}

proof fn finished_halves_meet(layout: Layout, course: Int) {
  require 0 <= course < layout.courses.size and layout.has_only_finished_edges()
  claim layout.places[2 * course + 1] == layout.ring(course)

  spec edge = Edge { shard: 2 * course, side: :inner }
  prove layout.is_finished(edge)
  prove every other: Edge {
    if layout.has_join(edge, other) { layout.places[2 * course + 1] == layout.ring(course) }
  }
}

proof fn finished_edges_make_a_pot(layout: Layout, course: Int) {
  require 0 <= course < layout.courses.size and layout.has_only_finished_edges()
  claim layout.is_in_a_pot(course)

  finished_halves_meet(layout, course)
  spec place = layout.ring(course)
  spec top = Edge { shard: 2 * course, side: place.side_facing(:up) }
  spec bottom = Edge { shard: 2 * course, side: place.side_facing(:down) }
  prove layout.is_finished(top) and layout.is_finished(bottom)
  prove every other: Edge {
    if other.shard < layout.places.size {
      layout.ring(other.shard / 2) == layout.places[other.shard]
    }
  } by {
    finished_halves_meet(layout, other.shard / 2)
  }

  prove layout.is_open(top) or layout.has_ring(place.piece, place.row + 1)
  prove layout.is_open(bottom) or (place.row > 0 and layout.has_ring(place.piece, place.row - 1))
}

proof fn a_pot_has_finished_edges(layout: Layout, edge: Edge) {
  require layout.makes_whole_pots() and edge.shard < layout.places.size
  claim layout.is_finished(edge)

  spec course = edge.shard / 2
  spec place = layout.places[edge.shard]
  if edge.side == :inner {
    prove layout.has_join(edge, Edge { shard: 2 * course, side: :inner })
      or layout.has_join(edge, Edge { shard: 2 * course + 1, side: :inner })
  } else {
    spec is_up = layout.facing(edge) == :up
    prove every next in 0..layout.courses.size {
      if layout.ring(next).piece == place.piece
          and layout.ring(next).row == place.row + (if is_up { 1 } else { -1 }) {
        not layout.is_open(edge)
      }
    } by {
      spec side = layout.ring(next).side_facing(if is_up { :down } else { :up })
      prove layout.has_join(edge, Edge { shard: 2 * next, side })
        or layout.has_join(edge, Edge { shard: 2 * next + 1, side })
    }
  }
}

proof fn whole_means_finished(layout: Layout) {
  claim layout.makes_whole_pots() == layout.has_only_finished_edges()

  if layout.makes_whole_pots() {
    prove every edge: Edge {
      if edge.shard < layout.places.size { layout.is_finished(edge) }
    } by {
      a_pot_has_finished_edges(layout, edge)
    }
  } else if layout.has_only_finished_edges() {
    prove every course in 0..layout.courses.size { layout.is_in_a_pot(course) } by {
      finished_edges_make_a_pot(layout, course)
    }
  }
}

pub proof fn tidying_keeps_pots_whole(whole: Layout, tidy: Layout) {
  require whole.makes_whole_pots() and is_tidy(tidy) and are_same_pots(whole, tidy)
  claim tidy.makes_whole_pots()

  whole_means_finished(whole)
  whole_means_finished(tidy)
  pieces_are_rigid(tidy, whole)
  prove every shard in 0..tidy.places.size { tidy.places[shard].row <= whole.places[shard].row }
}
