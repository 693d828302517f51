// The line under the tray, which says how things stand and what to do next.
import ../rules/lab { Finding, Method, Test }
import ../rules/layout { Layout }
import ../rules/moves
import ../rules/pieces { can_become_pots, is_tidy }
import ../rules/shards { Edge, Shard }
import ../rules/tray { Tray }
import ./game { Game }
import ./words

pub fn guidance(
  game: Game,
  layout: Layout,
  just_joined: Edge? = none,
  is_touch: Bool = false,
) -> Text {
  // A ruling that takes several results is given as its join is made, whatever else could be said.
  if just_joined is some(edge)
      and ruling_on(game, layout, edge) is some(ruling)
      and ruling.named.size > 1 {
    return about_join(game, ruling)
  }

  if game.number_of(layout) is some(number) { return about_reconstruction(game, layout, number) }
  if refuted_join(game, layout) is some(sentence) { return sentence }

  pieces = layout.pieces().size
  if pieces == layout.places.size {
    turning = if is_touch {
      "Tap it, then press Turn over to flip it."
    } else {
      "Double-click to turn it over."
    }

    return "Drag a shard against one that it fits. {turning}"
  }

  match advice(game.inquiry.tray, layout) {
    :nearly_there => "Nearly there, but a pot has to stand on a dark base or a plain, flat collar. Turn one over, or join two."
    :keep_joining => "{pieces.with_noun("piece", "pieces")} on the tray. Keep joining until every shard is in a whole pot."
    :dead_end => "These pieces can't all become whole pots. Part a break, and try another join."
  }
}

type Advice = nearly_there | keep_joining | dead_end

// A wrong join isn't given away while a jagged edge is open and there's still something to join.
fn advice(tray: Tray, layout: Layout) -> Advice {
  require layout.courses == tray.assemblies[0].courses

  // It's never nearly there if a break has to be parted, and never a dead end unless one has.
  claim if result == :nearly_there { can_become_pots(layout) }
  claim if result == :dead_end { not can_become_pots(layout) }

  // If a break has to be parted, it only says to keep joining while two pieces still fit.
  claim if result == :keep_joining and is_tidy(layout) and not can_become_pots(layout) {
    any moving: Edge {
      any fixed: Edge { moves.can_join(layout, moving, fixed) }
    }
  }

  looks_finished =
    layout.edges().all(edge => layout.partner(edge) is not none or could_end_a_pot(layout, edge))
  can_finish = tray.can_finish(layout)
  if looks_finished {
    return if can_finish { :nearly_there } else { :dead_end }
  }

  if can_finish or moves.has_join_left(layout) { :keep_joining } else { :dead_end }
}

fn could_end_a_pot(layout: Layout, edge: Edge) -> Bool {
  end = layout.course(edge.shard).end(edge.side) else return false
  end.can_be_rim() or end.can_be_foot()
}

// Of the joins that are ruled out, this names the first that takes the fewest results.
fn refuted_join(game: Game, layout: Layout) -> Text? {
  rulings = layout.edges().filter_map(edge => ruling_on(game, layout, edge))
  about_join(game, try rulings.min_by(ruling => ruling.named.size))
}

data Ruling { one: Shard, other: Shard, named: List<Finding> }

// This is none unless the edge has been joined, and that join is ruled out.
fn ruling_on(game: Game, layout: Layout, edge: Edge) -> Ruling? {
  beyond = try layout.partner(edge)
  :ruled_out(named) = game.status(edge, :edge(beyond)) else return none
  Ruling { one: min(edge.shard, beyond.shard), other: max(edge.shard, beyond.shard), named }
}

fn about_join(game: Game, ruling: Ruling) -> Text {
  "The join of {game.letter(ruling.one)} and {game.letter(ruling.other)} is ruled out by {words.grounds(game, ruling.named)}."
}

fn about_reconstruction(game: Game, layout: Layout, number: Int) -> Text {
  if game.objection(layout) is some(finding) {
    return "Reconstruction {number} is ruled out by {words.citation(game, finding)}."
  }

  next = if game.inquiry.standing(game.inquiry.findings).size == 1 {
    "It's the only one left, so submit it."
  } else if not can_test(game) {
    "You can't afford to rule out its rivals, but you can submit your best guess."
  } else if game.found.size == 1 {
    "But it isn't the only way. Select a shard, part a break and try another."
  } else {
    "Did it exist? Test a shard that the reconstructions disagree about."
  }

  "Reconstruction {number} makes {words.pots(layout)}. {next}"
}

fn can_test(game: Game) -> Bool {
  game.order.any(
    shard => Method.all.any(method => game.inquiry.refusal(Test { shard, method }) is none)
  )
}

pub proof fn guidance_ignores_the_originals(
  one: Game,
  other: Game,
  layout: Layout,
  just_joined: Edge?,
  is_touch: Bool,
) {
  require one.looks_like(other)
  claim guidance(one, layout, just_joined, is_touch)
    == guidance(other, layout, just_joined, is_touch)
}
