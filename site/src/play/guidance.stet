// The line under the tray, which says how things stand and what to do next.
import ../rules/layout { Layout }
import ./game { Game }
import ./words

pub fn guidance(game: Game, layout: Layout) -> Text {
  pieces = layout.pieces().size
  if pieces == layout.places.size {
    return "Drag a shard against one that it fits. Double-click to turn it over."
  }

  number = game.number_of(layout) else return unfinished(layout)
  next = if game.found.size < game.assemblies().size {
    "But it isn't the only way."
  } else {
    "But did it exist?"
  }

  "Reconstruction {number} makes {words.pots(layout)}. {next}"
}

fn unfinished(layout: Layout) -> Text {
  open = layout.edges().filter(edge => layout.partner(edge) is none)
  if open.all(
    edge => layout.course(edge.shard)
        .end(edge.side)
        .map(end => end.can_be_rim() or end.can_be_foot())
      == true
  ) {
    return "Nearly there, but a pot has to stand on a base or a narrow collar. Turn one over, or join it to another."
  }

  "{layout.pieces().size.with_noun("piece", "pieces")} on the tray. Keep joining until every shard is in a whole pot."
}
