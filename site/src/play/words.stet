// The sentences in which the page reports readings and what follows from them.
import ../rules/evidence { Neighbor }
import ../rules/layout { Layout }
import ./game { Game }

pub fn pots(layout: Layout) -> Text {
  match layout.pieces().size {
    1 => "one pot"
    2 => "two pots"
    3 => "three pots"
    count => "{count} pots"
  }
}

pub fn neighbor_name(game: Game, neighbor: Neighbor) -> Text {
  match neighbor {
    :edge(other) => game.letter(other.shard)
    :rim => "Rim"
    :foot => "Foot"
  }
}
