// A game is saved as its seed and what the player did, and is restored by doing that again, so
// nothing that's saved can get round the rules.
import json { Json }
import ../rules/catalog { Case }
import ../rules/lab { Test }
import ../rules/layout { Layout, Place }
import ../rules/moves
import ../rules/pieces { is_tidy }
import ./bench { dealt_layout }
import ./game { Game }

pub data SavedGame {
  case: Case,
  seed: Int,
  tests: List<Test> = [],
  found: List<Size> = [],
  places: List<Place> = [],
  // This is false in older saves, whose loose shards lie in a way that can give the originals away.
  is_dealt_fairly: Bool = false,
  // This is none until the report is in.
  cited: List<Test>? = none,
}

SavedGame is Json

pub fn SavedGame.new(game: Game, layout: Layout) -> SavedGame {
  SavedGame {
    case: game.case,
    seed: game.seed,
    tests: game.inquiry.findings.map(finding => finding.test),
    found: game.found,
    places: layout.places,
    is_dealt_fairly: true,
    cited: game.inquiry.report.map(report => report.cited.map(finding => finding.test)),
  }
}

// Whatever the rules refuse is left out. The layout is none if no shard has been moved.
pub fn SavedGame.restore(self) -> (Game, Layout?) {
  claim if result.1 is some(layout) { is_tidy(layout) }

  var game = Game(@case, @seed)
  for test in @tests {
    if test.shard < game.order.size {
      _ = game.inquiry.run(test) catch _ { continue }
    }
  }

  for assembly in @found {
    if assembly < game.assemblies().size { game.note(copy game.assemblies()[assembly]) }
  }

  kept = moves.regrouped(game.assemblies()[0], @places) else return (game, none)
  layout = if @is_dealt_fairly { kept } else { with_loose_shards_as_dealt(game, kept) }
  game.note(layout)
  if @cited is some(cited) {
    _ = game.inquiry.submit(layout, cited) catch _ { return (game, layout) }
  }

  (game, layout)
}

fn with_loose_shards_as_dealt(game: Game, take layout: Layout) -> Layout {
  dealt = dealt_layout(layout.courses, game.order, game.seed)
  for shard in game.order {
    is_loose = layout.piece_of(shard).size == 1
    if is_loose and layout.places[shard].is_turned != dealt.places[shard].is_turned {
      layout = moves.turned(layout, shard)
    }
  }

  layout
}

// If two games are of one tray, the first counts.
pub fn games_by_case(games: [SavedGame]) -> Map<Case, SavedGame> {
  var found = Map<Case, SavedGame>()
  for game in games { _ = found.get_or_insert(game.case, game) }
  found
}
