// Before the report is in, only the results may say anything about the originals.
import ../art/geometry { point }
import ../art/shapes { shapes_of }
import ../helpers { truth_of }
import ../rules/catalog { Case }
import ./bench { Bench, Felt }
import ./game { Game }

data Deal { game: Game, bench: Bench, truth: Size }

fn deals(case: Case) -> List<Deal> {
  felt = Felt { size: point(960.0, 520.0), shapes: shapes_of(case.courses()) }
  List.filled_by(1000, seed => {
    game = Game(case, seed)
    Deal { bench: felt.scatter(case.courses(), game.order, game.seed), truth: truth_of(game), game }
  })
}

// Letter 0 is A.
fn Deal.is_dot_down(self, letter: Size) -> Bool {
  @bench.layout.places[@game.order[letter]].is_turned
}

test "the Well is the jar about half of the time, whichever way up any letter starts" {
  all = deals(:well)
  for letter in 0..8 {
    for is_down in [true, false] {
      alike = all.filter(deal => deal.is_dot_down(letter) == is_down)
      expect 40 <= 100 * alike.count(deal => deal.truth == 0) / alike.size < 60
    }
  }
}

test "any of the Kiln's twelve can be the originals, whichever way up A starts" {
  all = deals(:kiln)
  for is_down in [true, false] {
    alike = all.filter(deal => deal.is_dot_down(0) == is_down)
    expect Set.of(alike.map(deal => deal.truth)).size == 12
  }
}
