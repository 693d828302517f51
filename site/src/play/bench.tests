import ../rules/catalog { Case, six_trays }
import ../rules/codes { Code }
import ../rules/samples { Pick }
import ../rules/shards { Side }
import ./grip { Grip }

fn scattered(felt: Felt, case: Case, seed: Int) -> Bench {
  felt.scatter(case.courses(), Layout.loose(case.courses()).shards(), seed)
}

// Every shard is on the felt, lies as its piece requires, and has no stranger over its center.
fn expect_tidy(felt: Felt, bench: Bench) {
  layout = bench.layout
  all = felt.bounds(bench, layout.shards())
  expect all.low.x > 0.0
    and all.low.y > 0.0
    and all.high.x < felt.size.x
    and all.high.y < felt.size.y
  origins =
    layout.shards().map(shard => bench.spots[shard].minus(offset(layout, felt.shapes, shard)))
  for a in layout.shards() {
    label = Bounds.around([bench.spots[a]]).grown(1.0)
    for b in layout.shards() {
      if layout.are_together(a, b) {
        expect origins[a].minus(origins[b]).length() < 0.001
      } else {
        expect felt.bounds(bench, [b]).overlap(label) == 0.0
      }
    }
  }
}

test "every tray and every assembly fits on a wide felt and on a tall one" {
  expect_to_fit(each(six_trays))
}

test "so does any crate, and each of its assemblies" (code: Code) { expect_to_fit(:crate(code)) }

fn expect_to_fit(case: Case) {
  felt = Felt(each(FeltSize.all), case.courses())
  expect_tidy(felt, scattered(felt, case, 1))
  for layout in case.tray().assemblies { expect_tidy(felt, felt.arrange(layout)) }
}

test "every deal starts loose, with some shard upside down" {
  courses = each(six_trays).courses()
  for seed in 0..500 {
    layout = dealt_layout(courses, Layout.loose(courses).shards(), seed)
    expect layout.pieces().size == layout.places.size
    expect layout.places.any(place => place.is_turned)
  }
}

test "a shard that's dropped near its mate joins it, and one that's dropped farther off doesn't" {
  felt = Felt(:wide, Case.well.courses())
  bench = scattered(felt, :well, each(1, 2, 3))
  grip = Grip(felt, bench, 0)
  landing = grip.landings.first_where(one => one.fixed.side == :inner) else panic("it has a mate")
  expect grip.drop(felt, bench, landing.shift.plus(point(20.0, -20.0))).layout.piece_of(0) == [0, 1]
  expect grip.drop(felt, bench, landing.shift.plus(point(0.0, 50.0))).layout == bench.layout
}

test "joining an edge that's taken undoes its join first" {
  felt = Felt(:wide, Case.cellar.courses())
  bench = felt.arrange(Case.cellar.tray().assemblies[0])
  expect bench.layout.pieces() == [[0, 1, 2, 3], [4, 5, 6, 7, 8, 9]]
  after = felt.rejoin(bench, Edge { shard: 8, side: :plain }, Edge { shard: 3, side: :plain })
  expect after.layout.pieces() == [[0, 1], [2, 3, 8, 9], [4, 5, 6, 7]]
}

test "any edges that fit can be joined, from any reconstruction" {
  case = each(six_trays)
  felt = Felt(:wide, case.courses())
  for layout in case.tray().assemblies {
    for moving in layout.edges() {
      for fixed in moves.fitting(layout, moving) {
        expect felt.rejoin(felt.arrange(layout), moving, fixed).layout.are_joined(moving, fixed)
      }
    }
  }
}

type Move =
  | drag(Pick, Pick, Pick)
  | join(Pick, Pick)
  | rejoin(Pick, Pick)
  | turn(Pick)
  | lift(Pick)
  | part(Pick, Side)

test "the bench stays tidy through any moves" (case: Case, steps: List<Move>) { play(case, steps) }

fn play(case: Case, steps: [Move]) {
  felt = Felt(:wide, case.courses())
  var bench = scattered(felt, case, 7)
  count = bench.spots.size
  for move in steps {
    bench = match move {
      :drag(pick, x, y) =>
        Grip(felt, bench, pick % count).drop(felt, bench, point(F64(x - 500), F64(y - 500)))
      :join(pick, choice) => {
        grip = Grip(felt, bench, pick % count)
        if grip.landings.is_empty() { continue }
        grip.drop(felt, bench, grip.landings[choice % grip.landings.size].shift)
      }
      :rejoin(pick, choice) => {
        moving = bench.layout.edges()[pick % (3 * count)]
        fits = moves.fitting(bench.layout, moving)
        if fits.is_empty() { continue }
        fixed = fits[choice % fits.size]
        after = felt.rejoin(bench, moving, fixed)
        expect after.layout.places[fixed.shard].is_turned
          == bench.layout.places[fixed.shard].is_turned
        after
      }
      :turn(pick) => felt.turn(bench, pick % count)
      :lift(pick) => felt.lift(bench, pick % count)
      :part(pick, side) => felt.part(bench, Edge { shard: pick % count, side })
    }

    expect_tidy(felt, bench)
  }

  expect_tidy(felt, felt.restore(bench.layout, bench.layout.shards(), 7))
}

test "turning an L-shaped piece moves its neighbors out of the way" {
  play(:kiln, [:drag(0, 0, 0), :join(998, 998), :drag(41, 0, 0), :join(998, 998), :turn(998)])
}

test "the flask's halves can't be staggered into a tower that's taller than the felt" {
  play(:shrine, [:join(3, 1), :join(2, 1), :join(3, 0), :join(2, 1), :join(2, 1), :join(2, 1)])
}
