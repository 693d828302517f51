import ../rules/catalog { Case }
import ../rules/moves
import ../rules/samples { Pick }
import ./bench { FeltSize }

// No budget buys more than seven results, or as many wide ones as this gives.
fn widest_readings(picks: [Pick], shard_count: Int) -> Map<Shard, List<Text>> {
  var readings = Map<Shard, List<Text>>()
  for pick in picks[..min(picks.size, 7)] {
    edit lines = readings.get_or_insert(pick % shard_count, [])
    if lines.size < 3 { lines.push("like base M+W") }
  }

  readings
}

// The sizes here are those that the page draws, and not the ones that the search leaves room for.
fn expect_clear(felt: Felt, bench: Bench, readings: Map<Shard, List<Text>>) {
  (layout, scale) = (bench.layout, felt.zoom)
  tags = tags_for(felt, bench, readings)
  expect tags.map(tag => tag.shard) == readings.keys()
  boxes = tags.map(tag => tag.box.moved(bench.spots[tag.shard]))
  for box in boxes {
    expect box.low.x > 0.0 and box.low.y > 0.0
    expect box.high.x < felt.size.x and box.high.y < felt.size.y
    expect boxes.count(other => other.overlap(box) > 0.0) == 1
    for shard, spot in bench.spots {
      expect box.overlap(square(spot, 13.0 * scale)) == 0.0
      for tilt in [0.0, felt.shapes[shard].tilt.to_radians()] {
        dot = point(tilt.sin(), -tilt.cos()).turned(layout.places[shard].is_turned)
        expect box.overlap(square(spot.plus(dot.times(20.0 * scale)), 5.0 * scale)) == 0.0
      }

      for edge in layout.breaks_across(shard) {
        expect box.overlap(square(scissors_spot(felt, bench, edge), 16.0 * scale)) == 0.0
      }
    }
  }
}

test "a tag stays on the felt, and covers no letter, dot, scissors or other tag" (
  case: Case,
  assembly: Pick,
  lifts: List<Pick>,
  tested: List<Pick>,
  size: FeltSize,
) {
  tray = case.tray()
  felt = Felt(size, tray.courses())
  var layout = tray.assemblies[assembly % tray.assemblies.size]
  for pick in lifts { layout = moves.lifted(layout, pick % tray.shard_count()) }
  bench = felt.restore(layout, layout.shards(), assembly)
  expect_clear(felt, bench, widest_readings(tested, tray.shard_count()))
}
