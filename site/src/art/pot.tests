import ../rules/catalog { Case }

fn jar() -> Pot {
  layout = Case.well.tray().assemblies[0]
  Pot(layout, layout.shards())
}

test "the jar has its courses' heights and radii, with its neck turned over" {
  pot = jar()
  expect pot.height == 354.0
  for (y, radius) in [
    (0.0, 50.0), (-96.0, 104.0), (-180.0, 126.0), (-258.0, 96.0), (-354.0, 56.0),
  ] {
    expect pot.radius_at(y).is_near(radius, 0.001)
  }
}

test "the jar has two cracks down each course, and one round each of its three joins" {
  expect jar().cracks.size == 11
}

test "a point comes round to the right as the pot turns, and is hidden behind it" {
  line: List<Spot> = [Spot { x: 0.0, z: 100.0, y: -50.0, horizon: 0.0 }]
  expect turned_path([line], 0.0) == "M0.0 -29.0"
  expect turned_path([line], full_turn / 12.0) == "M50.0 -31.7"
  expect turned_path([line], full_turn / 2.0) == ""
}
