import ../rules/catalog { Case, six_trays }

test "in every assembly, the two sides of each join are drawn along the same line" {
  case = each(six_trays)
  shapes = shapes_of(case.courses())
  for layout in case.tray().assemblies {
    spots = lined_up(layout, shapes, 20.0)
    for edge in layout.edges() {
      other = layout.partner(edge) else continue
      ours = edge_line(layout, shapes, edge).map(at => at.plus(spots[edge.shard]))
      theirs = edge_line(layout, shapes, other).map(at => at.plus(spots[other.shard]))
      expect ours.size == theirs.size
      expect ours.all(one => theirs.any(another => one.minus(another).length() < 0.001))
    }
  }
}

test "pots in a row stand on the ground, a gap apart" {
  layout = Case.well.tray().assemblies[1]
  shapes = shapes_of(layout.courses)
  spots = lined_up(layout, shapes, 20.0)
  [first, second] =
    layout.pieces().map(piece => bounds_of(layout, shapes, spots, piece)) else panic("two bowls")
  expect first.high.y.abs() < 0.001 and second.high.y.abs() < 0.001
  expect (second.low.x - first.high.x - 20.0).abs() < 0.001
}
