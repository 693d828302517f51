import codec
import sha256
import ../art/outlines { half_height, outline, radius_at }
import ../helpers { truth_of }
import ../play/game { Game }
import ./catalog { Case }
import ./shards { End }

fn numbered(size: CrateSize, count: Int) -> List<Code> {
  List.filled_by(count, at => Code { size, number: at + 1 })
}

test "any code gives a crate with its size's spare hours, and no motif twice" (code: Code) {
  tray = Case.crate(code).tray()
  expect tray.budget - tray.par() == (if code.size == :large { 0 } else { 1 })
  expect Set.of(tray.courses().map(course => course.motif)).size == tray.courses().size
}

// Patterns that differ only in their names or their order have the same summary. It has, for each
// end, how many ends fit it, and how many fit the far ends of those courses.
fn summary_of_fits(courses: [Course]) -> List<List<(Int, List<Int>)>> {
  ends = courses.flat_map(course => [(course.plain, course.dotted), (course.dotted, course.plain)])
  described = ends.map(((near, _)) => {
    beyond = ends.filter(((other, _)) => other.fits(near))
    (Int(beyond.size), beyond.map(((_, far)) => Int(ends.count(it => it.0.fits(far)))).sorted())
  })

  described.chunks(2).map(both => both.sorted()).sorted()
}

test "numbers 1 to 100 of each size have at least 25 patterns of which ends fit which" {
  codes = numbered(each(CrateSize.all), 100)
  expect Set.of(codes.map(code => summary_of_fits(courses_for(code)))).size >= 25
}

test "a course has room for its letters, and a wall that's neither a shelf nor too wide" {
  for code in numbered(each(CrateSize.all), 3000) {
    for course in courses_for(code) {
      wall =
        List.filled_by(11, at => radius_at(course, half_height(course) * (F64(at) / 5.0 - 1.0)))
      expect 68 <= course.height <= 90 and wall[5] >= 40.0
      expect wall.all(radius => 36.0 <= radius <= 112.0)
      for at in 1..wall.size {
        expect (wall[at] - wall[at - 1]).abs() < 1.6 * F64(course.height) / 10.0
      }
    }
  }
}

test "cracks that don't fit each other differ in width" (code: Code) {
  cracks = courses_for(code).flat_map(course => [course.plain, course.dotted].filter_map(End.crack))
  for one in cracks {
    expect cracks.all(
      other => other == one or (other.contour.radius - one.contour.radius).abs() >= 10
    )
  }
}

// Everything that a code has to go on giving: its shards' outlines, their letters and the
// originals.
fn contents(code: Code) -> Text {
  game = Game(:crate(code), 0)
  originals = game.assemblies()[truth_of(game)]
  var text = ""
  for shard in game.order {
    (course, place) = (originals.course(shard), originals.places[shard])
    line = outline(course, shard % 2 == 0).map(at => "{at.x.to_fixed(3)} {at.y.to_fixed(3)}")
    text.add("{shard} {course.motif.name} {line.join(" ")}: ")
    text.add("{originals.piece_of(shard)[0]} {place.row} {place.is_turned}\n")
  }

  text
}

// Players have shared these codes. If this fails, undo the change, and don't mend the figures.
test "a code always gives the same shards, letters and originals" {
  set_time_limit(120s)
  (size, digest) = each(
    (CrateSize.small, "df0d1b846c0bbce0"),
    (CrateSize.medium, "f876fbd20be12723"),
    (CrateSize.large, "a09883b62ecde018"),
  )

  // These are enough to reach every pattern.
  codes = numbered(size, 1500) + [Code { size, number: 999_999 }]
  expect Set.of(codes.map(code => pattern_for(code))).size == patterns_for(size).size
  expect codec.hex(sha256.sha256(codes.map(code => contents(code)).join("")))[..16] == digest
}

fn pattern_for(code: Code) -> Int {
  var rng = Draw.crate_shapes.generator(code.seed())
  rng.below(patterns_for(code.size).size)
}

test "no seed deals a crate another way" (code: Code, seed: Int) {
  expect Game(:crate(code), seed) == Game(:crate(code), 0)
}
