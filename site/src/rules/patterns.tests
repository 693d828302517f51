// The rules see nothing of a crate but its pattern, and which way up its dots are. So these tests
// of every pattern cover every code.
import random
import ./catalog { Case }
import ./inquiry { Inquiry }
import ./lab { Method, Test }
import ./potter { shaped }
import ./samples { expect_telling_results }
import ./shards { Course, End }
import ./tray { Tray }

fn tray_of(size: CrateSize, pattern: Str) -> Tray {
  var rng = random.new(1)
  Tray.checked(shaped(pattern, edit rng), size.spare_hours) else panic("a pattern is fair")
}

// The two halves of a course always read the same, so the second would only repeat the first.
fn tests_of(tray: Tray) -> List<Test> {
  halves = tray.assemblies[0].shards().filter(shard => shard % 2 == 0)
  halves.flat_map(shard => Method.all.map(method => Test { shard, method }))
}

test "every pattern is within its size's limits" {
  (size, shards, assemblies, plan, spare) = each(
    (CrateSize.small, (8, 10), (3, 4), (2, 4), 1),
    (CrateSize.medium, (12, 12), (5, 8), (4, 6), 1),
    (CrateSize.large, (14, 16), (9, 12), (5, 7), 0),
  )

  tray = tray_of(size, each(patterns_for(size)))
  expect shards.0 <= tray.shard_count() <= shards.1
  expect assemblies.0 <= tray.assemblies.size <= assemblies.1
  expect plan.0 <= tray.par() <= plan.1 and tray.budget == tray.par() + spare
  for layout in tray.assemblies {
    expect layout.pieces().size <= 3 and layout.pieces().all(pot => pot.size <= 10)
  }
}

// The chance that tests picked at random, until none is on offer, leave only the truth.
fn luck(inquiry: Inquiry, tests: [Test]) -> F64 {
  if inquiry.standing(inquiry.findings).size == 1 { return 1.0 }
  offered = tests.filter(test => inquiry.refusal(test) is none)
  var total = 0.0
  for test in offered {
    var next = copy inquiry
    _ = next.run(test) catch _ { panic("it's on offer") }
    total += luck(next, offered) / F64(offered.size)
  }

  total
}

test "luck settles the Well, which any test does, and seldom the Kiln" {
  (well, kiln) = (Case.well.tray(), Case.kiln.tray())
  expect luck(Inquiry(well, 0), tests_of(well)).is_near(1.0, 0.000001)
  expect 0.0 < luck(Inquiry(kiln, 0), tests_of(kiln)) < 1.0
}

test "random tests have at most an even chance of settling a large crate, whatever the truth is" {
  tray = tray_of(:large, each(patterns_for(:large)))
  for truth in 0..tray.assemblies.size { expect luck(Inquiry(tray, truth), tests_of(tray)) <= 0.5 }
}

test "every result that a crate can give rules out one neighbor and strengthens another" {
  size = each(CrateSize.all)
  expect_telling_results(tray_of(size, each(patterns_for(size))))
}

// The most courses that could go on above this end, whether or not they'd make a pot.
fn tallest_stack(top: End?, unused: [Course]) -> Int {
  var tallest = 0
  for at, course in unused {
    for (low, high) in [(course.plain, course.dotted), (course.dotted, course.plain)] {
      if top?.fits(low) == false { continue }
      tallest = max(tallest, 1 + tallest_stack(high, unused[..at] + unused[at + 1..]))
    }
  }

  tallest
}

test "no piece that a player could build has over five courses" {
  size = each(CrateSize.all)
  var rng = random.new(1)
  for pattern in patterns_for(size) {
    expect 2 <= tallest_stack(none, shaped(pattern, edit rng)) <= 5
  }
}
