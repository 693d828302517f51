// A tray is a fair puzzle: it has rival assemblies, and a budget that's enough to tell them apart.
import ./lab { Method, Test, cost, hours_for, reading_in }
import ./layout { Layout }
import ./search
import ./shards { Course }

pub type Tray {
  pub readonly assemblies: List<Layout>,
  // The cheapest set of tests that settles the tray, whichever assembly is the true one.
  pub readonly plan: List<Test>,
  pub readonly budget: Int,
}
  // There are at least two assemblies, and each makes whole pots from all of the same shards.
  claim @assemblies.size >= 2
  claim every layout in @assemblies {
    layout.makes_whole_pots() and layout.courses == @assemblies[0].courses
  }
  // The plan is affordable, and any two assemblies give different readings for one of its tests.
  claim cost(@plan) <= @budget
  claim separates(@plan, @assemblies)

// Any two of the assemblies give different readings for one of the tests.
pub spec fn separates(tests: [Test], assemblies: [Layout]) -> Bool {
  every i in 0..assemblies.size {
    every j in 0..i {
      any test in tests {
        reading_in(assemblies[i], test) != reading_in(assemblies[j], test)
      }
    }
  }
}

// This is none if the courses wouldn't make a fair puzzle.
pub fn Tray.checked(courses: [Course], spare_hours: Size) -> Tray? {
  assemblies = search.assemblies(courses)
  if assemblies.size < 2 { return none }
  if not assemblies.all(layout => layout.is_whole() and layout.courses == courses) { return none }
  plan = try cheapest_plan(assemblies)
  if first_confusion(assemblies, plan) is not none { return none }
  Tray { assemblies, budget: hours_for(plan) + spare_hours, plan }
}

pub fn Tray.courses(self) -> [Course] { @assemblies[0].courses }

pub fn Tray.shard_count(self) -> Size { @assemblies[0].places.size }

// The hours that the plan takes.
pub fn Tray.par(self) -> Int {
  claim result == cost(@plan)

  hours_for(@plan)
}

// The first two assemblies that none of these tests tells apart.
fn first_confusion(assemblies: [Layout], tests: [Test]) -> (Size, Size)? {
  claim (result is none) == separates(tests, assemblies)

  for i in 0..assemblies.size {
    for j in 0..i {
      if not tests.any(test => test.tells_apart(assemblies[i], assemblies[j])) { return (i, j) }
    }
  }

  none
}

fn cheapest_plan(assemblies: [Layout]) -> List<Test>? {
  // The two halves of a course always read the same, so one of them is enough.
  halves = assemblies[0].shards().filter(shards.is_left_half)
  tests = halves.flat_map(shard => Method.all.map(method => Test { shard, method }))
  if first_confusion(assemblies, tests) is not none { return none }

  for hours in 0..=hours_for(tests) {
    if completed_plan(assemblies, tests, [], hours) is some(plan) { return plan }
  }

  none
}

// Some test has to tell the first confused pair apart, so this tries each one that does.
fn completed_plan(assemblies: [Layout], tests: [Test], chosen: [Test], hours: Int) -> List<Test>? {
  (i, j) = first_confusion(assemblies, chosen) else return chosen
  for test in tests {
    if test.method.hours > hours or not test.tells_apart(assemblies[i], assemblies[j]) { continue }
    plan = completed_plan(assemblies, tests, chosen + [test], hours - test.method.hours)
    if plan is not none { return plan }
  }

  none
}
