// A tray is a fair puzzle: it has rival assemblies, and a budget that's enough to tell them apart.
import ./lab { Method, Test, cost, hours_for, reading_in }
import ./layout { Layout }
import ./pieces { are_same_pots, can_become_pots, keeps_joins, tidy_layouts_are_unique }
import ./search { is_assembly, lists_all_pots }
import ./shards { Course }

part proofs/plan

pub type Tray {
  pub readonly assemblies: List<Layout>,
  // The cheapest set of tests that settles the tray, whichever assembly is the true one.
  pub readonly plan: List<Test>,
  pub readonly budget: Int,
}
  // There are at least two assemblies, and each makes whole pots from all of the same shards.
  claim @assemblies.size >= 2
  claim every layout in @assemblies { is_assembly(@assemblies[0].courses, layout) }
  // There's no other way to make whole pots of them.
  claim lists_all_pots(@assemblies, @assemblies[0].courses)
  // The plan is affordable, and any two assemblies give different readings for one of its tests.
  claim cost(@plan) <= @budget
  claim separates(@plan, @assemblies)
  // No cheaper set of tests would do that.
  claim is_cheapest(@plan, @assemblies)

// Any two of the assemblies give different readings for one of the tests.
pub spec fn separates(tests: [Test], assemblies: [Layout]) -> Bool {
  every i in 0..assemblies.size {
    every j in 0..i {
      any test in tests { differ(assemblies[i], assemblies[j], test) }
    }
  }
}

spec fn differ(one: Layout, other: Layout, test: Test) -> Bool {
  reading_in(one, test) != reading_in(other, test)
}

spec fn is_cheapest(plan: [Test], assemblies: [Layout]) -> Bool {
  opaque

  every rival: List<Test> {
    if separates(rival, assemblies) { cost(rival) >= cost(plan) }
  }
}

// This is none if the courses wouldn't make a fair puzzle.
pub fn Tray.checked(courses: [Course], spare_hours: Size) -> Tray? {
  claim if result is some(tray) {
    tray.assemblies[0].courses == courses and tray.budget == cost(tray.plan) + spare_hours
  }

  assemblies = search.assemblies(courses)
  if assemblies.size < 2 { return none }
  plan = try cheapest_plan(assemblies)
  if first_confusion(assemblies, plan) is not none { return none }
  Tray { assemblies, budget: hours_for(plan) + spare_hours, plan }
}

pub fn Tray.courses(self) -> [Course] { @assemblies[0].courses }

pub fn Tray.shard_count(self) -> Size { @assemblies[0].places.size }

// The hours that the plan takes.
pub fn Tray.par(self) -> Int {
  claim result == cost(@plan)

  hours_for(@plan)
}

pub fn Tray.can_finish(self, layout: Layout) -> Bool {
  require layout.courses == @assemblies[0].courses
  claim result == can_become_pots(layout)

  @assemblies.any(assembly => has_all_joins(assembly, layout))
}

fn has_all_joins(whole: Layout, part: Layout) -> Bool {
  require whole.courses == part.courses
  claim result == keeps_joins(part, whole)

  part.edges().all(edge => part.partner(edge) is not some(other) or whole.are_joined(edge, other))
}

// Every move leaves a tidy layout, so whatever whole pots the player builds are in the list.
pub proof fn whole_pots_are_listed(tray: Tray, layout: Layout) {
  require is_assembly(tray.assemblies[0].courses, layout)
  claim tray.assemblies.has(layout)

  prove every listed in tray.assemblies {
    if are_same_pots(layout, listed) { layout == listed }
  } by {
    tidy_layouts_are_unique(layout, listed)
  }
}

// The first two assemblies that none of these tests tells apart.
fn first_confusion(assemblies: [Layout], tests: [Test]) -> (Size, Size)? {
  claim (result is none) == separates(tests, assemblies)
  claim if result is some((i, j)) {
    j < i < assemblies.size
      and every test in tests { not differ(assemblies[i], assemblies[j], test) }
  }

  for i in 0..assemblies.size {
    for j in 0..i {
      if not tests.any(test => test.tells_apart(assemblies[i], assemblies[j])) { return (i, j) }
    }
  }

  none
}

fn cheapest_plan(assemblies: [Layout]) -> List<Test>? {
  proved require every layout in assemblies {
    layout.makes_whole_pots() and layout.courses == assemblies[0].courses
  }

  claim if result is some(plan) { is_cheapest(plan, assemblies) }

  tests = tests_of_first_halves(assemblies[0])
  if first_confusion(assemblies, tests) is not none { return none }

  proof first_halves_are_enough(tests, assemblies)
  for hours in 0..=hours_for(tests) {
    invariant needs_more_than(hours - 1, [], assemblies)

    if completed_plan(assemblies, tests, [], hours) is some(plan) { return plan }
  }

  none
}

// The two halves of a course always read the same, so one of them is enough.
fn tests_of_first_halves(layout: Layout) -> List<Test> {
  claim every test: Test {
    if test.shard < layout.places.size and test.shard % 2 == 0 { result.has(test) }
  }

  halves = layout.shards().filter(shards.is_left_half)
  prove every shard in 0..layout.places.size { shard % 2 != 0 or halves.has(shard) }
  halves.flat_map(shard => Method.all.map(method => Test { shard, method }))
}

// Some test has to tell the first confused pair apart, so this tries each one that does.
fn completed_plan(assemblies: [Layout], tests: [Test], chosen: [Test], hours: Int) -> List<Test>? {
  proved require hours >= 0 and offers_everything(tests, assemblies)
  claim match result {
    some(plan) => cost(plan) <= cost(chosen) + hours
    none => needs_more_than(hours, chosen, assemblies)
  }

  (i, j) = first_confusion(assemblies, chosen) else return chosen
  for at, test in tests {
    // None of the earlier tests that tell this pair apart leaves enough hours for the rest.
    invariant every tried in tests[..at] {
      if differ(assemblies[i], assemblies[j], tried) {
        needs_more_than(hours - tried.method.hours, chosen + [tried], assemblies)
      }
    }

    if test.method.hours > hours or not test.tells_apart(assemblies[i], assemblies[j]) { continue }
    plan = completed_plan(assemblies, tests, chosen + [test], hours - test.method.hours)
    if plan is not none { return plan }
  }

  proof some_test_must_part_them(assemblies, tests, chosen, hours, i, j)
  none
}
