// No set of tests that separates the assemblies is cheaper than the plan.
part of tray

// The same test, made on the first half of the shard's course.
spec fn on_first_half(test: Test) -> Test { Test { ..test, shard: test.shard / 2 * 2 } }

// Whatever a test tells apart, so does its counterpart among those offered.
spec fn offers_everything(offered: [Test], assemblies: [Layout]) -> Bool {
  every test: Test {
    every i in 0..assemblies.size {
      every j in 0..i {
        if differ(assemblies[i], assemblies[j], test) {
          offered.has(on_first_half(test))
            and differ(assemblies[i], assemblies[j], on_first_half(test))
        }
      }
    }
  }
}

// The cost of those of a rival plan's tests that haven't been chosen.
spec fn cost_beyond(rival: [Test], chosen: [Test]) -> Int {
  claim result >= 0

  rival.sum(test => if chosen.has(on_first_half(test)) { 0 } else { Int(test.method.hours) })
}

// No plan that separates the assemblies adds as little as this to the chosen tests.
spec fn needs_more_than(hours: Int, chosen: [Test], assemblies: [Layout]) -> Bool {
  every rival: List<Test> {
    if separates(rival, assemblies) { cost_beyond(rival, chosen) > hours }
  }
}

proof fn first_halves_are_enough(offered: [Test], assemblies: [Layout]) {
  require every layout in assemblies {
    layout.makes_whole_pots() and layout.courses == assemblies[0].courses
  }

  require assemblies.size > 0 and every test: Test {
    if test.shard < assemblies[0].places.size and test.shard % 2 == 0 { offered.has(test) }
  }

  claim offers_everything(offered, assemblies)
}

// Every plan has a test that tells this pair apart, and no such test leaves enough hours.
proof fn some_test_must_part_them(
  assemblies: [Layout],
  offered: [Test],
  chosen: [Test],
  hours: Int,
  i: Size,
  j: Size,
) {
  require j < i < assemblies.size and offers_everything(offered, assemblies)
  require every test in chosen { not differ(assemblies[i], assemblies[j], test) }
  require every test in offered {
    if differ(assemblies[i], assemblies[j], test) {
      needs_more_than(hours - test.method.hours, chosen + [test], assemblies)
    }
  }

  claim needs_more_than(hours, chosen, assemblies)

  prove every rival: List<Test> {
    every test in rival {
      if separates(rival, assemblies) and differ(assemblies[i], assemblies[j], test) {
        cost_beyond(rival, chosen) > hours
      }
    }
  } by {
    // The same test of the course's first half has been tried, and left too few hours.
    prove needs_more_than(hours - test.method.hours, chosen + [on_first_half(test)], assemblies)
  }
}
