// The search misses no way of making whole pots. For any such target, one of the next steps always
// leads on toward it: up the current pot, or else to the first foot that hasn't been used.
part of search

spec fn is_placed(steps: [Step], course: Int) -> Bool {
  any step in steps { step.course == course }
}

// What `next_steps` has to offer.
spec fn is_allowed(courses: [Course], steps: [Step], next: Step) -> Bool {
  if next.course >= courses.size or is_placed(steps, next.course) { return false }
  bottom = bottom_end(courses[next.course], next.is_turned)
  can_begin = next.row == 0
    and bottom.can_be_foot()
    and every step in steps { step.row != 0 or step.course < next.course }
  last = steps.last() else return can_begin
  if last.course >= courses.size { return false }
  top = top_end(courses[last.course], last.is_turned)
  (can_begin and top.can_be_rim()) or (next.row == last.row + 1 and top.fits(bottom))
}

spec fn is_target(courses: [Course], target: Layout) -> Bool {
  target.courses == courses and target.makes_whole_pots()
}

// Each step puts a new course where the target has it, in the pot that was last begun.
spec fn agrees(steps: [Step], target: Layout) -> Bool {
  (every step in steps {
    step.course < target.courses.size
      and target.ring(step.course).row == step.row
      and target.ring(step.course).is_turned == step.is_turned
  })
    and (every i in 0..steps.size {
      every j in 0..i { steps[i].course != steps[j].course }
    })
    and every i in 0..steps.size {
      steps[i].row == 0
        or (i > 0
          and steps[i - 1].row + 1 == steps[i].row
          and target.ring(steps[i - 1].course).piece == target.ring(steps[i].course).piece)
    }
}

// The steps have passed over nothing, so the rest of the target can still be built.
spec fn leads_to(steps: [Step], target: Layout) -> Bool {
  opaque

  agrees(steps, target) and every step in steps {
    last = steps[steps.size - 1]
    piece = target.ring(step.course).piece
    is_current = piece == target.ring(last.course).piece
    (not is_current or step.row <= last.row) and every course in 0..target.courses.size {
      ring = target.ring(course)
      is_placed(steps, course)
        or ((ring.piece != piece or (is_current and ring.row > last.row))
          and (ring.row != 0 or step.row != 0 or course > step.course))
    }
  }
}

spec fn step_for(target: Layout, course: Size) -> Step {
  require course < target.courses.size

  Step { course, row: target.ring(course).row, is_turned: target.ring(course).is_turned }
}

spec fn is_way_on(steps: [Step], target: Layout, next: Step) -> Bool {
  is_allowed(target.courses, steps, next) and leads_to(steps + [next], target)
}

proof fn rings_never_overlap(target: Layout) {
  require target.makes_whole_pots()
  claim every a in 0..target.courses.size {
    every b in 0..target.courses.size {
      a == b
        or target.ring(a).piece != target.ring(b).piece
        or target.ring(a).row != target.ring(b).row
    }
  }
}

proof fn rings_meet_where_they_fit(target: Layout, low: Size, high: Size) {
  require target.makes_whole_pots() and low < target.courses.size and high < target.courses.size
  require target.ring(low).piece == target.ring(high).piece
  require target.ring(low).row + 1 == target.ring(high).row
  claim top_end(target.courses[low], target.ring(low).is_turned)
    .fits(bottom_end(target.courses[high], target.ring(high).is_turned))
}

proof fn pots_have_no_gaps(target: Layout, course: Size, row: Size) {
  require target.makes_whole_pots() and course < target.courses.size
  require row <= target.ring(course).row
  claim target.has_ring(target.ring(course).piece, row)
  decreases target.ring(course).row - row

  if row < target.ring(course).row { pots_have_no_gaps(target, course, row + 1) }
}

proof fn the_pot_can_go_on(steps: [Step], target: Layout, course: Size) {
  require target.makes_whole_pots() and agrees(steps, target) and leads_to(steps, target)
  require steps.size > 0 and course < target.courses.size
  require target.ring(course).piece == target.ring(steps[steps.size - 1].course).piece
  require target.ring(course).row == steps[steps.size - 1].row + 1
  claim is_way_on(steps, target, step_for(target, course))

  rings_meet_where_they_fit(target, steps[steps.size - 1].course, course)
}

spec fn is_unused_foot(steps: [Step], target: Layout, course: Size) -> Bool {
  course < target.courses.size and target.ring(course).row == 0 and not is_placed(steps, course)
}

// Every pot that has been begun is finished.
spec fn is_between_pots(steps: [Step], target: Layout) -> Bool {
  every step in steps {
    step.course < target.courses.size and every course in 0..target.courses.size {
      is_placed(steps, course) or target.ring(course).piece != target.ring(step.course).piece
    }
  }
}

proof fn a_new_pot_can_begin(steps: [Step], target: Layout, foot: Size) {
  require target.makes_whole_pots() and agrees(steps, target) and leads_to(steps, target)
  require is_between_pots(steps, target) and is_unused_foot(steps, target, foot)
  require if steps.last() is some(last) {
    top_end(target.courses[last.course], last.is_turned).can_be_rim()
  }

  claim any next: Step { is_way_on(steps, target, next) }
  decreases foot

  if any earlier in 0..foot { is_unused_foot(steps, target, earlier) } {
    prove every earlier in 0..foot {
      if is_unused_foot(steps, target, earlier) {
        any next: Step { is_way_on(steps, target, next) }
      }
    } by {
      a_new_pot_can_begin(steps, target, earlier)
    }
  } else {
    spec longer = steps + [step_for(target, foot)]
    prove every other in 0..target.courses.size {
      is_placed(longer, other) == (is_placed(steps, other) or other == foot)
    }
  }
}

proof fn steps_count_courses(steps: [Step], target: Layout) {
  require agrees(steps, target)
  claim steps.size <= target.courses.size
  claim (steps.size == target.courses.size)
    == (every course in 0..target.courses.size { is_placed(steps, course) })

  pigeonhole_in_range(steps, step => step.course, 0, target.courses.size)
  if every course in 0..target.courses.size { is_placed(steps, course) } {
    pigeonhole(
      range_list(0, target.courses.size),
      course => course,
      steps.map(step => Int(step.course)),
    )
  }
}

proof fn there_is_a_way_on(steps: [Step], target: Layout) {
  require target.makes_whole_pots()
    and leads_to(steps, target)
    and steps.size != target.courses.size
  claim any next: Step { is_way_on(steps, target, next) }

  if steps.last() is some(last) and target.has_ring(target.ring(last.course).piece, last.row + 1) {
    prove every course in 0..target.courses.size {
      if target.ring(course).piece == target.ring(last.course).piece
          and target.ring(course).row == last.row + 1 {
        is_way_on(steps, target, step_for(target, course))
      }
    } by {
      the_pot_can_go_on(steps, target, course)
    }
  } else {
    if steps.last() is some(last) {
      prove every course in 0..target.courses.size {
        if target.ring(course).piece == target.ring(last.course).piece {
          target.ring(course).row <= last.row
        }
      } by {
        if target.ring(course).row > last.row { pots_have_no_gaps(target, course, last.row + 1) }
      }
    }

    steps_count_courses(steps, target)
    prove every course in 0..target.courses.size {
      if not is_placed(steps, course) {
        any foot in 0..target.courses.size { is_unused_foot(steps, target, foot) }
      }
    } by {
      pots_have_no_gaps(target, course, 0)
    }

    prove every foot in 0..target.courses.size {
      if is_unused_foot(steps, target, foot) {
        any next: Step { is_way_on(steps, target, next) }
      }
    } by {
      a_new_pot_can_begin(steps, target, foot)
    }
  }
}

// Both halves of each step's course are where the target has them, in a piece that's named for the
// course at the foot of its pot.
spec fn is_laid_out(steps: [Step], target: Layout, places: [Place]) -> Bool {
  places.size == target.places.size and every shard in 0..places.size {
    if is_placed(steps, shard / 2) {
      (laid, wanted) = (places[shard], target.ring(shard / 2))
      laid.row == wanted.row
        and laid.is_turned == wanted.is_turned
        and is_foot_of(target, laid.piece, shard / 2)
    }
  }
}

spec fn is_foot_of(target: Layout, foot: Int, course: Int) -> Bool {
  0 <= foot < target.courses.size
    and 0 <= course < target.courses.size
    and target.ring(foot).row == 0
    and target.ring(foot).piece == target.ring(course).piece
}

proof fn all_the_steps_make_the_target(steps: [Step], target: Layout, built: Layout) {
  require target.makes_whole_pots() and agrees(steps, target) and steps.size == target.courses.size
  require built.courses == target.courses and is_laid_out(steps, target, built.places)
  claim are_same_pots(target, built)

  steps_count_courses(steps, target)
  rings_never_overlap(target)
}

spec fn only_adds_assemblies(courses: [Course], before: [Layout], after: [Layout]) -> Bool {
  after.starts_with(before)
    and every at in before.size..after.size { is_assembly(courses, after[at]) }
}

// Every target that these steps lead to has been found.
spec fn covers(found: [Layout], courses: [Course], steps: [Step]) -> Bool {
  every target: Layout {
    if is_target(courses, target) and leads_to(steps, target) {
      any layout in found { are_same_pots(target, layout) }
    }
  }
}

proof fn every_way_on_was_tried(
  found: [Layout],
  courses: [Course],
  steps: [Step],
  options: [Step],
) {
  require steps.size != courses.size
  require every next: Step { not is_allowed(courses, steps, next) or options.has(next) }
  require every next in options { covers(found, courses, steps + [next]) }
  claim covers(found, courses, steps)

  prove every target: Layout {
    if is_target(courses, target) and leads_to(steps, target) {
      any layout in found { are_same_pots(target, layout) }
    }
  } by {
    there_is_a_way_on(steps, target)
  }
}
