// Finds every way in which some courses can be made into whole pots.
import ./layout { Layout, Place, bottom_end, tidying_keeps_pots_whole, top_end }
import ./moves
import ./pieces { are_same_pots, is_tidy }
import ./shards { Course }

part proofs/completeness

// A course that has been put on a pot. One that's in row 0 is the foot of a new pot.
data Step { course: Size, row: Size, is_turned: Bool }

// However the courses are made into whole pots, one of the layouts has those same pots.
pub spec fn lists_all_pots(layouts: [Layout], courses: [Course]) -> Bool {
  opaque

  every target: Layout {
    if target.courses == courses and target.makes_whole_pots() {
      any layout in layouts { are_same_pots(target, layout) }
    }
  }
}

pub fn assemblies(courses: [Course]) -> List<Layout> {
  claim lists_all_pots(result, courses)
  claim every layout in result { is_assembly(courses, layout) }

  var found = List<Layout>()
  extend(courses, [], edit found)
  found
}

pub spec fn is_assembly(courses: [Course], layout: Layout) -> Bool {
  layout.courses == courses and layout.makes_whole_pots() and is_tidy(layout)
}

fn extend(courses: [Course], steps: [Step], edit found: List<Layout>) {
  claim only_adds_assemblies(courses, old found, found)
  claim covers(found, courses, steps)

  if steps.size == courses.size {
    layout = layout_of(courses, steps)
    if layout.is_whole() { found.push(layout) }
    return
  }

  options = next_steps(courses, steps)
  for at, step in options {
    // Nothing that was found is lost, and all that's added is whole.
    invariant only_adds_assemblies(courses, old found, found)

    // Whatever pots the earlier options lead to have been found.
    invariant every tried in options[..at] { covers(found, courses, steps + [tried]) }

    extend(courses, steps + [step], edit found)
  }

  proof every_way_on_was_tried(found, courses, steps, options)
}

// Pots are begun in the order of their feet, so that no assembly is found twice.
fn next_steps(courses: [Course], steps: [Step]) -> List<Step> {
  claim every next: Step { not is_allowed(courses, steps, next) or result.has(next) }

  last_foot = steps.last_where(step => step.row == 0)?.course else -1
  top = steps.last().map(step => top_end(courses[step.course], step.is_turned))
  can_begin = top?.can_be_rim() else true
  next_row = steps.last().map(step => step.row + 1) else 0

  var options = List<Step>()
  for course in 0..courses.size {
    invariant every next: Step {
      next.course >= course or not is_allowed(courses, steps, next) or options.has(next)
    }

    if steps.any(step => step.course == course) { continue }
    for is_turned in [false, true] {
      bottom = bottom_end(courses[course], is_turned)
      if top?.fits(bottom) == true { options.push(Step { course, row: next_row, is_turned }) }
      if can_begin and bottom.can_be_foot() and course > last_foot {
        options.push(Step { course, row: 0, is_turned })
      }
    }
  }

  options
}

fn layout_of(courses: [Course], steps: [Step]) -> Layout {
  claim result.courses == courses and is_tidy(result)
  claim every target: Layout {
    if is_target(courses, target) and agrees(steps, target) and steps.size == courses.size {
      are_same_pots(target, result) and result.makes_whole_pots()
    }
  }

  loose = Layout.loose(courses)
  var places = copy loose.places, piece = 0
  for at, step in steps {
    invariant places.size == loose.places.size and every target: Layout {
      if is_target(courses, target) and agrees(steps, target) {
        is_laid_out(steps[..at], target, places)
          and (at == 0 or is_foot_of(target, piece, steps[at - 1].course))
      }
    }

    if step.row == 0 { piece = step.course }
    for shard in [2 * step.course, 2 * step.course + 1] {
      places[shard] = Place { piece, row: step.row, is_turned: step.is_turned }
    }
  }

  built = Layout.checked(courses, places) else panic("each step fits the one below it")
  tidy = moves.tidied(built)
  prove every target: Layout {
    if is_target(courses, target) and agrees(steps, target) and steps.size == courses.size {
      are_same_pots(target, tidy) and tidy.makes_whole_pots()
    }
  } by {
    all_the_steps_make_the_target(steps, target, built)
    tidying_keeps_pots_whole(target, tidy)
  }

  tidy
}
