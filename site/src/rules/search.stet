// Finds every way in which some courses can be made into whole pots.
import ./layout { Layout, Place, bottom_end, top_end }
import ./moves
import ./shards { Course }

// A course that has been put on a pot. One that's in row 0 is the foot of a new pot.
data Step { course: Size, row: Size, is_turned: Bool }

pub fn assemblies(courses: [Course]) -> List<Layout> {
  var found = List<Layout>()
  extend(courses, [], edit found)
  found
}

fn extend(courses: [Course], steps: [Step], edit found: List<Layout>) {
  if steps.size == courses.size {
    layout = layout_of(courses, steps)
    if layout.is_whole() { found.push(layout) }
    return
  }

  for step in next_steps(courses, steps) { extend(courses, steps + [step], edit found) }
}

// Pots are begun in the order of their feet, so that no assembly is found twice.
fn next_steps(courses: [Course], steps: [Step]) -> List<Step> {
  last_foot = steps.last_where(step => step.row == 0)?.course else -1
  top = steps.last().map(step => top_end(courses[step.course], step.is_turned))
  can_begin = top?.can_be_rim() else true
  next_row = steps.last().map(step => step.row + 1) else 0

  var options = List<Step>()
  for course in 0..courses.size {
    if steps.any(step => step.course == course) { continue }
    for is_turned in [false, true] {
      bottom = bottom_end(courses[course], is_turned)
      if top?.fits(bottom) == true { options.push(Step { course, row: next_row, is_turned }) }
      if can_begin and bottom.can_be_foot() and course > last_foot {
        options.push(Step { course, row: 0, is_turned })
      }
    }
  }

  options
}

fn layout_of(courses: [Course], steps: [Step]) -> Layout {
  loose = Layout.loose(courses)
  var places = copy loose.places, piece = 0
  for step in steps {
    if step.row == 0 { piece = step.course }
    for shard in [2 * step.course, 2 * step.course + 1] {
      places[shard] = Place { piece, row: step.row, is_turned: step.is_turned }
    }
  }

  moves.regrouped(loose, places) else panic("each step fits the one below it")
}
