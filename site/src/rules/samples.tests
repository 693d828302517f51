// What the tests of the rules share: values to generate, and small sets of courses.
import ./codes { Code, CrateNumber }
import ./evidence { neighbors_across, status }
import ./inquiry { Inquiry }
import ./lab { Method, Test }
import ./layout { Layout, Place }
import ./moves
import ./shards { Contour, Course, Crack, End }
import ./tray { Tray }

// A generated choice, which a test takes modulo the number of things to choose from.
pub type Pick = Int where 0 <= it < 1000

// So few crates that generated steps often meet in one.
pub type FewNumber = Int where 1 <= it <= 4

pub fn small(number: CrateNumber) -> Code { Code { size: :small, number } }

// None of these is right for any part of a save.
pub const junk: List<Text> = [`"x"`, "1.5", "1e999", "[[0]]", `{"case":7}`, `{"a":1,"a":2}`]

pub const contour = Contour { radius: 50, flare: 0 }

pub fn crack(pattern: Int, is_smooth: Bool = false) -> Crack {
  Crack { pattern, contour, is_smooth }
}

pub fn course(plain: End, dotted: End) -> Course {
  Course { plain, dotted, height: 80, motif: :bands }
}

// A bowl with a base, and a second that has a collar and can go on the first upside down.
pub fn two_bowls() -> List<Course> {
  [
    course(:base(contour), :tongue(crack(1, is_smooth: true))),
    course(:groove(crack(1, is_smooth: true)), :collar(contour)),
  ]
}

// Puts both halves of each course at the given piece, row and way up.
pub fn stacked(courses: [Course], spots: [(Int, Size, Bool)]) -> Layout? {
  places =
    spots.flat_map(((piece, row, is_turned)) => List.filled(2, Place { piece, row, is_turned }))
  Layout.checked(courses, places)
}

pub fn jar() -> Layout {
  stacked(two_bowls(), [(0, 0, false), (0, 1, false)]) else panic("the jar fits together")
}

pub fn bowls() -> Layout {
  stacked(two_bowls(), [(0, 0, false), (2, 0, true)]) else panic("the bowls fit together")
}

// A slow model of the search. It pairs up the halves, tries every series of the player's own joins,
// and then stands each piece both ways up.
pub fn by_hand(courses: [Course]) -> List<Layout> {
  rings = stacked(courses, List.filled_by(courses.size, at => (2 * at, Size(0), false)))
  var built: List<Layout> = [rings else panic("a course's halves fit")], at = 0
  var seen = Set<List<Place>>()
  while at < built.size {
    layout = copy built[at]
    for edge in layout.edges().filter(edge => edge.shard % 2 == 0 and edge.side != :inner) {
      for other in moves.fitting(layout, edge) {
        after = moves.joined(layout, edge, other) else continue
        upright = first_shards_upright(after)
        if not seen.has(upright.places) {
          seen.add(upright.places)
          built.push(upright)
        }
      }
    }

    at += 1
  }

  built.flat_map(layout => both_ways_up(layout)).filter(layout => layout.is_whole())
}

fn first_shards_upright(take layout: Layout) -> Layout {
  for piece in layout.pieces() {
    if layout.places[piece[0]].is_turned { layout = moves.turned(layout, piece[0]) }
  }

  layout
}

fn both_ways_up(layout: Layout) -> List<Layout> {
  var ways: List<Layout> = [layout]
  for piece in layout.pieces() { ways += ways.map(way => moves.turned(way, piece[0])) }
  ways
}

// Each result rules out one neighbor and strengthens another, whatever the truth is.
// A test that the lab offers later is also one that it would have offered first.
pub fn expect_telling_results(tray: Tray) {
  (assemblies, first) = (tray.assemblies, tray.assemblies[0])
  contested = first.edges().filter(edge => neighbors_across(assemblies, edge).size > 1)
  for truth in 0..assemblies.size {
    for test in first.shards().flat_map(shard => Method.all.map(method => Test { shard, method })) {
      var inquiry = Inquiry(tray, truth)
      if inquiry.refusal(test) == :nothing_to_learn { continue }
      finding = inquiry.run(test)
      expect contested.any(edge => {
        statuses =
          neighbors_across(assemblies, edge).map(one => status([finding], assemblies, edge, one))
        statuses.has(:ruled_out([finding])) and statuses.has(:strengthened(finding))
      })
    }
  }
}
