// Small sets of courses that the tests of the rules share.
import ./layout { Layout, Place }
import ./shards { Contour, Course, Crack, End }

pub const contour = Contour { radius: 50, flare: 0 }

pub fn crack(pattern: Int, is_smooth: Bool = false) -> Crack {
  Crack { pattern, contour, is_smooth }
}

pub fn course(plain: End, dotted: End) -> Course {
  Course { plain, dotted, height: 80, motif: :bands }
}

// A bowl with a base, and a second that has a collar and can go on the first upside down.
pub fn two_bowls() -> List<Course> {
  [
    course(:base(contour), :tongue(crack(1, is_smooth: true))),
    course(:groove(crack(1, is_smooth: true)), :collar(contour)),
  ]
}

// Puts both halves of each course at the given piece, row and way up.
pub fn stacked(courses: [Course], spots: [(Int, Size, Bool)]) -> Layout? {
  places =
    spots.flat_map(((piece, row, is_turned)) => List.filled(2, Place { piece, row, is_turned }))
  Layout.checked(courses, places)
}

pub fn jar() -> Layout {
  stacked(two_bowls(), [(0, 0, false), (0, 1, false)]) else panic("the jar fits together")
}

pub fn bowls() -> Layout {
  stacked(two_bowls(), [(0, 0, false), (2, 0, true)]) else panic("the bowls fit together")
}
