// The three laboratory tests. Every assembly predicts a reading for every test, and the real
// reading is the one that the original pots predict.
import ./layout { Layout, bottom_end }
import ./shards { Shard, course_of }

pub table Method | hours: Size | noun: Str {
  marks          | 1           | "finger marks"
  wall           | 2           | "wall thickness"
  clay           | 3           | "clay"
}

pub data Test { shard: Shard, method: Method }

// Clay is matched against the bases, and names the course whose clay it is, if any.
pub type Reading = marks(is_dot_up: Bool) | wall(mm: Int) | clay(base: Size?)

pub data Finding { test: Test, reading: Reading }

// A wall is this thick at the foot, and a millimeter thinner in each course above.
pub const foot_mm = 9

// What the test would read if the pots were these. It's none for a shard that isn't on the tray.
pub spec fn reading_in(layout: Layout, test: Test) -> Reading? {
  opaque

  place = try layout.places.get(test.shard)
  match test.method {
    :marks => Reading.marks(not place.is_turned)
    :wall => Reading.wall(foot_mm - place.row)
    :clay => Reading.clay(base_of(layout, place.piece))
  }
}

// The course at the bottom of the piece, if it stands on a base.
spec fn base_of(layout: Layout, piece: Int) -> Size? {
  foot = try layout.places.find_where(place => place.piece == piece and place.row == 0)
  course = layout.courses[foot / 2]
  end = if layout.places[foot].is_turned { course.dotted } else { course.plain }
  if end is :base(_) { foot / 2 } else { none }
}

pub spec fn Finding.suits(self, layout: Layout) -> Bool { reading_in(layout, @test) == @reading }

pub fn predict(layout: Layout, test: Test) -> Reading {
  claim test.shard < layout.places.size and result == reading_in(layout, test)

  place = layout.places[test.shard]
  match test.method {
    :marks => :marks(not place.is_turned)
    :wall => :wall(foot_mm - place.row)
    :clay => :clay(base_under(layout, test.shard))
  }
}

fn base_under(layout: Layout, shard: Shard) -> Size? {
  claim shard < layout.places.size and result == base_of(layout, layout.places[shard].piece)

  foot = try layout.piece_of(shard).first_where(other => layout.places[other].row == 0)
  end = bottom_end(layout.course(foot), layout.places[foot].is_turned)
  if end is :base(_) { course_of(foot) } else { none }
}

pub fn Finding.contradicts(self, layout: Layout) -> Bool {
  claim result == not @suits(layout)

  predict(layout, @test) != @reading
}

pub fn Test.tells_apart(self, one: Layout, other: Layout) -> Bool {
  claim result == (reading_in(one, self) != reading_in(other, self))

  predict(one, self) != predict(other, self)
}

pub spec fn cost(tests: [Test]) -> Int { tests.sum(test => Int(test.method.hours)) }

pub fn hours_for(tests: [Test]) -> Int {
  claim result == cost(tests)

  tests.sum(test => Int(test.method.hours))
}
