// The three laboratory tests. Every assembly predicts a reading for every test, and the real
// reading is the one that the original pots predict.
import ./layout { Layout, bottom_end }
import ./shards { Shard, course_of }

pub table Method | hours: Size | noun: Str {
  marks          | 1           | "finger marks"
  wall           | 2           | "wall thickness"
  clay           | 3           | "clay"
}

pub data Test { shard: Shard, method: Method }

// Clay is matched against the bases, and names the course whose clay it is, if any.
pub type Reading = marks(is_dot_up: Bool) | wall(mm: Int) | clay(base: Size?)

pub data Finding { test: Test, reading: Reading }

// A wall is this thick at the foot, and a millimeter thinner in each course above.
pub const foot_mm = 9

pub fn predict(layout: Layout, test: Test) -> Reading {
  place = layout.places[test.shard]
  match test.method {
    :marks => :marks(not place.is_turned)
    :wall => :wall(foot_mm - place.row)
    :clay => :clay(base_under(layout, test.shard))
  }
}

fn base_under(layout: Layout, shard: Shard) -> Size? {
  foot = try layout.piece_of(shard).first_where(other => layout.places[other].row == 0)
  end = bottom_end(layout.course(foot), layout.places[foot].is_turned)
  if end is :base(_) { course_of(foot) } else { none }
}

pub fn Finding.contradicts(self, layout: Layout) -> Bool { predict(layout, @test) != @reading }

pub fn Test.tells_apart(self, one: Layout, other: Layout) -> Bool {
  predict(one, self) != predict(other, self)
}

pub fn hours_for(tests: [Test]) -> Int { tests.sum(test => Int(test.method.hours)) }
