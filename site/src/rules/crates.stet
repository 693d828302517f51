// The courses that a code stands for, and the limits on each size. The originals play no part here.
import ./codes { Code, CrateSize }
import ./draws { Draw }
import ./patterns { patterns_for }
import ./potter { shaped }
import ./shards { Course }
import ./tray { Tray }

pub fn courses_for(code: Code) -> List<Course> {
  var rng = Draw.crate_shapes.generator(code.seed())
  patterns = patterns_for(code.size)
  shaped(patterns[rng.below(patterns.size)], edit rng)
}

table is_of_size(size: CrateSize, shards: Int, assemblies: Int, plan_hours: Int) -> Bool {
  :small  | 8 or 10  | 3..=4  | 2..=4 => true
  :medium | 12       | 5..=8  | 4..=6 => true
  :large  | 14 or 16 | 9..=12 | 5..=7 => true
  _       | _        | _      | _     => false
}

// No assembly has over three pots, or a pot of over five courses.
pub fn is_within_limits(size: CrateSize, tray: Tray) -> Bool {
  is_of_size(size, tray.shard_count(), tray.assemblies.size, tray.par())
    and tray.assemblies.all(
      layout => layout.pieces().size <= 3 and layout.places.all(place => place.row < 5)
    )
}
