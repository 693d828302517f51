// Gives a pattern's courses their shapes and paint. A code has to give the same shards in every
// browser and every release, so this uses only whole numbers, and its draws can't be changed.
import random { Rng }
import ./shards { Contour, Course, Crack, End, Motif }

// Cracks that don't fit each other have plainly different widths.
const crack_radii: List<Int> = [52, 68, 84, 100]

// Five courses of this height just fit the felt.
const tallest_course = 90

// An end as its pattern writes it, and the wall's radius there.
data Draft { sign: u8, radius: Int }

pub fn shaped(pattern: Str, edit rng: Rng) -> List<Course> {
  radii = radii_of_cracks(pattern, edit rng)
  var drafts = List<(Draft, Draft)>()
  for word in pattern.words() {
    drafts.push(
      (draft(word[0], word[1], radii, edit rng), draft(word[1], word[0], radii, edit rng))
    )
  }

  var cracks = Map<u8, Crack>()
  first_line = rng.below(1_000_000)
  for name, radius in radii {
    contour = Contour { radius, flare: if is_smooth(name) { 0 } else { flare_of(name, drafts) } }
    cracks[name] = Crack { pattern: first_line + name, contour, is_smooth: is_smooth(name) }
  }

  var motifs: List<Motif> = Motif.all, courses = List<Course>()
  rng.shuffle(edit motifs)
  for at, (low, high) in drafts {
    (foot, top) = (end(low, high, cracks, edit rng), end(high, low, cracks, edit rng))

    // A base or a lip shows which way up it goes, but nothing else should.
    is_flipped = foot is not :base(_) and top is not :lip(_) and rng.below(2) == 0
    (plain, dotted) = if is_flipped { (top, foot) } else { (foot, top) }
    height = min(68 + (high.radius - low.radius).abs() / 4 + rng.below(14), tallest_course)
    courses.push(Course {
      plain,
      dotted,
      height,
      motif: motifs[at],
      swell: swell(low, high, edit rng),
    })
  }

  courses
}

fn is_smooth(name: u8) -> Bool { name is 'X' | 'Y' }

// A crack is named by its tongue.
fn crack_name(sign: u8) -> u8? {
  match sign {
    'A'..='Z' => sign
    'a'..='z' => sign - 'a' + 'A'
    else => none
  }
}

// The smooth cracks are the widest, so that they could pass for rims.
fn radii_of_cracks(pattern: Str, edit rng: Rng) -> Map<u8, Int> {
  names = Set.of(pattern.bytes.filter_map(crack_name))
  var free = copy crack_radii, radii = Map<u8, Int>()
  for name in names.keys().sorted_by(name => not is_smooth(name)) {
    at = if is_smooth(name) { free.size - 1 } else { rng.below(free.size) }
    radii[name] = free.remove(at) + rng.below(7) - 3
  }

  radii
}

// An end that isn't a crack takes its width from the crack at the course's other end.
fn draft(sign: u8, other: u8, radii: Map<u8, Int>, edit rng: Rng) -> Draft {
  if crack_name(sign) is some(name) { return Draft { sign, radius: radii[name] } }
  beyond = radii[crack_name(other) else panic("every course has a crack")]
  radius = match sign {
    '^' if beyond < 76 => beyond + 4 + rng.below(16)
    '^' if rng.below(2) == 0 => beyond + rng.below(6)
    '^' => 58 + rng.below(12)
    '=' => 50 + rng.below(10)
    else => 36 + beyond / 8 + rng.below(10)
  }

  Draft { sign, radius }
}

// The wall leans at a crack as the courses on its two sides do on average, so that it has no kink
// whichever of them are joined.
fn flare_of(name: u8, drafts: [(Draft, Draft)]) -> Int {
  ends = drafts.flat_map(((low, high)) => [(low, high), (high, low)])
  rises = ends
    .filter(((near, _)) => crack_name(near.sign) == name)
    .map(((near, far)) => (near.radius - far.radius) * (if near.sign == name { 1 } else { -1 }))

  3 * rises.sum() / (2 * rises.size)
}

fn end(near: Draft, far: Draft, cracks: Map<u8, Crack>, edit rng: Rng) -> End {
  if crack_name(near.sign) is some(name) {
    return if near.sign == name { :tongue(cracks[name]) } else { :groove(cracks[name]) }
  }

  (radius, lean) = (near.radius, rng.below(30))
  match near.sign {
    '_' => :base(Contour { radius, flare: -45 - lean })
    '^' => :lip(Contour { radius, flare: (if far.radius < 76 { 50 } else { 25 }) + lean })
    else => :collar(Contour { radius, flare: 25 + lean })
  }
}

// A course bellies out, and the more so the narrower it is. A neck does only enough to hold its
// letters.
fn swell(low: Draft, high: Draft, edit rng: Rng) -> Int {
  room = 106 - max(low.radius, high.radius)
  if high.sign is '^' | '=' or low.sign == '=' { return room / 8 - rng.below(4) }
  room / 6 + rng.below(room / 4 + 1)
}
