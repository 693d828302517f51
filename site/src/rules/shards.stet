// What a shard is, and which of its edges fit which.
//
// A pot is a stack of courses, or rings of clay. Each course has broken down the middle into two
// shards, so a shard has three edges: one at each end of its course, and one that faces its mate.

// The wall's radius at the end of a course, and how far it leans outward there, in percent.
pub data Contour { radius: Int, flare: Int }

// The line of a break. Wear has made several breaks alike, which is why there are rival
// reconstructions. A smooth one is so worn that it could also be a rim.
pub data Crack { pattern: Int, contour: Contour, is_smooth: Bool = false }

// A tongue and a groove are the two sides of a crack. A collar could be a foot or a mouth.
pub type End = base(Contour) | lip(Contour) | collar(Contour) | tongue(Crack) | groove(Crack)

pub type Motif = bands | zigzag | dots | waves | rays | lattice | arches | ferns

// The conservator has chalked a dot at one end of every shard, to tell its ends apart.
pub data Course { plain: End, dotted: End, height: Int, motif: Motif, swell: Int = 0 }

// Shards 0 and 1 are the left and right halves of course 0, with the dot up, and so on.
pub type Shard = Size

pub type Side = plain | dotted | inner
pub data Edge { shard: Shard, side: Side }

pub fn course_of(shard: Shard) -> Size { shard / 2 }
pub fn is_left_half(shard: Shard) -> Bool { shard % 2 == 0 }

pub fn Course.end(self, side: Side) -> End? {
  match side {
    :plain => @plain
    :dotted => @dotted
    :inner => none
  }
}

pub fn End.fits(self, other: End) -> Bool {
  match (self, other) {
    (:tongue(one), :groove(another)) | (:groove(one), :tongue(another)) => one == another
    else => false
  }
}

pub fn End.crack(self) -> Crack? {
  match self {
    :tongue(crack) | :groove(crack) => crack
    else => none
  }
}

pub fn End.can_be_foot(self) -> Bool { self is :base(_) | :collar(_) }

pub fn End.can_be_rim(self) -> Bool {
  match self {
    :base(_) => false
    :lip(_) | :collar(_) => true
    :tongue(crack) | :groove(crack) => crack.is_smooth
  }
}
