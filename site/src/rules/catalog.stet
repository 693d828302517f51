// The museum's six trays, and its crates. Only their courses are given. The rival assemblies and
// the budget are worked out from those, and any of the assemblies may be dealt as the truth.
import json { Json }
import ./codes { Code }
import ./crates
import ./lab { cost }
import ./shards { Contour, Course, Crack, End, Motif }
import ./tray { Tray }

pub type Case = well | cellar | shrine | kitchen | wreck | kiln | crate(Code)

Case is Json

pub const six_trays: List<Case> = [:well, :cellar, :shrine, :kitchen, :wreck, :kiln]

pub fn Case.code(self) -> Code? {
  if self is :crate(code) { code } else { none }
}

pub table place(case: Case) -> Str {
  :well     => "Well"
  :cellar   => "Cellar"
  :shrine   => "Shrine"
  :kitchen  => "Kitchen"
  :wreck    => "Wreck"
  :kiln     => "Kiln"
  :crate(_) => "Storeroom"
}

table spare_hours(case: Case) -> Size {
  :well or :cellar              => 2
  :shrine or :kitchen or :wreck => 1
  :kiln                         => 0
  :crate(code)                  => code.size.spare_hours
}

pub table story(case: Case) -> Str {
  :well     => "The digger's notes say one tall jar. The old label says two squat bowls."
  :cellar   => "Two pots fell from one shelf. Which neck went where, and is a neck really a foot?"
  :shrine   => "One offering flask, all agree. But in what order did its bulbs rise?"
  :kitchen  => "Three open bowls, or did one of them have a shoulder and a neck?"
  :wreck    => "The sea has polished these breaks until some could pass for rims."
  :kiln     => "Three pots burst in one firing, and there isn't an hour to spare."
  :crate(_) => "Straight from the dig, and there's only one try."
}

pub fn Case.tray(self) -> Tray {
  claim if self is :crate(code) {
    crates.is_within_limits(code.size, result)
      and result.budget == cost(result.plan) + (if code.size == :large { 0 } else { 1 })
  }

  tray = Tray.checked(@courses(), spare_hours(self)) else panic("every tray in the catalog is fair")
  if self is :crate(code) and not crates.is_within_limits(code.size, tray) {
    panic("every pattern is within its size's limits")
  }

  tray
}

pub fn Case.courses(self) -> List<Course> {
  match self {
    :well => well()
    :cellar => cellar()
    :shrine => shrine()
    :kitchen => kitchen()
    :wreck => wreck()
    :kiln => kiln()
    :crate(code) => crates.courses_for(code)
  }
}

fn well() -> List<Course> {
  (low, girth, high) = (sharp(11, 104, 55), smooth(12, 126), sharp(13, 96, 85))
  [
    course(base(50, -40), :tongue(low), 96, :rays),
    course(:groove(low), :tongue(girth), 84, :waves),
    course(:groove(girth), :groove(high), 78, :zigzag),
    course(collar(56, 55), :tongue(high), 96, :dots, swell: -8),
  ]
}

fn cellar() -> List<Course> {
  (waist, throat) = (sharp(21, 92, 25), sharp(22, 62, -30))
  [
    course(base(48, -90), :groove(throat), 132, :ferns, swell: 26),
    course(:tongue(throat), collar(58, 60), 92, :bands, swell: -4),
    course(collar(56, 45), :tongue(waist), 100, :rays, swell: -4),
    course(:groove(waist), :tongue(throat), 104, :waves, swell: 14),
    course(:groove(throat), collar(46, 25), 78, :dots, swell: 2),
  ]
}

fn shrine() -> List<Course> {
  waist = sharp(31, 56, -15)
  [
    course(base(74, 40), :tongue(waist), 70, :rays),
    course(:groove(waist), :tongue(waist), 108, :ferns, swell: 52),
    course(:groove(waist), :tongue(waist), 72, :dots, swell: 16),
    course(:groove(waist), :tongue(waist), 90, :lattice, swell: 34),
    course(:groove(waist), lip(68, 80), 76, :zigzag, swell: -6),
  ]
}

fn kitchen() -> List<Course> {
  (stem, low, girth) = (sharp(41, 54, 70), sharp(42, 90, 50), smooth(43, 112))
  [
    course(base(62, 60), :tongue(stem), 70, :bands, swell: -14),
    course(:groove(stem), :tongue(low), 66, :dots),
    course(:groove(low), :tongue(girth), 100, :ferns, swell: 4),
    course(collar(50, 50), :groove(girth), 108, :rays),
    course(base(48, -80), :tongue(low), 72, :arches),
    course(:groove(low), :tongue(girth), 66, :zigzag),
  ]
}

fn wreck() -> List<Course> {
  (low, girth, neck) = (sharp(51, 70, 60), smooth(52, 98), sharp(53, 52, -40))
  [
    course(collar(52, 55), :tongue(low), 74, :dots, swell: -10),
    course(:groove(low), :tongue(girth), 84, :waves),
    course(:groove(girth), :groove(girth), 76, :ferns, swell: 8),
    course(base(56, -75), :tongue(girth), 78, :arches),
    course(base(38, -30), :tongue(low), 80, :rays),
    course(:groove(low), :tongue(neck), 100, :lattice, swell: 14),
    course(:groove(neck), lip(60, 70), 70, :zigzag, swell: -4),
  ]
}

fn kiln() -> List<Course> {
  (waist, low) = (sharp(61, 58, -25), sharp(62, 82, 20))
  [
    course(base(46, -70), :tongue(waist), 116, :waves, swell: 32),
    course(:groove(waist), :groove(waist), 80, :rays, swell: 10),
    course(:tongue(waist), lip(66, 80), 68, :dots, swell: -6),
    course(collar(52, 50), :groove(low), 84, :arches, swell: -6),
    course(:tongue(low), :groove(waist), 84, :lattice, swell: 6),
    course(:tongue(waist), collar(46, 40), 76, :bands, swell: -8),
    course(base(44, -60), :tongue(low), 92, :ferns, swell: 4),
    course(:groove(low), lip(96, 60), 68, :zigzag),
  ]
}

fn course(plain: End, dotted: End, height: Int, motif: Motif, swell: Int = 0) -> Course {
  Course { plain, dotted, height, motif, swell }
}

fn base(radius: Int, flare: Int) -> End { :base(Contour { radius, flare }) }
fn lip(radius: Int, flare: Int) -> End { :lip(Contour { radius, flare }) }
fn collar(radius: Int, flare: Int) -> End { :collar(Contour { radius, flare }) }

// A crack's flare is given as its tongue has it.
fn sharp(pattern: Int, radius: Int, flare: Int) -> Crack {
  Crack { pattern, contour: Contour { radius, flare } }
}

fn smooth(pattern: Int, radius: Int) -> Crack {
  Crack { ..sharp(pattern, radius, 0), is_smooth: true }
}
