// A crate's code, such as L-4821, which is all that's needed to make that crate.
import json { Json }
import unicode

pub table CrateSize | label: Str | initial: Str | spare_hours: Size {
  small             | "Small"    | "S"          | 1
  medium            | "Medium"   | "M"          | 1
  large             | "Large"    | "L"          | 0
}

pub const last_number = 999_999
pub type CrateNumber = Int where 1 <= it <= last_number

pub data Code { size: CrateSize, number: CrateNumber }

Code is Json

pub fn Code.text(self) -> Text { "{@size.initial}-{@number}" }

// Case, surrounding spaces, leading zeros and a missing hyphen don't matter.
pub fn read_code(typed: Str) -> Code? {
  text = unicode.trim(typed).upper_ascii()
  size = try CrateSize.all.first_where(size => text.starts_with(size.initial))
  digits = text.bytes[1..].strip_prefix("-") else text.bytes[1..]
  Code { size, number: try CrateNumber.of(try digits.parse_digits(10)) }
}

// The six trays are dealt from seeds below this.
pub const first_crate_seed = 1_000_000_000

// Two deals with one seed would draw alike, so the originals of one would be a clue to the other's.
pub fn Code.seed(self) -> Int {
  claim result >= first_crate_seed

  first_crate_seed + 1_000_000 * Int(@size) + @number
}

pub proof fn no_two_crates_share_a_seed(one: Code, other: Code) {
  claim one == other or one.seed() != other.seed()
}

// The first code of this size that isn't among those given, going round from a number.
pub fn unopened_code(size: CrateSize, from: CrateNumber, opened: Set<Code>) -> Code? {
  claim if result is some(code) { code.size == size and not opened.has(code) }
  claim if result is none {
    every number: CrateNumber { opened.has(Code { size, number }) }
  }

  for number in from..=last_number {
    if not opened.has(Code { size, number }) { return Code { size, number } }
  }

  for number in 1..from {
    if not opened.has(Code { size, number }) { return Code { size, number } }
  }

  none
}
