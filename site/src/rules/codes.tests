test "case, surrounding spaces, leading zeros and a missing hyphen don't matter" {
  typed = each("M-4821", " m004821 ", "m-4821", "M4821", "\tM-4821\u{a0}", "M-{"0".repeat(40)}4821")
  expect read_code(typed) == Code { size: :medium, number: 4821 }
}

test "the first and the last numbers are codes" {
  expect read_code("S-1") == Code { size: :small, number: 1 }
  expect read_code("L-999999") == Code { size: :large, number: 999_999 }
}

test "anything else isn't a code" {
  for typed in [
    "X-12", "M-0", "M-1000000", "M-12a", "M--12", "M", "M-", "", " ", "12", "-12", "M 12", "M- 12",
    "M-1 2", "M-+12", "M+12", "M-1_2", "M-1.0", "M-1e3", "MM-12", "M–12", "M-１２", "ſ-7",
    "M-18446744073709551617",
  ] {
    expect read_code(typed) is none
  }
}

test "a code reads back as it's shown" (code: Code) { expect read_code(code.text()) == code }

test "a new code skips those that have been opened, and goes round from the last" {
  opened = Set.of(["S-7", "S-8", "M-9", "S-999999", "S-1"].filter_map(read_code))
  expect unopened_code(:small, 7, opened)?.text() == "S-9"
  expect unopened_code(:small, 999_999, opened)?.text() == "S-2"
  expect unopened_code(:large, 7, opened)?.text() == "L-7"
}
