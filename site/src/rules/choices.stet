// The ways to choose some items from a list. A choice is given by their positions, in order.

pub spec fn is_choice(picks: [Size], count: Int) -> Bool {
  every later in 0..picks.size {
    picks[later] < count and every earlier in 0..later { picks[earlier] < picks[later] }
  }
}

// There are 2^count of them, which is few for the results that one budget can buy.
pub fn choices(count: Size) -> List<List<Size>> {
  claim every picks: List<Size> { result.has(picks) == is_choice(picks, count) }

  if count == 0 { return [[]] }
  last: Size = count - 1
  without_last = choices(last)
  with_last = without_last.map(picks => picks + [last])
  prove every picks: List<Size> {
    if is_choice(picks, count) and not is_choice(picks, last) { with_last.has(picks) }
  } by {
    prove is_choice(picks[..picks.size - 1], last)
  }

  without_last + with_last
}
