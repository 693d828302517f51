// The ways to choose some items from a list. A choice is given by their positions, in order.

pub spec fn is_choice(picks: [Size], count: Int) -> Bool {
  every later in 0..picks.size {
    picks[later] < count and every earlier in 0..later { picks[earlier] < picks[later] }
  }
}
