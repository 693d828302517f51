// Where the player is.
import ../rules/catalog { Case }

// The welcome is the Storeroom with no crate open. It has no keys of its own in storage, so it's
// saved as a visit to the tray or crate that was left for it.
pub type Location = at(Case) | welcome(left: Case)

// The tray or crate that the player is at, or was last at.
pub fn Location.last_case(self) -> Case {
  match self {
    :at(case) | :welcome(case) => case
  }
}

pub fn Location.shown_case(self) -> Case? {
  if self is :at(case) { case } else { none }
}
