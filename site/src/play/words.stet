// The sentences in which the page reports readings and what follows from them.
import ../rules/evidence { Neighbor, neighbor_in }
import ../rules/lab { Finding, Reading, Test, predict }
import ../rules/layout { Layout }
import ../rules/shards { Edge, Shard }
import ./game { Game }

// Such as "A, B or C".
pub fn listed(items: [Text], conjunction: Str) -> Text {
  if items.size < 2 { return items.join("") }
  "{items[..items.size - 1].join(", ")} {conjunction} {items[items.size - 1]}"
}

pub fn spelled(count: Int) -> Text {
  match count {
    1 => "one"
    2 => "two"
    3 => "three"
    else => "{count}"
  }
}

pub fn pots(layout: Layout) -> Text {
  count = layout.pieces().size
  if count == 1 { "one pot" } else { "{spelled(count)} pots" }
}

// Such as "C D F M".
pub fn letters(game: Game, pot: [Shard]) -> Text {
  pot.map(shard => game.letter(shard)).sorted().join(" ")
}

pub fn test_name(game: Game, test: Test) -> Text {
  "{test.method.noun} of {game.letter(test.shard)}"
}

pub fn reading(game: Game, value: Reading) -> Text {
  match value {
    :marks(is_dot_up) => if is_dot_up { "dot up" } else { "dot down" }
    :wall(mm) => "{mm} mm"
    :clay(none) => "like no base"
    :clay(some(course)) =>
      "like base {[2 * course, 2 * course + 1].map(half => game.letter(half)).sorted().join("+")}"
  }
}

// Such as "the wall thickness of C (8 mm)".
pub fn citation(game: Game, finding: Finding) -> Text {
  "the {test_name(game, finding.test)} ({reading(game, finding.reading)})"
}

// One result's citation, or else "X and Y together".
pub fn grounds(game: Game, named: [Finding]) -> Text {
  citations = listed(named.map(finding => citation(game, finding)), "and")
  if named.size > 1 { "{citations} together" } else { citations }
}

// Names the results that rule a neighbor out. If there's one, it says what that would have had to
// be.
pub fn refutation(game: Game, named: [Finding], edge: Edge, neighbor: Neighbor) -> Text {
  ruling = "Ruled out by {grounds(game, named)}."
  [finding] = named else return ruling
  having = game.assemblies().filter(layout => neighbor_in(layout, edge) == neighbor)
  var needed = List<Text>()
  for layout in having {
    value = reading(game, predict(layout, finding.test))
    if not needed.has(value) { needed.push(value) }
  }

  "{ruling} It would have read {listed(needed.sorted(), "or")}."
}

pub fn hours(count: Int) -> Text { count.with_noun("hour", "hours") }
