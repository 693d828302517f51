// One deal of a tray, and the reconstructions that the player has found so far.
import ../rules/catalog { Case }
import ../rules/evidence { Neighbor, Status, has_neighbor }
import ../rules/inquiry { Inquiry }
import ../rules/lab { Finding, Reading, Test, predict, reading_in }
import ../rules/layout { Layout }
import ../rules/moves
import ../rules/search { is_assembly }
import ../rules/shards { Edge, Shard }
import ../rules/tray { whole_pots_are_listed }
import ../rules/draws { Draw }

part proofs/secrecy

// I and O are left out, since they read as a word or as digits.
const letters = "ABCDEFGHJKLMNPQRSTUVWXYZ"

pub data Game {
  case: Case,
  seed: Int,
  inquiry: Inquiry,
  // The shards in the order of their letters.
  order: List<Shard>,
  // Positions in the tray's assemblies. The player sees them numbered from 1, in this order.
  found: List<Size> = [],
}

// The seed chooses the truth and the letters, so the same seed always gives the same game.
// A crate has only the one that its code gives.
pub fn Game.new(case: Case, dealt_from: Int) -> Game {
  claim result.case == case
  claim result.seed == (if case is :crate(code) { code.seed() } else { dealt_from })

  seed = if case is :crate(code) { code.seed() } else { dealt_from }
  var rng = Draw.truth_and_letters.generator(seed)
  tray = case.tray()
  truth = rng.below(tray.assemblies.size)
  var order = tray.assemblies[0].shards()
  rng.shuffle(edit order)
  Game { case, seed, inquiry: Inquiry(tray, truth), order }
}

pub fn Game.assemblies(self) -> [Layout] { @inquiry.tray.assemblies }

pub fn Game.letter(self, shard: Shard) -> Text {
  at = @order.find(shard) else panic("every shard has a letter")
  letters[at..at + 1]
}

// The number of the reconstruction that has this layout, if it has been found.
pub fn Game.number_of(self, layout: Layout) -> Int? {
  1 + try @found.find(try @assemblies().find(layout))
}

// Adds the layout to those found, if it's whole and new.
pub fn Game.note(edit self, layout: Layout) {
  // Any whole pots that the player builds are kept, and those already found keep their numbers.
  claim if is_assembly(@inquiry.tray.assemblies[0].courses, layout) {
    any at in @found { @inquiry.tray.assemblies.get(at) == layout }
  }

  claim @found.starts_with(old @found) and identical(self, Game { ..old self, found: @found })

  proof if is_assembly(@inquiry.tray.assemblies[0].courses, layout) {
    whole_pots_are_listed(@inquiry.tray, layout)
  }

  assembly = @assemblies().find(layout) else return
  if not @found.has(assembly) { @found.push(assembly) }
}

// In a crate, the first reconstruction has to be built by hand.
pub fn Game.will_colleague_help(self) -> Bool { @case is not :crate(_) or not @found.is_empty() }

// An assembly that hasn't been found. One that's still standing comes first, and the truth plays no
// part in the choice.
pub fn Game.suggestion(self) -> Layout? {
  claim (result is none)
    == ((@case is :crate(_) and @found.is_empty())
      or every layout in @inquiry.tray.assemblies { @number_of(layout) is not none })

  if not @will_colleague_help() { return none }
  unfound = @assemblies().filter(layout => @number_of(layout) is none)
  unfound.first_where(layout => evidence.survives(@inquiry.findings, layout))
    else try unfound.first()
}

// Each edge that fits this one, by letter, and then the rim or the foot if it could be one.
pub fn Game.candidates(self, edge: Edge) -> List<Neighbor> {
  fits = moves.fitting(@assemblies()[0], edge).sorted_by(other => @letter(other.shard))
  endings =
    evidence.neighbors_across(@assemblies(), edge).filter(neighbor => neighbor is not :edge(_))
  fits.map(other => Neighbor.edge(other)) + endings
}

// What the player's results say about a neighbor.
pub fn Game.status(self, edge: Edge, neighbor: Neighbor) -> Status {
  spec findings = @inquiry.findings
  spec assemblies = @inquiry.tray.assemblies

  // So all that's claimed of that function holds of what the player is told.
  claim result == evidence.status(findings, assemblies, edge, neighbor)

  // A join that really existed is never ruled out.
  claim if has_neighbor(@inquiry.real_pots(), edge, neighbor) { result is not :ruled_out(_) }

  // Once only the originals are left, every join that only their rivals have is ruled out.
  claim if every layout in assemblies {
    layout == @inquiry.real_pots() or any finding in findings { not finding.suits(layout) }
  } {
    (result is :ruled_out(_))
      == (not has_neighbor(@inquiry.real_pots(), edge, neighbor)
        and any rival in assemblies { has_neighbor(rival, edge, neighbor) })
  }

  evidence.status(@inquiry.findings, @assemblies(), edge, neighbor)
}

pub fn Game.objection(self, layout: Layout) -> Finding? {
  evidence.objection(@inquiry.findings, layout)
}

// Each reading that the test could give, with the numbers of the reconstructions that predict it.
// It covers those that have been found and are still standing.
pub fn Game.forecast(self, test: Test) -> Map<Reading, List<Int>> {
  claim every reading: Reading {
    every number: Int {
      (result.get(reading) is some(listed) and listed.has(number))
        == @predicts(number, test, reading)
    }
  }

  var numbers = Map<Reading, List<Int>>()
  for at, assembly in @found {
    invariant every reading: Reading {
      every number: Int {
        (numbers.get(reading) is some(listed) and listed.has(number))
          == (number <= at and @predicts(number, test, reading))
      }
    }

    layout = @assemblies()[assembly]
    if @objection(layout) is none {
      numbers.get_or_insert(predict(layout, test), []).push(at + 1)
    }
  }

  numbers
}

// The reconstruction with this number is still standing, and would give this reading.
spec fn Game.predicts(self, number: Int, test: Test, reading: Reading) -> Bool {
  assembly = @found.get(number - 1) else return false
  layout = @inquiry.tray.assemblies.get(assembly) else return false
  reading_in(layout, test) == reading
    and every finding in @inquiry.findings { finding.suits(layout) }
}
