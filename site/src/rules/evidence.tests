import ./catalog { Case }
import ./lab { Method, Test, predict }
import ./samples { Pick, bowls, jar }

const brim = Edge { shard: 0, side: :dotted }
const onto_top = Neighbor.edge(Edge { shard: 2, side: :plain })

fn marks(is_dot_up: Bool) -> Finding {
  Finding { test: Test { shard: 3, method: :marks }, reading: :marks(is_dot_up) }
}

test "with no results, every neighbor is open" {
  expect neighbors_across([jar(), bowls()], brim) == [onto_top, Neighbor.rim]
  expect status([], [jar(), bowls()], brim, each(onto_top, Neighbor.rim)) == :open
}

test "marks that suit the bowls rule out the join, and strengthen the rim" {
  expect status([marks(false)], [jar(), bowls()], brim, onto_top) == :ruled_out([marks(false)])
  expect status([marks(false)], [jar(), bowls()], brim, :rim) == :strengthened(marks(false))
}

test "marks that suit the jar do the opposite" {
  expect status([marks(true)], [jar(), bowls()], brim, onto_top) == :strengthened(marks(true))
  expect status([marks(true)], [jar(), bowls()], brim, :rim) == :ruled_out([marks(true)])
}

test "a result says nothing of a join that has no rival, or that's in no assembly" {
  expect status([marks(true)], [jar(), bowls()], Edge { shard: 0, side: :plain }, :foot) == :open
  expect status([marks(true)], [jar(), bowls()], brim, :foot) == :open
}

test "the result that's named is the one that contradicts the join" {
  idle = Finding { test: Test { shard: 0, method: :wall }, reading: :wall(9) }
  expect status([idle, marks(false)], [jar(), bowls()], brim, onto_top)
    == :ruled_out([marks(false)])
  expect objection([idle, marks(false)], jar()) == marks(false)
}

// A slow model of a ruling. It tries each result, then each two, and so on, earliest first.
fn grounds_by_hand(findings: [Finding], having: [Layout]) -> List<Finding>? {
  if having.is_empty() { return none }
  for count in 1..=findings.size {
    if first_set(findings, count, having) is some(named) { return named }
  }

  none
}

fn first_set(findings: [Finding], count: Int, left: [Layout]) -> List<Finding>? {
  if count == 0 {
    return if left.is_empty() { List<Finding>() } else { none }
  }

  for at, finding in findings {
    agreeing = left.filter(layout => predict(layout, finding.test) == finding.reading)
    if first_set(findings[at + 1..], count - 1, agreeing) is some(rest) { return [finding] + rest }
  }

  none
}

// There's no budget here, and results may repeat each other, so that many sets tie. No budget buys
// more than seven.
test "every ruling names the results that a slow model does" (
  case: Case,
  truth: Pick,
  picks: List<(Pick, Method)>,
) {
  tray = case.tray()
  originals = tray.assemblies[truth % tray.assemblies.size]
  findings = picks[..min(picks.size, 7)].map(((pick, method)) => {
    test = Test { shard: pick % tray.shard_count(), method }
    Finding { test, reading: predict(originals, test) }
  })

  for edge in originals.edges() {
    for neighbor in neighbors_across(tray.assemblies, edge) {
      having = tray.assemblies.filter(layout => neighbor_in(layout, edge) == neighbor)
      ruling = status(findings, tray.assemblies, edge, neighbor)
      match grounds_by_hand(findings, having) {
        some(named) => expect ruling == :ruled_out(named)
        none => expect ruling is not :ruled_out(_)
      }
    }
  }
}
