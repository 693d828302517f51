// What the results so far say about each assembly and each join. Nothing here knows the truth.
import ./choices { choices, is_choice }
import ./lab { Finding }
import ./layout { Layout }
import ./shards { Edge }

// What can lie beyond an edge: another shard's edge, the open air or the table.
pub type Neighbor = edge(Edge) | rim | foot

pub type Status = open | strengthened(Finding) | ruled_out(List<Finding>)

// An edge's neighbor is the edge that it's joined to. If there's none, it's a rim or a foot.
pub spec fn has_neighbor(layout: Layout, edge: Edge, neighbor: Neighbor) -> Bool {
  match neighbor {
    :edge(other) => layout.has_join(edge, other)
    :rim => layout.is_open(edge) and layout.facing(edge) == :up
    :foot => layout.is_open(edge) and layout.facing(edge) != :up
  }
}

// A result contradicts a join if every assembly that has the join predicts another reading. A join
// that's in no assembly is a dead end, but no result is blamed for that.
pub spec fn tells_against(
  finding: Finding,
  assemblies: [Layout],
  edge: Edge,
  neighbor: Neighbor,
) -> Bool {
  (any layout in assemblies { has_neighbor(layout, edge, neighbor) })
    and every layout in assemblies {
      if has_neighbor(layout, edge, neighbor) { not finding.suits(layout) }
    }
}

// Some assembly has the join, and predicts every one of the results.
pub spec fn is_possible(
  findings: [Finding],
  assemblies: [Layout],
  edge: Edge,
  neighbor: Neighbor,
) -> Bool {
  any layout in assemblies {
    has_neighbor(layout, edge, neighbor) and every finding in findings { finding.suits(layout) }
  }
}

// Some assembly has the join, and the results between them contradict every one that does.
pub spec fn refute(
  findings: [Finding],
  assemblies: [Layout],
  edge: Edge,
  neighbor: Neighbor,
) -> Bool {
  (any layout in assemblies { has_neighbor(layout, edge, neighbor) })
    and not is_possible(findings, assemblies, edge, neighbor)
}

// The named results are the fewest of the findings that refute the join, in the order that they
// came. Of equally few, they're those whose first came earliest, then their second, and so on.
pub spec fn are_grounds(
  named: [Finding],
  findings: [Finding],
  assemblies: [Layout],
  edge: Edge,
  neighbor: Neighbor,
) -> Bool {
  refute(named, assemblies, edge, neighbor) and any picks: List<Size> {
    is_choice(picks, findings.size)
      and named == picks.map(at => findings[at])
      and every other: List<Size> {
        if is_choice(other, findings.size)
            and refute(other.map(at => findings[at]), assemblies, edge, neighbor) {
          picks.size < other.size or (picks.size == other.size and picks <= other)
        }
      }
  }
}

// The result contradicts some neighbor that the edge could have had.
pub spec fn narrows(finding: Finding, assemblies: [Layout], edge: Edge) -> Bool {
  any rival: Neighbor { tells_against(finding, assemblies, edge, rival) }
}

// The join is in a larger share of the assemblies that predict this result than of them all. Each
// assembly is as likely as any other to be dealt, so the result has made the join likelier.
pub spec fn makes_likelier(
  finding: Finding,
  assemblies: [Layout],
  edge: Edge,
  neighbor: Neighbor,
) -> Bool {
  having = assemblies.count(layout => has_neighbor(layout, edge, neighbor))
  left = assemblies.count(layout => finding.suits(layout))
  left_having =
    assemblies.count(layout => finding.suits(layout) and has_neighbor(layout, edge, neighbor))
  left_having * assemblies.size > having * left
}

// All of the results together leave the join in a smaller share of the assemblies than it had.
pub spec fn is_less_likely(
  findings: [Finding],
  assemblies: [Layout],
  edge: Edge,
  neighbor: Neighbor,
) -> Bool {
  having = assemblies.count(layout => has_neighbor(layout, edge, neighbor))
  left = assemblies.count(layout => suits_all(findings, layout))
  left_having =
    assemblies.count(layout => suits_all(findings, layout) and has_neighbor(layout, edge, neighbor))
  left_having * assemblies.size < having * left
}

spec fn suits_all(findings: [Finding], layout: Layout) -> Bool {
  every finding in findings { finding.suits(layout) }
}

// The result makes the join likelier, and contradicts a rival for either of its edges.
spec fn supports(finding: Finding, assemblies: [Layout], edge: Edge, neighbor: Neighbor) -> Bool {
  makes_likelier(finding, assemblies, edge, neighbor)
    and (narrows(finding, assemblies, edge)
      or (neighbor is :edge(other) and narrows(finding, assemblies, other)))
}

pub fn neighbor_in(layout: Layout, edge: Edge) -> Neighbor {
  claim every neighbor: Neighbor { (neighbor == result) == has_neighbor(layout, edge, neighbor) }

  if layout.partner(edge) is some(other) { return :edge(other) }
  if layout.facing(edge) == :up { :rim } else { :foot }
}

// The first result that contradicts the assembly.
pub fn objection(findings: [Finding], layout: Layout) -> Finding? {
  claim (result is none) == (every finding in findings { finding.suits(layout) })
  claim if result is some(finding) { findings.has(finding) and not finding.suits(layout) }

  findings.first_where(finding => finding.contradicts(layout))
}

pub fn survives(findings: [Finding], layout: Layout) -> Bool {
  claim result == (every finding in findings { finding.suits(layout) })

  not findings.any(finding => finding.contradicts(layout))
}

pub fn rules_out(finding: Finding, assemblies: [Layout], edge: Edge, neighbor: Neighbor) -> Bool {
  claim result == tells_against(finding, assemblies, edge, neighbor)

  assemblies.any(layout => neighbor_in(layout, edge) == neighbor)
    and assemblies.all(
      layout => neighbor_in(layout, edge) != neighbor or finding.contradicts(layout)
    )
}

pub fn status(findings: [Finding], assemblies: [Layout], edge: Edge, neighbor: Neighbor) -> Status {
  // A join is ruled out just when the results refute it, and it names those that are enough.
  claim (result is :ruled_out(_)) == refute(findings, assemblies, edge, neighbor)
  claim if result is :ruled_out(named) { are_grounds(named, findings, assemblies, edge, neighbor) }

  // It's strengthened just when it's still possible and no less likely than at first, and a result
  // supports it. That result is named.
  claim (result is :strengthened(_))
    == (is_possible(findings, assemblies, edge, neighbor)
      and not is_less_likely(findings, assemblies, edge, neighbor)
      and any finding in findings { supports(finding, assemblies, edge, neighbor) })
  claim if result is :strengthened(finding) {
    findings.has(finding) and supports(finding, assemblies, edge, neighbor)
  }

  if grounds(findings, assemblies, edge, neighbor) is some(named) { return :ruled_out(named) }
  supporter = supporter(findings, assemblies, edge, neighbor) else return :open
  :strengthened(supporter)
}

fn grounds(
  findings: [Finding],
  assemblies: [Layout],
  edge: Edge,
  neighbor: Neighbor,
) -> List<Finding>? {
  claim (result is not none) == refute(findings, assemblies, edge, neighbor)
  claim if result is some(named) { are_grounds(named, findings, assemblies, edge, neighbor) }

  having = assemblies.filter(layout => neighbor_in(layout, edge) == neighbor)
  if having.is_empty() or not contradict_all(findings, having) { return none }
  prove every some_results: List<Finding> {
    refute(some_results, assemblies, edge, neighbor) == none_survives(some_results, having)
  }

  fewest_against(findings, having).map(at => findings[at])
}

spec fn none_survives(findings: [Finding], layouts: [Layout]) -> Bool {
  every layout in layouts {
    any finding in findings { not finding.suits(layout) }
  }
}

fn contradict_all(findings: [Finding], layouts: [Layout]) -> Bool {
  claim result == none_survives(findings, layouts)

  not layouts.any(layout => survives(findings, layout))
}

// The positions of the fewest and earliest results that contradict all of the layouts.
fn fewest_against(findings: [Finding], layouts: [Layout]) -> List<Size> {
  claim is_choice(result, findings.size) and none_survives(result.map(at => findings[at]), layouts)
  claim every other: List<Size> {
    if is_choice(other, findings.size) and none_survives(other.map(at => findings[at]), layouts) {
      result.size < other.size or (result.size == other.size and result <= other)
    }
  }

  enough =
    choices(findings.size).filter(picks => contradict_all(picks.map(at => findings[at]), layouts))
  enough.min_by(picks => (picks.size, picks[..])) else panic("all of the results are enough")
}

// Without any one of the results that a ruling names, the join would still be possible.
pub proof fn no_named_result_is_spare(
  named: [Finding],
  findings: [Finding],
  assemblies: [Layout],
  edge: Edge,
  neighbor: Neighbor,
) {
  require are_grounds(named, findings, assemblies, edge, neighbor)
  claim every finding in named { findings.has(finding) }
  claim every spare in 0..named.size {
    is_possible(named[..spare] + named[spare + 1..], assemblies, edge, neighbor)
  }

  prove every picks: List<Size> {
    every spare in 0..picks.size {
      if is_choice(picks, findings.size) and named == picks.map(at => findings[at]) {
        is_choice(picks[..spare] + picks[spare + 1..], findings.size)
          and (picks[..spare] + picks[spare + 1..]).map(at => findings[at])
            == named[..spare] + named[spare + 1..]
      }
    }
  }
}

// The result that strengthens the join. One that rules out a rival for this edge is named before
// one that only does so for the edge that it meets.
fn supporter(
  findings: [Finding],
  assemblies: [Layout],
  edge: Edge,
  neighbor: Neighbor,
) -> Finding? {
  is_standing =
    assemblies.any(layout => neighbor_in(layout, edge) == neighbor and survives(findings, layout))
  if not is_standing or gain(findings, assemblies, edge, neighbor) < 0 { return none }

  favoring = findings.filter(finding => gain([finding], assemblies, edge, neighbor) > 0)
  if favoring.is_empty() { return none }
  if first_to_narrow(favoring, assemblies, edge) is some(finding) { return finding }
  if neighbor is :edge(other) { first_to_narrow(favoring, assemblies, other) } else { none }
}

fn first_to_narrow(findings: [Finding], assemblies: [Layout], edge: Edge) -> Finding? {
  claim (result is none) == (every finding in findings { not narrows(finding, assemblies, edge) })
  claim if result is some(finding) { findings.has(finding) and narrows(finding, assemblies, edge) }

  rivals = neighbors_across(assemblies, edge)
  findings.first_where(finding => rivals.any(rival => rules_out(finding, assemblies, edge, rival)))
}

// This is above zero if the results leave the join in a larger share of the assemblies than it had,
// and below zero if in a smaller one.
fn gain(findings: [Finding], assemblies: [Layout], edge: Edge, neighbor: Neighbor) -> Int {
  claim (result < 0) == is_less_likely(findings, assemblies, edge, neighbor)
  claim if findings.size == 1 {
    (result > 0) == makes_likelier(findings[0], assemblies, edge, neighbor)
  }

  having = assemblies.count(layout => neighbor_in(layout, edge) == neighbor)
  left = assemblies.count(layout => survives(findings, layout))
  left_having =
    assemblies.count(layout => survives(findings, layout) and neighbor_in(layout, edge) == neighbor)
  prove having == assemblies.count(layout => has_neighbor(layout, edge, neighbor))
  prove left == assemblies.count(layout => suits_all(findings, layout))
  prove left_having == assemblies.count(
    layout => suits_all(findings, layout) and has_neighbor(layout, edge, neighbor)
  )
  proof if findings.size == 1 {
    count_same(
      assemblies,
      layout => suits_all(findings, layout),
      layout => findings[0].suits(layout),
    )
    count_same(
      assemblies,
      layout => suits_all(findings, layout) and has_neighbor(layout, edge, neighbor),
      layout => findings[0].suits(layout) and has_neighbor(layout, edge, neighbor),
    )
  }

  left_having * assemblies.size - having * left
}

// A join is as likely from one of its edges as from the other, so only one is counted.
pub proof fn likelihood_is_mutual(
  findings: [Finding],
  assemblies: [Layout],
  one: Edge,
  other: Edge,
) {
  claim is_less_likely(findings, assemblies, one, :edge(other))
      == is_less_likely(findings, assemblies, other, :edge(one)) by {
    count_same(
      assemblies,
      layout => has_neighbor(layout, one, :edge(other)),
      layout => has_neighbor(layout, other, :edge(one)),
    )
    count_same(
      assemblies,
      layout => suits_all(findings, layout) and has_neighbor(layout, one, :edge(other)),
      layout => suits_all(findings, layout) and has_neighbor(layout, other, :edge(one)),
    )
  }

  claim every finding: Finding {
    makes_likelier(finding, assemblies, one, :edge(other))
      == makes_likelier(finding, assemblies, other, :edge(one))
  } by {
    count_same(
      assemblies,
      layout => finding.suits(layout) and has_neighbor(layout, one, :edge(other)),
      layout => finding.suits(layout) and has_neighbor(layout, other, :edge(one)),
    )
  }
}

// Each neighbor that the edge has in some assembly, once.
pub fn neighbors_across(assemblies: [Layout], edge: Edge) -> List<Neighbor> {
  claim every neighbor: Neighbor {
    result.has(neighbor) == (any layout in assemblies { has_neighbor(layout, edge, neighbor) })
  }

  var neighbors = List<Neighbor>()
  for layout in assemblies {
    neighbor = neighbor_in(layout, edge)
    if not neighbors.has(neighbor) { neighbors.push(neighbor) }
  }

  neighbors
}
