// What the results so far say about each assembly and each join. Nothing here knows the truth.
import ./lab { Finding }
import ./layout { Layout }
import ./shards { Edge }

// What can lie beyond an edge: another shard's edge, the open air or the table.
pub type Neighbor = edge(Edge) | rim | foot

pub type Status = open | strengthened(Finding) | ruled_out(Finding)

// An edge's neighbor is the edge that it's joined to. If there's none, it's a rim or a foot.
pub spec fn has_neighbor(layout: Layout, edge: Edge, neighbor: Neighbor) -> Bool {
  match neighbor {
    :edge(other) => layout.has_join(edge, other)
    :rim => layout.is_open(edge) and layout.facing(edge) == :up
    :foot => layout.is_open(edge) and layout.facing(edge) != :up
  }
}

// A result contradicts a join if every assembly that has the join predicts another reading. A join
// that's in no assembly is a dead end, but no result is blamed for that.
pub spec fn tells_against(
  finding: Finding,
  assemblies: [Layout],
  edge: Edge,
  neighbor: Neighbor,
) -> Bool {
  (any layout in assemblies { has_neighbor(layout, edge, neighbor) })
    and every layout in assemblies {
      if has_neighbor(layout, edge, neighbor) { not finding.suits(layout) }
    }
}

// Some assembly has the join, and predicts every one of the results.
pub spec fn is_possible(
  findings: [Finding],
  assemblies: [Layout],
  edge: Edge,
  neighbor: Neighbor,
) -> Bool {
  any layout in assemblies {
    has_neighbor(layout, edge, neighbor) and every finding in findings { finding.suits(layout) }
  }
}

// The result contradicts some neighbor that the edge could have had.
pub spec fn narrows(finding: Finding, assemblies: [Layout], edge: Edge) -> Bool {
  any rival: Neighbor { tells_against(finding, assemblies, edge, rival) }
}

// The join is in a larger share of the assemblies that predict this result than of them all. Each
// assembly is as likely as any other to be dealt, so the result has made the join likelier.
pub spec fn makes_likelier(
  finding: Finding,
  assemblies: [Layout],
  edge: Edge,
  neighbor: Neighbor,
) -> Bool {
  having = assemblies.count(layout => has_neighbor(layout, edge, neighbor))
  left = assemblies.count(layout => finding.suits(layout))
  left_having =
    assemblies.count(layout => finding.suits(layout) and has_neighbor(layout, edge, neighbor))
  left_having * assemblies.size > having * left
}

pub fn neighbor_in(layout: Layout, edge: Edge) -> Neighbor {
  claim every neighbor: Neighbor { (neighbor == result) == has_neighbor(layout, edge, neighbor) }

  if layout.partner(edge) is some(other) { return :edge(other) }
  if layout.facing(edge) == :up { :rim } else { :foot }
}

// The first result that contradicts the assembly.
pub fn objection(findings: [Finding], layout: Layout) -> Finding? {
  claim (result is none) == (every finding in findings { finding.suits(layout) })
  claim if result is some(finding) { findings.has(finding) and not finding.suits(layout) }

  findings.first_where(finding => finding.contradicts(layout))
}

pub fn survives(findings: [Finding], layout: Layout) -> Bool {
  claim result == (every finding in findings { finding.suits(layout) })

  not findings.any(finding => finding.contradicts(layout))
}

pub fn rules_out(finding: Finding, assemblies: [Layout], edge: Edge, neighbor: Neighbor) -> Bool {
  claim result == tells_against(finding, assemblies, edge, neighbor)

  assemblies.any(layout => neighbor_in(layout, edge) == neighbor)
    and assemblies.all(
      layout => neighbor_in(layout, edge) != neighbor or finding.contradicts(layout)
    )
}

pub fn status(findings: [Finding], assemblies: [Layout], edge: Edge, neighbor: Neighbor) -> Status {
  // A join is ruled out only with a result that was really obtained, and that contradicts it.
  claim if result is :ruled_out(finding) {
    findings.has(finding) and tells_against(finding, assemblies, edge, neighbor)
  }

  claim (result is :ruled_out(_))
    == (any finding in findings { tells_against(finding, assemblies, edge, neighbor) })

  // It's strengthened just when it's still possible, and a result both contradicts one of its
  // rivals and makes it likelier.
  claim if result is :strengthened(finding) {
    findings.has(finding)
      and narrows(finding, assemblies, edge)
      and makes_likelier(finding, assemblies, edge, neighbor)
  }

  claim (result is :strengthened(_))
    == (is_possible(findings, assemblies, edge, neighbor) and any finding in findings {
      narrows(finding, assemblies, edge) and makes_likelier(finding, assemblies, edge, neighbor)
    })

  for finding in findings {
    if rules_out(finding, assemblies, edge, neighbor) { return :ruled_out(finding) }
  }

  supporter = supporter(findings, assemblies, edge, neighbor) else return :open
  :strengthened(supporter)
}

// A result strengthens a join that's still possible by ruling out a rival for the same edge, unless
// it has hit the join's own assemblies as hard as the rest.
fn supporter(
  findings: [Finding],
  assemblies: [Layout],
  edge: Edge,
  neighbor: Neighbor,
) -> Finding? {
  is_standing =
    assemblies.any(layout => neighbor_in(layout, edge) == neighbor and survives(findings, layout))
  if not is_standing { return none }
  rivals = neighbors_across(assemblies, edge)
  findings.first_where(finding => {
    rivals.any(rival => rules_out(finding, assemblies, edge, rival))
      and favors(finding, assemblies, edge, neighbor)
  })
}

fn favors(finding: Finding, assemblies: [Layout], edge: Edge, neighbor: Neighbor) -> Bool {
  claim result == makes_likelier(finding, assemblies, edge, neighbor)

  having = assemblies.count(layout => neighbor_in(layout, edge) == neighbor)
  left = assemblies.count(layout => not finding.contradicts(layout))
  left_having = assemblies.count(
    layout => not finding.contradicts(layout) and neighbor_in(layout, edge) == neighbor
  )
  prove having == assemblies.count(layout => has_neighbor(layout, edge, neighbor))
  prove left == assemblies.count(layout => finding.suits(layout))
  prove left_having
    == assemblies.count(layout => finding.suits(layout) and has_neighbor(layout, edge, neighbor))
  left_having * assemblies.size > having * left
}

// A join is as likely from one of its edges as from the other.
pub proof fn likelihood_is_mutual(assemblies: [Layout], one: Edge, other: Edge) {
  claim every finding: Finding {
    makes_likelier(finding, assemblies, one, :edge(other))
      == makes_likelier(finding, assemblies, other, :edge(one))
  } by {
    count_same(
      assemblies,
      layout => has_neighbor(layout, one, :edge(other)),
      layout => has_neighbor(layout, other, :edge(one)),
    )
    count_same(
      assemblies,
      layout => finding.suits(layout) and has_neighbor(layout, one, :edge(other)),
      layout => finding.suits(layout) and has_neighbor(layout, other, :edge(one)),
    )
  }
}

// Each neighbor that the edge has in some assembly, once.
pub fn neighbors_across(assemblies: [Layout], edge: Edge) -> List<Neighbor> {
  claim every neighbor: Neighbor {
    result.has(neighbor) == (any layout in assemblies { has_neighbor(layout, edge, neighbor) })
  }

  var neighbors = List<Neighbor>()
  for layout in assemblies {
    neighbor = neighbor_in(layout, edge)
    if not neighbors.has(neighbor) { neighbors.push(neighbor) }
  }

  neighbors
}
