// What the results so far say about each assembly and each join. Nothing here knows the truth.
import ./lab { Finding }
import ./layout { Layout }
import ./shards { Edge }

// What can lie beyond an edge: another shard's edge, the open air or the table.
pub type Neighbor = edge(Edge) | rim | foot

pub type Status = open | strengthened(Finding) | ruled_out(Finding)

pub fn neighbor_in(layout: Layout, edge: Edge) -> Neighbor {
  if layout.partner(edge) is some(other) { return :edge(other) }
  if layout.facing(edge) == :up { :rim } else { :foot }
}

// The first result that contradicts the assembly.
pub fn objection(findings: [Finding], layout: Layout) -> Finding? {
  claim (result is none) == (every finding in findings { not finding.contradicts(layout) })
  claim if result is some(finding) { findings.has(finding) and finding.contradicts(layout) }

  findings.first_where(finding => finding.contradicts(layout))
}

pub fn survives(findings: [Finding], layout: Layout) -> Bool {
  not findings.any(finding => finding.contradicts(layout))
}

// A result contradicts a join if it contradicts every assembly that has the join. A join that's in
// no assembly is a dead end, but no result is blamed for that.
pub fn rules_out(finding: Finding, assemblies: [Layout], edge: Edge, neighbor: Neighbor) -> Bool {
  assemblies.any(layout => neighbor_in(layout, edge) == neighbor)
    and assemblies.all(
      layout => neighbor_in(layout, edge) != neighbor or finding.contradicts(layout)
    )
}

pub fn status(findings: [Finding], assemblies: [Layout], edge: Edge, neighbor: Neighbor) -> Status {
  // A join is ruled out only with a result that was really obtained, and that contradicts it.
  claim if result is :ruled_out(finding) {
    findings.has(finding) and every layout in assemblies {
      if neighbor_in(layout, edge) == neighbor { finding.contradicts(layout) }
    }
  }

  claim (result is :ruled_out(_))
    == (any finding in findings { rules_out(finding, assemblies, edge, neighbor) })

  for finding in findings {
    if rules_out(finding, assemblies, edge, neighbor) { return :ruled_out(finding) }
  }

  supporter = supporter(findings, assemblies, edge, neighbor) else return :open
  :strengthened(supporter)
}

// A result strengthens a join that's still possible by ruling out a rival for the same edge.
fn supporter(
  findings: [Finding],
  assemblies: [Layout],
  edge: Edge,
  neighbor: Neighbor,
) -> Finding? {
  is_possible =
    assemblies.any(layout => neighbor_in(layout, edge) == neighbor and survives(findings, layout))
  if not is_possible { return none }
  rivals = neighbors_across(assemblies, edge)
  findings.first_where(finding => rivals.any(rival => rules_out(finding, assemblies, edge, rival)))
}

// Each neighbor that the edge has in some assembly, once.
pub fn neighbors_across(assemblies: [Layout], edge: Edge) -> List<Neighbor> {
  var neighbors = List<Neighbor>()
  for layout in assemblies {
    neighbor = neighbor_in(layout, edge)
    if not neighbors.has(neighbor) { neighbors.push(neighbor) }
  }

  neighbors
}
