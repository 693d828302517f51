// What's drawn on a shard in the tray: the standing of its edges, and its results.
import ../play/session
import ../play/words
import ../rules/evidence { Neighbor, neighbor_in }
import ../rules/moves
import ../rules/shards { Edge, Shard, Side }

type Mark = fits | strengthened | ruled_out

live layout = session.bench.layout
live is_whole = @layout.is_whole()

// An open edge that fits the selected shard is judged as a join to it. Any other edge is judged by
// the neighbor that it has, though it's only a rim or a foot once the pots are whole.
fn mark_of(edge: Edge) -> Mark? {
  is_open = @layout.partner(edge) is none
  if is_open and not @is_whole and session.selected is some(shard) {
    side = try Side.all.first_where(side => moves.fit(@layout, edge, Edge { shard, side }))
    return judged(edge, :edge(Edge { shard, side })) else Mark.fits
  }

  if is_open and not @is_whole { none } else { judged(edge, neighbor_in(@layout, edge)) }
}

fn judged(edge: Edge, neighbor: Neighbor) -> Mark? {
  match session.game.status(edge, neighbor) {
    :open => none
    :strengthened(_) => Mark.strengthened
    :ruled_out(_) => Mark.ruled_out
  }
}

pub view EdgeMarks(shard: Shard) {
  live shape = session.felt.shapes[shard]

  <g transform="translate({-@shape.center.x} {-@shape.center.y})">
    for side in Side.all {
      mark = mark_of(Edge { shard, side }) else continue
      <path data-side={side} data-mark={mark} d={@shape.edges[Int(side)]}/>
    }
  </g>
}

pub view Tags(shard: Shard) {
  live findings = session.game.inquiry.findings.filter(finding => finding.test.shard == shard)

  for at, finding in @findings key at {
    reading = words.reading(session.game, finding.reading)
    width = 7 * reading.size + 10
    <g class="tag" data-shard={shard} transform="translate(0 {36 + 20 * at})">
      <rect x={-width / 2} y="-10" width={width} height="18" rx="3"/>
      <text y="3.5">{reading}</text>
    </g>
  }
}
