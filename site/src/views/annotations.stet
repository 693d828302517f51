// What's drawn on a shard in the tray: the standing of its edges, and its results.
import ../play/mending
import ../play/session
import ../play/tags { Tag, letter_width, line_height }
import ../play/words
import ../rules/evidence { Neighbor, neighbor_in }
import ../rules/moves
import ../rules/shards { Edge, Shard, Side }

type Mark = fits | strengthened | ruled_out

live layout = session.bench.layout
live is_whole = @layout.is_whole()

// An open edge that fits the selected shard is judged as a join to it. Any other edge is judged by
// the neighbor that it has, though it's only a rim or a foot once the pots are whole.
fn mark_of(edge: Edge) -> Mark? {
  is_open = @layout.partner(edge) is none
  if is_open and not @is_whole and mending.selected is some(shard) {
    side = try Side.all.first_where(side => moves.fit(@layout, edge, Edge { shard, side }))
    return judged(edge, :edge(Edge { shard, side })) else Mark.fits
  }

  if is_open and not @is_whole { none } else { judged(edge, neighbor_in(@layout, edge)) }
}

fn judged(edge: Edge, neighbor: Neighbor) -> Mark? {
  match session.game.status(edge, neighbor) {
    :open => none
    :strengthened(_) => Mark.strengthened
    :ruled_out(_) => Mark.ruled_out
  }
}

pub view EdgeMarks(shard: Shard) {
  live shape = session.felt.shapes[shard]

  <g transform="translate({-@shape.center.x} {-@shape.center.y})">
    for side in Side.all {
      mark = mark_of(Edge { shard, side }) else continue
      <path data-side={side} data-mark={mark} d={@shape.edges[Int(side)]}/>
    }
  </g>
}

pub live result_tags = tags.tags_for(session.felt, session.bench, readings())

fn readings() -> Map<Shard, List<Text>> {
  var lines = Map<Shard, List<Text>>()
  for finding in session.game.inquiry.findings {
    lines.get_or_insert(finding.test.shard, []).push(words.reading(session.game, finding.reading))
  }

  lines
}

pub view ResultTag(tag: Tag) {
  zoom = session.felt.zoom
  (from, to) = tags.string_to(session.felt, tag.box)
  (width, height) = (tag.box.width() / zoom, tag.box.height() / zoom)

  <line class="string" x1={from.x} y1={from.y} x2={to.x} y2={to.y}/>
  <g class="ticket" transform="translate({tag.box.low.x} {tag.box.low.y}) scale({zoom})">
    <rect width={width} height={height} rx="3"/>
    <rect class="stub" width={letter_width} height={height} rx="3"/>
    <text class="owner" x={letter_width / 2.0} y={height / 2.0 + 4.5}>
      {session.game.letter(tag.shard)}
    </text>
    for at, reading in tag.readings key at {
      <text
        class="tag"
        data-shard={tag.shard}
        x={(letter_width + width) / 2.0}
        y={line_height * F64(at) + 13.5}
      >
        {reading}
      </text>
    }
  </g>
}
