// What could lie beyond each edge of the selected shard, and what the results say about it.
import ../play/mending
import ../play/session
import ../play/words
import ../rules/evidence { Neighbor }
import ../rules/layout { Facing }
import ../rules/shards { Edge, Shard }

table heading(facing: Facing) -> Str {
  :up     => "Above"
  :across => "Beside"
  :down   => "Below"
}

table ending(neighbor: Neighbor, facing: Facing) -> Str {
  :rim | :up   => "Open, as a rim"
  :rim | _     => "A rim, if it stood the other way up"
  _    | :down => "Open, as a foot"
  _    | _     => "A foot, if it stood the other way up"
}

pub view Neighbors(shard: Shard) {
  <section class="sheet neighbors" aria-label="Neighbors">
    <h2>"What fits {session.game.letter(shard)}"</h2>
    <dl>
      for facing in [Facing.up, Facing.across, Facing.down] {
        edge = Edge { shard, side: session.bench.layout.places[shard].side_facing(facing) }
        <dt>{heading(facing)}</dt>
        <dd data-facing={facing}>
          for at, neighbor in session.game.candidates(edge) key at {
            <Candidate edge={edge} neighbor={neighbor}/>
          }
        </dd>
      }
    </dl>
  </section>
}

view Candidate(edge: Edge, neighbor: Neighbor) {
  live status = session.game.status(edge, neighbor)

  <div
    class="candidate"
    class.ruled-out={@status is :ruled_out(_)}
    class.strengthened={@status is :strengthened(_)}
  >
    if neighbor is :edge(other) {
      name = session.game.letter(other.shard)
      is_joined = session.bench.layout.are_joined(edge, other)
      <button
        class="small"
        class.joined={is_joined}
        on.click={if is_joined { mending.part(edge) } else { mending.join(edge, other) }}
      >
        if is_joined { "Part from {name}" } else { "Join {name}" }
      </button>
    } else {
      <span class="ending">{ending(neighbor, session.bench.layout.facing(edge))}</span>
    }
    match @status {
      :open => {}
      :strengthened(finding) => <small>
        "Strengthened by {words.citation(session.game, finding)}."
      </small>
      :ruled_out(named) => <small>{words.refutation(session.game, named, edge, neighbor)}</small>
    }
  </div>
}
