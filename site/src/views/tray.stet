// The felt, with the shards on it to drag, turn and part.
import icons { Icon }
import ../play/dragging
import ../play/marks { dot_distance, dot_radius, letter_radius, scissors_radius, scissors_spot }
import ../play/mending
import ../play/session
import ../rules/shards { Edge, Shard }
import ./annotations { EdgeMarks, ResultTag }
import ./shard { Pottery }

pub view Tray() {
  <div class="frame">
    <svg
      id="tray"
      role="group"
      aria-label="Tray of shards"
      viewBox="0 0 {session.felt.size.x} {session.felt.size.y}"
      on.pointerdown={if event.target_is_self and dragging.grip is none { mending.select(none) }}
      on.pointermove={dragging.drag(event)}
      on.pointerup={dragging.put_down(event)}
      on.pointercancel={dragging.let_go()}
    >
      for shard in session.game.order {
        <Placed shard={shard}><Shadow shard={shard}/></Placed>
      }
      for shard in session.game.order { <Handle shard={shard}/> }
      for tag in annotations.result_tags key tag.shard {
        <Placed shard={tag.shard}><ResultTag tag={tag}/></Placed>
      }
      if dragging.shift is none { <Breaks/> } else { <Carried/> }
    </svg>
  </div>
}

// Moves and turns its children as the shard is.
view Placed(shard: Shard, children: view()) {
  live spot = dragging.spot_of(shard)

  <g
    class="placed"
    class.carried={dragging.is_carried(shard)}
    style.transform="translate({@spot.x}px, {@spot.y}px)"
  >
    children()
  </g>
}

fn angle_of(shard: Shard) -> F64 {
  layout = session.bench.layout
  is_idle = layout.piece_of(shard).size == 1 and mending.selected != shard
  tilt = if is_idle { session.felt.shapes[shard].tilt } else { 0.0 }
  tilt + (if layout.places[shard].is_turned { 180.0 } else { 0.0 })
}

view Shadow(shard: Shard) {
  live shape = session.felt.shapes[shard]

  <g class="shadow" transform="translate(3 6)">
    <g class="turning" style.transform="rotate({angle_of(shard)}deg)">
      <path d={@shape.outline} transform="translate({-@shape.center.x} {-@shape.center.y})"/>
    </g>
  </g>
}

view Handle(shard: Shard) {
  <Placed shard={shard}>
    <g
      id="shard-{shard}"
      class="handle"
      role="button"
      tabindex="0"
      aria-label="Shard {session.game.letter(shard)}"
      aria-pressed={mending.selected == shard}
      on.pointerdown={dragging.take_hold(shard, event)}
      on.pointermove={}
      on.click={mending.select(shard)}
      on.dblclick={mending.turn(shard)}
      on.keydown.enter={mending.select(shard)}
      on.keydown.space.prevent={mending.select(shard)}
    >
      <Face shard={shard}/>
    </g>
  </Placed>
}

view Face(shard: Shard) {
  <g class="face" class.selected={mending.selected == shard}>
    <g class="turning" style.transform="rotate({angle_of(shard)}deg)">
      <Pottery shard={shard} shape={session.felt.shapes[shard]}/>
      <EdgeMarks shard={shard}/>
      <circle class="chalk" cy={-dot_distance} r={dot_radius}/>
    </g>
    <circle class="label" r={letter_radius}/>
    <text y="5.5">{session.game.letter(shard)}</text>
  </g>
}

// A second copy of the held piece, above the others, and the outline of where it would land.
// Moving the first copy to the front would take the pointer and the focus away from it.
view Carried() {
  held = dragging.grip else return

  <g class="overlay" aria-hidden="true">
    if dragging.aim is some(at) {
      after = held.landings[at].after
      for shard in held.piece {
        (shape, spot) = (session.felt.shapes[shard], after.spots[shard])
        angle = if after.layout.places[shard].is_turned { 180 } else { 0 }
        <path
          class="landing"
          d={shape.outline}
          transform="translate({spot.x} {spot.y}) rotate({angle}) translate({-shape.center.x} {-shape.center.y})"
        />
      }
    }
    for shard in held.piece {
      <Placed shard={shard}><Face shard={shard}/></Placed>
    }
  </g>
}

// A button beside each break that runs across the selected piece.
view Breaks() {
  shard = mending.selected else return

  for edge in session.bench.layout.breaks_across(shard) key edge.shard { <Scissors edge={edge}/> }
}

view Scissors(edge: Edge) {
  // A tap's click goes to what's under the finger as it lifts, which that same tap may have drawn.
  var has_been_pressed = false

  other = session.bench.layout.partner(edge) else return
  at = scissors_spot(session.felt, session.bench, edge)

  <g
    class="scissors"
    tabindex="0"
    role="button"
    aria-label="Part {session.game.letter(edge.shard)} from {session.game.letter(other.shard)}"
    transform="translate({at.x} {at.y})"
    on.pointerdown={@has_been_pressed = true}
    on.pointermove={}
    // Nor does such a tap give them the focus.
    on.mousedown={if not @has_been_pressed { event.prevent_default() }}
    // A screen reader's click may come with no press, and then has no count.
    on.click={if @has_been_pressed or event.click_count == 0 { mending.part(edge) }}
    on.keydown.enter={mending.part(edge)}
    // As on a real button, Space acts when it's let go. Its repeats would otherwise outlast these
    // scissors, and scroll the page.
    on.keydown.space.prevent={}
    on.keyup.space={mending.part(edge)}
  >
    <circle r={scissors_radius}/>
    <g transform="translate(-9 -9)"><Icon name={icons.scissors}/></g>
  </g>
}
