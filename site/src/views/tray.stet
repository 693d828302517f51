// The felt, with the shards on it to drag, turn and part.
import icons { Icon }
import ../art/geometry { Point, point }
import ../art/shapes
import ../play/grip { Grip }
import ../play/session
import ../rules/shards { Edge, Shard }
import ./annotations { EdgeMarks, Tags }
import ./shard { Pottery }

// A press has to move this far before it counts as a drag.
const slack = 5.0

var grip: Grip? = none
var pointer = 0
var pressed_at = Point {}
var shift: Point? = none

live aim = @grip?.aim(@shift else Point { x: F64.infinity() })

// The joins that a grip could make were worked out for the bench as it was.
task let_go_when_the_bench_changes {
  restart on session.bench

  let_go()
}

task let_go_when_deselected {
  run while session.selected is none

  let_go()
}

fn take_hold(shard: Shard, event: PointerEvent) {
  if event.button != 0 or @grip is not none { return }
  session.select(shard)
  @grip = Grip(session.felt, session.bench, shard)
  @pointer = event.id
  @pressed_at = point(event.client_x, event.client_y)
}

fn drag(event: PointerEvent) {
  held = @grip else return
  if event.id != @pointer { return }
  moved = point(event.client_x, event.client_y)
    .minus(@pressed_at)
    .times(session.felt.size.x / event.width)
  if @shift is none and moved.length() < slack { return }

  // Near a join, the piece may hang over the tray's side.
  inside = session.felt.kept_inside(session.felt.bounds(session.bench, held.piece), moved)
  @shift = if held.aim(moved) is none { inside } else { moved }
}

fn put_down(event: PointerEvent) {
  if event.id != @pointer { return }
  if @grip is some(held) and @shift is some(by) { session.drop(held, by) }
  let_go()
}

fn let_go() { (@grip, @shift) = (none, none) }

fn is_carried(shard: Shard) -> Bool { @shift is not none and @grip?.piece.has(shard) == true }

pub view Tray() {
  <div class="frame">
    <svg
      id="tray"
      role="group"
      aria-label="Tray of shards"
      viewBox="0 0 {session.felt.size.x} {session.felt.size.y}"
      on.pointerdown={if event.target_is_self and @grip is none { session.select(none) }}
      on.pointermove={drag(event)}
      on.pointerup={put_down(event)}
      on.pointercancel={let_go()}
    >
      for shard in session.game.order {
        <Placed shard={shard}><Shadow shard={shard}/></Placed>
      }
      for shard in session.game.order { <Handle shard={shard}/> }
      for shard in session.game.order { <Placed shard={shard}><Tags shard={shard}/></Placed> }
      if @shift is none { <Scissors/> } else { <Carried/> }
    </svg>
  </div>
}

// Moves and turns its children as the shard is.
view Placed(shard: Shard, children: view()) {
  live spot =
    session.bench.spots[shard].plus((if is_carried(shard) { @shift } else { none }) else Point {})

  <g
    class="placed"
    class.carried={is_carried(shard)}
    style.transform="translate({@spot.x}px, {@spot.y}px)"
  >
    children()
  </g>
}

fn angle_of(shard: Shard) -> F64 {
  layout = session.bench.layout
  is_idle = layout.piece_of(shard).size == 1 and session.selected != shard
  tilt = if is_idle { session.felt.shapes[shard].tilt } else { 0.0 }
  tilt + (if layout.places[shard].is_turned { 180.0 } else { 0.0 })
}

view Shadow(shard: Shard) {
  live shape = session.felt.shapes[shard]

  <g class="shadow" transform="translate(3 6)">
    <g class="turning" style.transform="rotate({angle_of(shard)}deg)">
      <path d={@shape.outline} transform="translate({-@shape.center.x} {-@shape.center.y})"/>
    </g>
  </g>
}

view Handle(shard: Shard) {
  <Placed shard={shard}>
    <g
      id="shard-{shard}"
      class="handle"
      role="button"
      tabindex="0"
      aria-label="Shard {session.game.letter(shard)}"
      aria-pressed={session.selected == shard}
      on.pointerdown={take_hold(shard, event)}
      on.pointermove={}
      on.dblclick={session.turn(shard)}
      on.keydown.enter={session.select(shard)}
      on.keydown.space.prevent={session.select(shard)}
    >
      <Face shard={shard}/>
    </g>
  </Placed>
}

view Face(shard: Shard) {
  <g class="face" class.selected={session.selected == shard}>
    <g class="turning" style.transform="rotate({angle_of(shard)}deg)">
      <Pottery shard={shard} shape={session.felt.shapes[shard]}/>
      <EdgeMarks shard={shard}/>
      <circle class="chalk" cy="-20" r="4"/>
    </g>
    <circle class="label" r="12"/>
    <text y="5.5">{session.game.letter(shard)}</text>
  </g>
}

// A second copy of the held piece, above the others, and the outline of where it would land.
// Moving the first copy to the front would take the pointer and the focus away from it.
view Carried() {
  held = @grip else return

  <g class="overlay" aria-hidden="true">
    if @aim is some(at) {
      after = held.landings[at].after
      for shard in held.piece {
        (shape, spot) = (session.felt.shapes[shard], after.spots[shard])
        angle = if after.layout.places[shard].is_turned { 180 } else { 0 }
        <path
          class="landing"
          d={shape.outline}
          transform="translate({spot.x} {spot.y}) rotate({angle}) translate({-shape.center.x} {-shape.center.y})"
        />
      }
    }
    for shard in held.piece {
      <Placed shard={shard}><Face shard={shard}/></Placed>
    }
  </g>
}

// A button beside each break that runs across the selected piece.
view Scissors() {
  shard = session.selected else return
  layout = session.bench.layout

  for edge in layout.breaks_across(shard) key edge.shard {
    other = layout.partner(edge) else continue
    place = layout.places[edge.shard]
    corner = shapes.edge_line(layout, session.felt.shapes, edge).last() else continue
    at = session.bench.spots[edge.shard].plus(corner)
    x = (at.x + (if place.is_left(edge.shard) { -24.0 } else { 24.0 })).clamp(
      18.0,
      session.felt.size.x - 18.0,
    )
    <g
      class="scissors"
      tabindex="0"
      role="button"
      aria-label="Part {session.game.letter(edge.shard)} from {session.game.letter(other.shard)}"
      transform="translate({x} {at.y})"
      on.pointerdown={}
      on.pointermove={}
      on.click={session.part(edge)}
      on.keydown.enter={session.part(edge)}
    >
      <circle r="16"/>
      <g transform="translate(-9 -9)"><Icon name={icons.scissors}/></g>
    </g>
  }
}
