// The state of a drag on the tray, from the press to the drop.
import page
import ../art/geometry { Point, point }
import ../rules/shards { Shard }
import ./grip { Grip }
import ./mending
import ./session

// A press has to move this many pixels before it counts as a drag.
const slack = 5.0

pub var grip: Grip? = none
var pointer = 0

// Where the press was in the window, and on the felt. The page can scroll during a drag.
var pressed_at = Point {}
var held_at = Point {}

// How far the piece has been carried. It's none until the press becomes a drag.
pub var shift: Point? = none

pub live aim = if @shift is some(by) { @grip?.aim(by) } else { none }

// The joins that a grip could make were worked out for the bench as it was.
task let_go_when_the_bench_changes {
  restart on session.bench

  let_go()
}

task let_go_when_deselected {
  run while mending.selected is none

  let_go()
}

pub fn take_hold(shard: Shard, event: PointerEvent) {
  if event.button != 0 or @grip is not none { return }
  mending.select(shard)
  @grip = Grip(session.felt, session.bench, shard)
  @pointer = event.id
  @pressed_at = point(event.client_x, event.client_y)
  @held_at = on_felt(event)
}

fn on_felt(event: PointerEvent) -> Point {
  tray = page.rect("#tray") else panic("the pointer is on the tray")
  point(event.client_x - tray.x, event.client_y - tray.y).times(session.felt.size.x / tray.width)
}

pub fn drag(event: PointerEvent) {
  held = @grip else return
  if event.id != @pointer { return }
  travel = point(event.client_x, event.client_y).minus(@pressed_at)
  if @shift is none and travel.length() < slack { return }
  moved = on_felt(event).minus(@held_at)

  // Near a join, the piece may hang over the tray's side.
  inside = session.felt.kept_inside(session.felt.bounds(session.bench, held.piece), moved)
  @shift = if held.aim(moved) is none { inside } else { moved }
}

pub fn put_down(event: PointerEvent) {
  if event.id != @pointer { return }
  if @grip is some(held) and @shift is some(by) { mending.drop(held, by) }
  let_go()
}

pub fn let_go() { (@grip, @shift) = (none, none) }

pub fn is_carried(shard: Shard) -> Bool { @shift is not none and @grip?.piece.has(shard) == true }

// Where the shard is drawn, which follows the pointer while it's carried.
pub fn spot_of(shard: Shard) -> Point {
  spot = session.bench.spots[shard]
  if is_carried(shard) and @shift is some(by) { spot.plus(by) } else { spot }
}
