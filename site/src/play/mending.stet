// The selected shard, the moves on the tray, and Undo.
import extra/undo
import ../art/geometry { Point }
import ../rules/layout { Layout }
import ../rules/shards { Edge, Shard }
import ./bench { Bench }
import ./grip { Grip }
import ./session

const most_undos = 200

pub var selected: Shard? = none

// An edge of the join that the last move made, if it made one.
pub var just_joined: Edge? = none
var history = undo.History<Bench>.new(max_steps: most_undos)

pub live can_undo = @history.can_undo()

// Another game has other shards, and Undo mustn't take back what another tab did in this one.
task start_afresh_when_the_game_is_replaced {
  restart on session.replacements

  (@selected, @just_joined) = (none, none)
  @history.clear()
}

pub fn select(shard: Shard?) { @selected = shard }

pub fn drop(grip: Grip, shift: Point) {
  move_to(
    grip.drop(session.felt, session.bench, shift),
    joined: grip.aim(shift).map(at => grip.landings[at].fixed),
  )
}

pub fn turn(shard: Shard) { move_to(session.felt.turn(session.bench, shard)) }
pub fn lift(shard: Shard) { move_to(session.felt.lift(session.bench, shard)) }
pub fn part(edge: Edge) { move_to(session.felt.part(session.bench, edge)) }
pub fn scatter() { move_to(session.bench_for(none)) }
pub fn lay_out(layout: Layout) { move_to(session.felt.arrange(layout)) }
pub fn ask_colleague() { lay_out(session.game.suggestion() else return) }

pub fn join(moving: Edge, fixed: Edge) {
  move_to(session.felt.rejoin(session.bench, moving, fixed), joined: fixed)
}

fn move_to(take next: Bench, joined: Edge? = none) {
  if next == session.bench { return }
  @history.record(session.bench)
  @just_joined = joined
  session.make_move(next)
}

// Undo takes back moves on the tray. A test can't be taken back.
pub fn undo() {
  var bench = session.bench
  if not @history.undo(edit bench) { return }
  @just_joined = none
  session.take_back_to(bench)
}
