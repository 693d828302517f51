// The page's state, and everything that changes it.
import extra/undo
import widgets/toasts
import ../art/geometry { Point, point }
import ../art/shapes { shapes_of }
import ../rules/catalog { Case }
import ../rules/lab { Test }
import ../rules/layout { Layout }
import ../rules/shards { Edge, Shard }
import ./bench { Bench, Felt }
import ./game { Game }
import ./grip { Grip }

pub var game = Game(:well, Random.below(1_000_000_000))
var is_narrow = is_narrow_window()

pub live case: Case = @game.case

pub live felt = Felt {
  size: if @is_narrow { point(600.0, 800.0) } else { point(960.0, 520.0) },
  shapes: shapes_of(@case.courses()),
}

pub var bench = @felt.scatter(@case.courses(), @game.order, @game.seed)
pub var selected: Shard? = none
var history = undo.History<Bench>.new(max_steps: 200)

pub live can_undo = @history.can_undo()

fn is_narrow_window() -> Bool { Window.matches_media("(max-width: 640px)") }

// A phone gets a tall felt, so the shards are laid out again when the window changes its shape.
task follow_window {
  loop {
    await Window.wait_for(["resize"])
    if is_narrow_window() == @is_narrow { continue }
    @is_narrow = not @is_narrow
    @bench = @felt.restore(@bench.layout, @game.order, @game.seed)
    @history.clear()
  }
}

pub fn select(shard: Shard?) { @selected = shard }

pub fn drop(grip: Grip, shift: Point) { change(grip.drop(@felt, @bench, shift)) }
pub fn turn(shard: Shard) { change(@felt.turn(@bench, shard)) }
pub fn lift(shard: Shard) { change(@felt.lift(@bench, shard)) }
pub fn part(edge: Edge) { change(@felt.part(@bench, edge)) }

pub fn scatter() {
  change(@felt.scatter(@case.courses(), @game.order, @game.seed))
}

pub fn lay_out(layout: Layout) { change(@felt.arrange(layout)) }
pub fn ask_colleague() { lay_out(@game.suggestion() else return) }

pub fn join(moving: Edge, fixed: Edge) {
  if @felt.rejoin(@bench, moving, fixed) is some(next) {
    change(next)
  } else {
    toasts.show("Those edges fit, but other shards are in the way. Part them first.")
  }
}

// The page offers only tests and reports that will be accepted, so a refusal needs no message.
pub fn run(test: Test) {
  _ = @game.inquiry.run(test) catch _ { return }
}

pub fn submit(cited: [Test]) {
  _ = @game.inquiry.submit(@bench.layout, cited) catch _ { return }
}

pub fn undo() { @history.undo(edit @bench) }

fn change(take next: Bench) {
  if next == @bench { return }
  @history.record(@bench)
  @game.note(next.layout)
  @bench = next
}
