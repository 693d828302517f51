// The page's state, and everything that changes it.
import extra/undo
import ../art/geometry { Point, point }
import ../art/shapes { shapes_of }
import ../rules/catalog { Case }
import ../rules/codes { first_crate_seed }
import ../rules/lab { Test }
import ../rules/layout { Layout }
import ../rules/shards { Course, Edge, Shard }
import ./bench { Bench, Felt }
import ./device
import ./game { Game }
import ./grip { Grip }
import ./links
import ./location { Location }
import ./saved_game { SavedGame }
import ./vault { vault }

pub live saves = vault(on.outside_change: follow_other_tab())

pub var location: Location = @saves.value.resumed_location()
var opened = saved_or_new(@location.last_case()).restore()

pub var game = @opened.0
pub live case: Case = @game.case

// This tray's saved game, as this tab last read it or wrote it.
var last_seen = @saves.value.game(@case)

live courses: List<Course> = @game.inquiry.tray.courses()

pub live felt = Felt {
  size: if device.is_narrow { point(600.0, 800.0) } else { point(960.0, 520.0) },
  shapes: shapes_of(@courses),
}

pub var bench = bench_for(@opened.1)
pub var selected: Shard? = none

// An edge of the join that the last move made, if it made one.
pub var just_joined: Edge? = none
var history = undo.History<Bench>.new(max_steps: 200)

pub live can_undo = @history.can_undo()

fn new_deal(chosen: Case) -> SavedGame {
  SavedGame { case: chosen, seed: Random.below(first_crate_seed) }
}

fn saved_or_new(chosen: Case) -> SavedGame { @saves.value.game(chosen) else new_deal(chosen) }

fn bench_for(layout: Layout?) -> Bench {
  if layout is some(built) { return @felt.restore(built, @game.order, @game.seed) }
  @felt.scatter(@courses, @game.order, @game.seed)
}

fn load(saved: SavedGame) {
  (restored, layout) = saved.restore()
  @selected = none
  @just_joined = none
  @game = restored
  @last_seen = @saves.value.game(saved.case)
  @bench = bench_for(layout)
  @history.clear()
}

fn save_step() { save(SavedGame(@game, @bench.layout)) }

// A game that's only been looked at stays just as it was saved, even by an earlier release.
pub fn save_visit() { save(@last_seen else SavedGame(@game, @bench.layout)) }

// If another tab has moved the game on or thrown it out unheard, this one's step is dropped and it
// catches up.
fn save(take saved: SavedGame) {
  (stars, seen, here) = (@game.inquiry.stars(), @last_seen, @location)
  is_kept = @saves.change(saved.case, it => {
    it.visit(here)
    not it.is_thrown_out(saved.case) and it.keep(saved, stars, seen)
  })

  if is_kept { @last_seen = saved } else { follow_other_tab() }
}

// A deal has to look the same when it's next opened, even if nothing has been moved.
task keep_the_first_deal {
  if @saves.value.game(@case) is none { save_visit() }
}

// Two tabs that show the same tray show the same game, so neither can spend the other's hours.
fn follow_other_tab() {
  leave_if_thrown_out()
  saved = @saves.value.game(@case) else return
  if saved != @last_seen { load(saved) }
}

// This saves nothing, since a tab that has only heard the news would race the one that sent it.
pub fn leave_if_thrown_out() {
  shown = @location.shown_case() else return
  if not @saves.value.is_thrown_out(shown) { return }
  links.drop_link_and_refusal()
  if @saves.value.refuge(shown) is some(next) {
    show_without_saving(saved_or_new(next))
  } else {
    @location = :welcome(shown)
  }
}

pub fn show_and_save_visit(case: Case) {
  if @location == :at(case) { return }
  show_without_saving(saved_or_new(case))
  save_visit()
}

pub fn show_welcome_and_save_visit() {
  @location = :welcome(@location.last_case())
  save_visit()
}

fn show_without_saving(saved: SavedGame) {
  @location = :at(saved.case)
  load(saved)
}

// A crate can't be dealt again.
pub fn deal_again() {
  if @case is :crate(_) { return }
  load(new_deal(@case))
  save_step()
}

// A phone gets a tall felt, so the shards are laid out again when the window changes its shape.
task follow_window {
  loop {
    await device.wait_for_new_shape()
    @bench = bench_for(@bench.layout)
  }
}

pub fn select(shard: Shard?) { @selected = shard }

pub fn drop(grip: Grip, shift: Point) {
  change(
    grip.drop(@felt, @bench, shift),
    joined: grip.aim(shift).map(at => grip.landings[at].fixed),
  )
}

pub fn turn(shard: Shard) { change(@felt.turn(@bench, shard)) }
pub fn lift(shard: Shard) { change(@felt.lift(@bench, shard)) }
pub fn part(edge: Edge) { change(@felt.part(@bench, edge)) }
pub fn scatter() { change(bench_for(none)) }
pub fn lay_out(layout: Layout) { change(@felt.arrange(layout)) }
pub fn ask_colleague() { lay_out(@game.suggestion() else return) }

pub fn join(moving: Edge, fixed: Edge) {
  change(@felt.rejoin(@bench, moving, fixed), joined: fixed)
}

fn change(take next: Bench, joined: Edge? = none) {
  if next == @bench { return }
  @history.record(@bench)
  @game.note(next.layout)
  @bench = next
  @just_joined = joined
  save_step()
}

// Undo takes back moves on the tray. A test can't be taken back.
pub fn undo() {
  if not @history.undo(edit @bench) { return }
  @just_joined = none

  // The move may have been made on a felt of the other shape.
  if not @felt.holds(@bench) { @bench = bench_for(@bench.layout) }
  save_step()
}

// The page offers only tests and reports that will be accepted, so a refusal needs no message.
pub fn run(test: Test) {
  _ = @game.inquiry.run(test) catch _ { return }
  save_step()
}

pub fn submit(cited: [Test]) {
  _ = @game.inquiry.submit(@bench.layout, cited) catch _ { return }
  save_step()
}
