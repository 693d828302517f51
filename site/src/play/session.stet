// The page's state, and everything that changes it.
import browser
import router
import extra/undo
import ../art/geometry { Point, point }
import ../art/shapes { shapes_of }
import ../rules/catalog { Case }
import ../rules/codes { Code, CrateSize, first_crate_seed, last_number, read_code, unopened_code }
import ../rules/lab { Test }
import ../rules/layout { Layout }
import ../rules/shards { Course, Edge, Shard }
import ./bench { Bench, Felt }
import ./game { Game }
import ./grip { Grip }
import ./saved_game { SavedGame }
import ./vault { vault }

pub live saves = vault(on.outside_change: follow_other_tab())

var resumed = @saves.value.refuge(@saves.value.location.last_case())
var opened = saved_or_new(@resumed else @saves.value.location.last_case()).restore()
var is_narrow = is_narrow_window()
var has_touch_screen = Window.matches_media("(pointer: coarse)")
pub live is_touch = @is_narrow or @has_touch_screen

pub var game = @opened.0
pub live case: Case = @game.case

// While it has no crate to show, the Storeroom's welcome is shown in place of the game.
pub var is_in_empty_storeroom = @saves.value.location is :welcome(_) or @resumed is none

// What was last typed, or linked to, wasn't a code.
pub var is_code_refused = false

// This tray's saved game, as this tab last read it or wrote it.
var last_seen = @saves.value.game(@case)

live courses: List<Course> = @game.inquiry.tray.courses()

pub live felt = Felt {
  size: if @is_narrow { point(600.0, 800.0) } else { point(960.0, 520.0) },
  shapes: shapes_of(@courses),
}

pub var bench = bench_for(@opened.1)
pub var selected: Shard? = none

// An edge of the join that the last move made, if it made one.
pub var just_joined: Edge? = none
var history = undo.History<Bench>.new(max_steps: 200)

pub live can_undo = @history.can_undo()

fn new_deal(chosen: Case) -> SavedGame {
  SavedGame { case: chosen, seed: Random.below(first_crate_seed) }
}

fn saved_or_new(chosen: Case) -> SavedGame { @saves.value.game(chosen) else new_deal(chosen) }

fn bench_for(layout: Layout?) -> Bench {
  if layout is some(built) { return @felt.restore(built, @game.order, @game.seed) }
  @felt.scatter(@courses, @game.order, @game.seed)
}

fn load(saved: SavedGame) {
  (restored, layout) = saved.restore()
  @selected = none
  @just_joined = none
  @game = restored
  @last_seen = @saves.value.game(saved.case)
  @bench = bench_for(layout)
  @history.clear()
}

fn save_step() { save(SavedGame(@game, @bench.layout)) }

// A game that's only been looked at stays just as it was saved, even by an earlier release.
fn save_visit() { save(@last_seen else SavedGame(@game, @bench.layout)) }

// If another tab has moved the game on or thrown it out unheard, this one's step is dropped and it
// catches up.
fn save(take saved: SavedGame) {
  (stars, seen, is_away) = (@game.inquiry.stars(), @last_seen, @is_in_empty_storeroom)
  is_kept = @saves.change(saved.case, it => {
    it.visit(if is_away { :welcome(saved.case) } else { :at(saved.case) })
    not it.is_thrown_out(saved.case) and it.keep(saved, stars, seen)
  })

  if is_kept { @last_seen = saved } else { follow_other_tab() }
}

// A deal has to look the same when it's next opened, even if nothing has been moved.
task keep_the_first_deal {
  if @saves.value.game(@case) is none { save_visit() }
}

// Two tabs that show the same tray show the same game, so neither can spend the other's hours.
fn follow_other_tab() {
  leave_if_thrown_out()
  saved = @saves.value.game(@case) else return
  if saved != @last_seen { load(saved) }
}

// This saves nothing, since a tab that has only heard the news would race the one that sent it.
fn leave_if_thrown_out() {
  if @is_in_empty_storeroom or not @saves.value.is_thrown_out(@case) { return }
  move_on()
  if @saves.value.refuge(@case) is some(next) {
    load(saved_or_new(next))
  } else {
    @is_in_empty_storeroom = true
  }
}

pub fn throw_out(code: Code) {
  @saves.change(:crate(code), it => it.throw_out(code))
  leave_if_thrown_out()
  save_visit()
}

pub fn open(chosen: Case) {
  move_on()
  enter(chosen)
}

pub fn open_storeroom() {
  move_on()
  enter_storeroom()
}

pub fn open_code(typed: Str) {
  if read_code(typed) is some(code) {
    move_on()
    enter_by_code(code)
  } else {
    @is_code_refused = true
  }
}

task follow_link {
  linked = router.query("crate") else return
  if read_code(linked) is some(code) {
    if @saves.value.is_thrown_out(:crate(code)) and is_revisit() { return open_storeroom() }
    return enter_by_code(code)
  }

  enter_storeroom()
  @is_code_refused = true
}

// The page was reloaded or gone back to, so a link in its address is left over from before.
fn is_revisit() -> Bool {
  arrival = window.performance.get_entries_by_type("navigation").first() else return false
  arrival.as<PerformanceNavigationTiming>()?.type is some(:reload | :back_forward)
}

// A link that stayed in the address would bring the player back at the next reload.
fn move_on() {
  @is_code_refused = false
  if router.query("crate") is not none { router.replace("/") }
}

fn enter(chosen: Case) {
  if chosen == @case and not @is_in_empty_storeroom { return }
  @is_in_empty_storeroom = false
  load(saved_or_new(chosen))
  save_visit()
}

// Nothing else brings a crate back, not even a click on a list that's out of date.
fn enter_by_code(code: Code) {
  @saves.change(:crate(code), it => it.bring_back(code))
  enter(:crate(code))
}

fn enter_storeroom() {
  if @case is :crate(_) and not @is_in_empty_storeroom { return }
  if @saves.value.last_crate() is some(code) { return enter(:crate(code)) }
  @is_in_empty_storeroom = true
  save_visit()
}

pub fn open_new_crate(size: CrateSize) {
  @saves.catch_up()
  code = unopened_code(size, 1 + Random.below(last_number), @saves.value.opened_crates())
  open(:crate(code else panic("storage can't hold a game for every code")))
}

// A crate can't be dealt again.
pub fn deal_again() {
  if @case is :crate(_) { return }
  load(new_deal(@case))
  save_step()
}

fn is_narrow_window() -> Bool { Window.matches_media("(max-width: 640px)") }

// A phone gets a tall felt, so the shards are laid out again when the window changes its shape.
task follow_window {
  loop {
    await Window.wait_for(["resize"])
    if is_narrow_window() == @is_narrow { continue }
    @is_narrow = not @is_narrow
    @bench = bench_for(@bench.layout)
  }
}

pub fn select(shard: Shard?) { @selected = shard }

pub fn drop(grip: Grip, shift: Point) {
  change(
    grip.drop(@felt, @bench, shift),
    joined: grip.aim(shift).map(at => grip.landings[at].fixed),
  )
}

pub fn turn(shard: Shard) { change(@felt.turn(@bench, shard)) }
pub fn lift(shard: Shard) { change(@felt.lift(@bench, shard)) }
pub fn part(edge: Edge) { change(@felt.part(@bench, edge)) }
pub fn scatter() { change(bench_for(none)) }
pub fn lay_out(layout: Layout) { change(@felt.arrange(layout)) }
pub fn ask_colleague() { lay_out(@game.suggestion() else return) }

pub fn join(moving: Edge, fixed: Edge) {
  change(@felt.rejoin(@bench, moving, fixed), joined: fixed)
}

fn change(take next: Bench, joined: Edge? = none) {
  if next == @bench { return }
  @history.record(@bench)
  @game.note(next.layout)
  @bench = next
  @just_joined = joined
  save_step()
}

// Undo takes back moves on the tray. A test can't be taken back.
pub fn undo() {
  if not @history.undo(edit @bench) { return }
  @just_joined = none

  // The move may have been made on a felt of the other shape.
  if not @felt.holds(@bench) { @bench = bench_for(@bench.layout) }
  save_step()
}

// The page offers only tests and reports that will be accepted, so a refusal needs no message.
pub fn run(test: Test) {
  _ = @game.inquiry.run(test) catch _ { return }
  save_step()
}

pub fn submit(cited: [Test]) {
  _ = @game.inquiry.submit(@bench.layout, cited) catch _ { return }
  save_step()
}
