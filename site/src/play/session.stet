// The game that's open, and keeping it in step with the save, which other tabs change too.
// navigation.stet chooses the game, and mending.stet makes the moves in it.
import ../rules/catalog { Case }
import ../rules/codes { first_crate_seed }
import ../rules/lab { Test }
import ../rules/layout { Layout }
import ../rules/shards { Course }
import ./bench { Bench, Felt }
import ./device
import ./game { Game }
import ./links
import ./location { Location }
import ./saved_game { SavedGame }
import ./vault { vault }

pub live saves = vault(on.outside_change: follow_other_tab())

pub var location: Location = @saves.value.resumed_location()
var first_game = saved_or_new(@location.last_case()).restore()

// This is always the game of the location's last case, so there's still one at the welcome.
pub var game: Game = @first_game.0

// Its saved game, as this tab last read it or wrote it.
var last_seen = @saves.value.game(@game.case)

// How often the game has been replaced from outside, and not just moved on by a step.
pub var replacements = 0

live courses: List<Course> = @game.inquiry.tray.courses()
pub live felt = Felt(if device.is_narrow { :tall } else { :wide }, @courses)
pub var bench = bench_for(@first_game.1)

// Finds places on the felt for the layout, or else scatters the shards as they were dealt.
pub fn bench_for(layout: Layout?) -> Bench {
  if layout is some(built) { return @felt.restore(built, @game.order, @game.seed) }
  @felt.scatter(@courses, @game.order, @game.seed)
}

// A phone gets a tall felt, so the shards are laid out again when the window changes its shape.
task follow_window {
  loop {
    await device.wait_for_new_shape()
    @bench = bench_for(@bench.layout)
  }
}

// Changing what's shown.

fn new_deal(case: Case) -> SavedGame { SavedGame { case, seed: Random.below(first_crate_seed) } }

fn saved_or_new(case: Case) -> SavedGame { @saves.value.game(case) else new_deal(case) }

fn replace_game_without_saving(saved: SavedGame) {
  (restored, layout) = saved.restore()
  @game = restored
  @last_seen = @saves.value.game(saved.case)
  @bench = bench_for(layout)
  @replacements += 1
}

fn show_without_saving(case: Case) {
  @location = :at(case)
  replace_game_without_saving(saved_or_new(case))
}

pub fn show_and_save_visit(case: Case) {
  if @location == :at(case) { return }
  show_without_saving(case)
  save_visit()
}

pub fn show_welcome_and_save_visit() {
  @location = :welcome(@game.case)
  save_visit()
}

// The player's steps, each of which is saved.

pub fn make_move(take next: Bench) {
  @game.note(next.layout)
  @bench = next
  save_step()
}

// An earlier bench has been noted already, so the game needn't change, or be drawn again.
pub fn take_back_to(take earlier: Bench) {
  // It may have been on a felt of the other shape.
  @bench = if @felt.holds(earlier) { earlier } else { bench_for(earlier.layout) }
  save_step()
}

// The page offers only tests and reports that will be accepted, so a refusal needs no message.
pub fn run(test: Test) {
  _ = @game.inquiry.run(test) catch _ { return }
  save_step()
}

pub fn submit(cited: [Test]) {
  _ = @game.inquiry.submit(@bench.layout, cited) catch _ { return }
  save_step()
}

// A crate can't be dealt again.
pub fn deal_again() {
  if @game.case is :crate(_) { return }
  replace_game_without_saving(new_deal(@game.case))
  save_step()
}

// Saving, and following other tabs.

fn save_step() { save(SavedGame(@game, @bench.layout)) }

// A game that's only been looked at stays just as it was saved, even by an earlier release.
pub fn save_visit() { save(@last_seen else SavedGame(@game, @bench.layout)) }

// A deal has to look the same when it's next opened, even if nothing has been moved.
task save_the_first_deal {
  if @saves.value.game(@game.case) is none { save_visit() }
}

// If another tab has moved the game on or thrown it out unheard, this one's step is dropped and it
// catches up.
fn save(take saved: SavedGame) {
  // The change begins by catching up, which may replace all three.
  (stars, seen, here) = (@game.inquiry.stars(), @last_seen, @location)
  is_kept = @saves.change(saved.case, it => {
    it.visit(here)
    not it.is_thrown_out(saved.case) and it.keep(saved, stars, seen)
  })

  if is_kept { @last_seen = saved } else { follow_other_tab() }
}

// Two tabs that show the same tray show the same game, so neither can spend the other's hours.
// This saves nothing, since a tab that has only heard the news would race the one that sent it.
fn follow_other_tab() {
  leave_if_thrown_out()
  saved = @saves.value.game(@game.case) else return
  if saved != @last_seen { replace_game_without_saving(saved) }
}

// Leaving drops any link from the address, and saves nothing.
pub fn leave_if_thrown_out() {
  shown = @location.shown_case() else return
  if not @saves.value.is_thrown_out(shown) { return }
  links.drop_link_and_refusal()
  if @saves.value.refuge(shown) is some(next) {
    show_without_saving(next)
  } else {
    @location = :welcome(shown)
  }
}
