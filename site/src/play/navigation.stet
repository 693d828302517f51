// The ways for the player to go to a tray, a crate or the Storeroom. Each `go_to` drops any link
// from the address, and saves the visit.
import ../rules/catalog { Case }
import ../rules/codes { Code, CrateSize, last_number, read_code, unopened_code }
import ./links
import ./session

pub fn go_to(case: Case) {
  links.drop_link_and_refusal()
  session.show_and_save_visit(case)
}

pub fn go_to_storeroom() {
  links.drop_link_and_refusal()
  show_storeroom_and_save_visit()
}

pub fn go_to_new_crate(size: CrateSize) {
  session.saves.catch_up()
  code = unopened_code(size, 1 + Random.below(last_number), session.saves.value.opened_crates())
  go_to(:crate(code else panic("storage can't hold a game for every code")))
}

// What isn't a code is refused, and nothing else changes.
pub fn go_to_code(typed: Str) {
  code = read_code(typed) else return links.refuse_code()
  links.drop_link_and_refusal()
  bring_back_and_save_visit(code)
}

// The link stays in the address until the player moves on.
task follow_link {
  linked = links.linked_text() else return
  if read_code(linked) is some(code) {
    is_left_over = session.saves.value.is_thrown_out(:crate(code)) and links.is_revisit()
    return if is_left_over { go_to_storeroom() } else { bring_back_and_save_visit(code) }
  }

  show_storeroom_and_save_visit()
  links.refuse_code()
}

// Only a code or a link brings a crate back, and not even a click on a list that's out of date.
fn bring_back_and_save_visit(code: Code) {
  session.saves.change(:crate(code), it => it.bring_back(code))
  session.show_and_save_visit(:crate(code))
}

fn show_storeroom_and_save_visit() {
  if session.location is :at(:crate(_)) { return }
  if session.saves.value.last_crate() is some(code) {
    session.show_and_save_visit(:crate(code))
  } else {
    session.show_welcome_and_save_visit()
  }
}

pub fn throw_out(code: Code) {
  session.saves.change(:crate(code), it => it.throw_out(code))
  session.leave_if_thrown_out()
  session.save_visit()
}
