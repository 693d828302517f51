// A crate's link in the page's address, and the refusal of a code that's linked to or typed.
import browser
import router
import ../rules/codes { Code }

const parameter = "crate"

// What was last typed, or linked to, wasn't a code.
pub var is_code_refused = false

pub fn refuse_code() { @is_code_refused = true }

pub fn link_to(code: Code) -> Text {
  "{window.origin}{router.url.cut('#').0.cut('?').0}?{parameter}={code.text()}"
}

// What the address gives as a crate's code, which may not be one.
pub fn linked_text() -> Text? { router.query(parameter) }

// The page was reloaded or gone back to, so a link in its address is left over from before.
pub fn is_revisit() -> Bool {
  arrival = window.performance.get_entries_by_type("navigation").first() else return false
  arrival.as<PerformanceNavigationTiming>()?.type is some(:reload | :back_forward)
}

// A link that stayed in the address would bring the player back at the next reload.
pub fn drop_link_and_refusal() {
  @is_code_refused = false
  if linked_text() is not none { router.replace("/") }
}
