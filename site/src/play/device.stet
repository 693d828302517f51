// The window's shape, and whether it's touched or pointed at.

pub var is_narrow = is_narrow_window()
var has_touch_screen = Window.matches_media("(pointer: coarse)")
pub live is_touch = @is_narrow or @has_touch_screen

// The style sheets change to a phone's layout at the same width.
fn is_narrow_window() -> Bool { Window.matches_media("(max-width: 640px)") }

// Returns once a resize has made a wide window narrow, or a narrow one wide.
pub fn wait_for_new_shape() {
  loop {
    await Window.wait_for(["resize"])
    if is_narrow_window() != @is_narrow { break }
  }

  @is_narrow = not @is_narrow
}
