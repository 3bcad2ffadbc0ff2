// Whether the baths' timers can be seen.
import browser
import page

import ./rules/baths { Bath }

pub var are_timers_hidden = false

// Brings the booth into view, and then follows the timers for as long as the caller's task lasts.
pub fn watch_timers() {
  @are_timers_hidden = false
  show_booth()

  // Once the booth is in place, only these move them, since all that's above them keeps its height.
  await next_draw()
  window.on_scroll(_ => find_timers())
  window.on_resize(_ => find_timers())
}

// The four gauges are level, so the first stands for them all. A reading may take one line or two,
// and a bath that has had its last strip has none.
fn find_timers() {
  @are_timers_hidden = not is_in_window(".station .gauge")
    and not Bath.all.any(bath => is_in_window("#station-{bath.name} .time"))
}

fn is_in_window(selector: Str) -> Bool {
  (_, height) = Window.size()
  page.rect(selector) is some(box) and -box.height < box.y < F64(height)
}

pub fn show_booth() {
  Window.focus("booth")
  Window.scroll("html", 0, 0)

  // If the booth is taller than the window, it's the controls at its foot that have to be seen.
  Window.scroll_into_view("coach")
  Window.scroll_into_view("readout-developer")
}
