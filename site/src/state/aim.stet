// Choosing a ledger line can scroll the page, and leave a button under the finger that the person
// never aimed at. Times are in milliseconds, and distances in pixels.
import browser

const guarded_time = 1000.0

// No finger comes down on quite the same pixel twice.
const spot_radius = 24.0

data Choice { click: PointerEvent, time: F64 }

var choice: Choice? = none
var press: PointerEvent? = none

// On a slow phone a click is handled well after it's made, so the time runs from now.
pub fn note_choice(click: PointerEvent) {
  @choice = Choice { click, time: window.performance.now() }
}

pub fn note_press(press: PointerEvent) { @press = press }

// Whether a click is anything but a second press on the spot of the line that was just chosen.
pub fn is_meant(click: PointerEvent) -> Bool {
  is_by_key = click.click_count == 0
  if is_by_key { return true }

  // This goes by how the click began, since it may be held until the time is up.
  (some(line), some(began)) = (@choice, @press) else return true
  began.time_stamp - line.time > guarded_time or distance(began, line.click) > spot_radius
}

fn distance(a: PointerEvent, b: PointerEvent) -> F64 {
  (a.client_x - b.client_x).hypot(a.client_y - b.client_y)
}
