// The guard against a second press. Choosing a ledger line starts the looking back and can scroll
// the page, which may leave a button under the finger that the person never aimed at.
//
// A button needs the guard if it's on show while looking back, and one press of it drops gates or
// ends the looking back. To give it one, add a case to `Button`, and what it does to `guard`. Then
// write `on.click={second_press.guard(:its_case, event)}`. "Back", "Forward" and "New game" have
// none, since they only step the view or open a dialog.
import browser
import ../rules/gate { Gate }
import ./looking_back
import ./session

// "Return to the game" drops no gate, but would end the looking back as soon as it had begun.
pub type Button = undo | play_on | play_instead(Gate) | return_to_game

// Does what the button is for, unless the click only repeats the choice of a ledger line.
pub fn guard(button: Button, click: PointerEvent) {
  // No gate is dropped for such a click.
  claim before session.go_back_to(_) { is_meant returned true }
  claim before session.replace_from(_, _) { is_meant returned true }

  // Only their own buttons play on, or play a gate instead.
  claim before looking_back.play_on() { button is :play_on }
  claim before looking_back.play_instead(gate) { button == :play_instead(gate) }

  if not is_meant(click) { return }
  match button {
    :undo => session.undo()
    :play_on => looking_back.play_on()
    :play_instead(gate) => looking_back.play_instead(gate)
    :return_to_game => looking_back.end()
  }
}

const guarded_ms = 1000.0

// No finger comes down on quite the same pixel twice.
const spot_radius = 24.0

data Choice { click: PointerEvent, time: F64 }

var choice: Choice? = none
var press: PointerEvent? = none

// The ledger calls this as a line is chosen. On a slow phone a click is handled well after it's
// made, so the time runs from now.
pub fn note_choice(click: PointerEvent) {
  @choice = Choice { click, time: window.performance.now() }
}

// The page calls this as any press begins, so a button needn't.
pub fn note_press(press: PointerEvent) { @press = press }

// Whether a click is anything but a second press on the spot of the line that was just chosen.
fn is_meant(click: PointerEvent) -> Bool {
  is_by_key = click.click_count == 0
  if is_by_key { return true }

  // This goes by how the click began, since it may be held until the time is up.
  (some(line), some(began)) = (@choice, @press) else return true
  began.time_stamp - line.time > guarded_ms or distance(began, line.click) > spot_radius
}

fn distance(a: PointerEvent, b: PointerEvent) -> F64 {
  (a.client_x - b.client_x).hypot(a.client_y - b.client_y)
}
