// The desk while a person is looking back.
import icons { Icon }
import ../state/looking_back
import ../state/second_press
import ../state/session
import ../state/slips
import ./desk { Desk }
import ./wording { latest_text, slip_text }

fn headline() -> Text {
  if looking_back.game.turn() == 0 { return "Looking back: the deal" }
  "Looking back: gate {looking_back.game.turn()} of {session.game.turn()}"
}

fn detail() -> Text {
  if looking_back.game.turn() == 0 { return "No gate had been bolted on yet." }
  latest_text(looking_back.game, session.seating)
}

fn remarks() -> List<Text> {
  if slips.next_slip is some(slip) { [slip_text(slip)] } else { [] }
}

fn warning() -> Text? {
  if not looking_back.can_play_on { return none }
  later = session.game.turn() - looking_back.game.turn()
  "Playing on from here drops {later.with_noun("gate", "gates")} for good."
}

pub view LookingBack() {
  // A button that drops gates or ends the looking back needs the guard in state/second_press.stet.
  claim never uses session.go_back_to except [second_press.guard]
  claim never uses looking_back.end except [second_press.guard]

  <Desk
    clerk={looking_back.game.mover()}
    headline={headline()}
    detail={detail()}
    remarks={remarks()}
    warning={warning()}
    is_looking_back
  >
    <button disabled={not looking_back.can_step(-1)} on.click={looking_back.step(-1)}>
      <Icon name={icons.step_back}/>"Back"
    </button>
    <button disabled={not looking_back.can_step(1)} on.click={looking_back.step(1)}>
      <Icon name={icons.step_forward}/>"Forward"
    </button>

    // These stay below the row that takes the place of "Show me", since two of them drop gates.
    <div class="ways-out">
      <button class="main" on.click={second_press.guard(:return_to_game, event)}>
        "Return to the game"
      </button>
      if looking_back.can_play_on {
        <button on.click={second_press.guard(:play_on, event)}>"Play on from here"</button>
      }

      // An opponent only ever plays its own answer, so its better gate can be seen but not played.
      if looking_back.can_play_on and slips.better_gate is some(gate) {
        <button on.click={second_press.guard(:play_instead(gate), event)}>
          <span><span class="unbroken">"Play {gate.name()}"</span> " instead"</span>
        </button>
      }
    </div>
  </Desk>
}
