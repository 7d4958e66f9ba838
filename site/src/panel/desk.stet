// Says whose turn it is, and what the held gate would do.
import icons { Icon }
import ../state/hand
import ../state/session
import ./wording { effect_text, place_text }

fn headline() -> Text {
  effect = hand.effect else return "{session.game.mover().label}’s turn"
  if effect.is_upset() {
    "Gate {effect.gate.name()} is an upset!"
  } else {
    "Gate {effect.gate.name()}"
  }
}

fn detail() -> Text {
  if hand.place is some(gate) and place_text(hand.preview, gate) is some(text) {
    return if hand.effect is some(effect) { "{text} {effect_text(effect)}" } else { text }
  }

  "Pick a hole between two chutes. A gate sends the lower number the way its arrow points."
}

pub view Desk() {
  <section class="desk {session.game.mover().name}" aria-label="This turn">
    <div role="status">
      <h2>{headline()}</h2>
      <p>{detail()}</p>
    </div>
    <footer>
      <button disabled={hand.held is none} on.click={hand.flip()}>
        <Icon name={icons.arrow_left_right}/>"Flip"
      </button>
      <button class="main" disabled={hand.held is none} on.click={hand.bolt()}>
        <Icon name={icons.wrench}/>"Bolt it on"
      </button>
    </footer>
  </section>
}
