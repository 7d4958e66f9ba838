// The desk during a game. It says whose turn it is, and what the held gate would do.
import icons { Icon }
import ../state/hand
import ../state/hints
import ../state/session
import ./desk { Desk }
import ./wording { effect_text, latest_text, place_text, reply_text }

const instructions = "Steer your odd numbers into the best slots. Pick any hole to add a gate, "
  + "which sends the lower number the way its arrow points."

const searching = "Each gate that fits is run through the whole machine. "
  + "The brighter a hole, the better it looks."

fn whose_turn() -> Text {
  if session.opponent_to_move is some(opponent) { return "{opponent.label} is thinking…" }
  if session.seating.opponent is none { "{session.game.mover().label}’s turn" } else { "Your turn" }
}

fn headline() -> Text {
  effect = hand.effect else return whose_turn()
  if effect.is_upset() {
    "Gate {effect.gate.name()} is an upset!"
  } else {
    "Gate {effect.gate.name()}"
  }
}

fn detail() -> Text {
  if hand.place is some(gate) and place_text(hand.preview, gate) is some(text) {
    return if hand.effect is some(effect) { "{text} {effect_text(effect)}" } else { text }
  }

  if session.opponent_to_move is not none { return searching }
  if session.game.turn() == 0 { instructions } else { latest_text(session.game, session.seating) }
}

fn remarks() -> List<Text> {
  if hints.reply is some(reply) { [reply_text(reply)] } else { [] }
}

pub view Turn() {
  <Desk clerk={session.game.mover()} headline={headline()} detail={detail()} remarks={remarks()}>
    <button disabled={hand.held is none} on.click={hand.flip()}>
      <Icon name={icons.arrow_left_right}/>"Flip"
    </button>
    <button class="main" disabled={hand.held is none} on.click={hand.bolt()}>
      <Icon name={icons.wrench}/>"Bolt it on"
    </button>
  </Desk>
}
