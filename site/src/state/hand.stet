// The gate that a person is trying out, before they bolt it on.
import ../rules/effects { Effect, effect_of }
import ../rules/gate { Gate }
import ./looking_back
import ./session

// This follows the mouse even when the gate can't be played, so that the desk can say why.
var pointed: Gate? = none

// A gate that was chosen some other way, which stays chosen until it's put down.
var picked: Gate? = none

pub live place: Gate? = if @pointed is none { @picked } else { @pointed }
pub live held: Gate? = if @place is some(gate) and can_play(gate) { gate } else { none }
pub live effect: Effect? = @held.map(gate => effect_of(session.game, gate))

// Where the arrows or a tap have got to, if no gate can be tried there. Which way it faces means
// nothing.
pub live marker: Gate? = if not looking_back.is_on
    and @pointed is none
    and @held is none
    and not session.game.is_over() {
  @picked
} else {
  none
}

// The game on show, as it would be with the held gate bolted on.
pub live preview = if @held is some(gate) { session.game.after(gate) } else { looking_back.game }

// When the game on show changes, a preview would hide what has just happened.
task put_down {
  restart on session.game, session.seating, looking_back.is_on

  pick(none)
}

pub fn can_play(gate: Gate) -> Bool {
  not looking_back.is_on and session.is_persons_turn and session.game.allows(gate)
}

// Whether the held gate is in this one's hole, whichever way it faces.
fn is_held_at(gate: Gate) -> Bool { @held == gate or @held == gate.flipped() }

// A picked gate comes back when the mouse leaves the holes, but a marker doesn't.
pub fn point_at(gate: Gate?) {
  claim gate is none or @marker is none

  if gate is not none and @marker is not none { @picked = none }
  @pointed = gate
}

pub fn pick(gate: Gate?) {
  // Until the game ends, the chosen place has either its gate or the marker, and never both. Under
  // a marker, what's drawn and scored is the game itself.
  claim if gate is not none and not session.game.is_over() and not looking_back.is_on {
    (@held == gate and @marker is none)
      or (@marker == gate and @held is none and @preview == session.game)
  }

  // While looking back it has neither, and what's drawn and scored is the game as it stood.
  claim if gate is not none and not session.game.is_over() and looking_back.is_on {
    @held is none and @marker is none
  }

  claim if looking_back.is_on { @held is none and @preview == looking_back.game }

  @pointed = none
  @picked = gate
}

// Picks the gate for this place that makes its two invitations change chutes, since that one has
// something to show.
pub fn pick_crossing(gate: Gate) {
  arriving = session.game.rows()[gate.height]
  pick(if gate.crosses(arriving) { gate } else { gate.flipped() })
}

// The keys or a scroll can leave the held gate in another hole than the mouse. A click then only
// tries the gate that's under it.
pub fn click(gate: Gate) {
  // If a gate is on show when the click comes, that's the only one that it can bolt on.
  claim before session.play(played) { old @held is none or old @held == played }

  // Nor does a click in one hole ever bolt a gate in another.
  claim before session.play(played) { played.height == gate.height and played.left == gate.left }

  if @held is none { point_at(gate) }
  if is_held_at(gate) { bolt() } else { point_at(gate) }
}

// A finger can't hover, so a tap only tries a gate, and another in the same place flips it.
pub fn tap(gate: Gate) {
  claim never uses Storage.set

  if is_held_at(gate) { flip() } else { pick_crossing(gate) }
}

pub fn flip() {
  if @held is some(gate) { pick(gate.flipped()) }
}

pub fn bolt() {
  // A person plays only on their own turn, and only the gate that they're trying, if it fits.
  claim before session.play(gate) {
    old session.opponent_to_move is none and (old session.game).allows(gate) and old @place == gate
  }

  // That gate is in the picture already, and there's no marker.
  claim before session.play(gate) {
    old @marker is none and (old @preview).machine.gates.last() == gate
  }

  claim before session.play(_) { not old looking_back.is_on }

  session.play(@held else return)
}
