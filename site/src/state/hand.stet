// The gate that a person is trying out, before they bolt it on.
import ../rules/gate { Gate }
import ./session

// This follows the mouse even when the gate can't be played, so that it's right when the turn
// comes.
pub var pointed: Gate? = none

pub live held: Gate? = if @pointed is some(gate) and can_play(gate) { gate } else { none }

// The game as it would be with the held gate bolted on.
pub live preview = if @held is some(gate) { session.game.after(gate) } else { session.game }

pub fn can_play(gate: Gate) -> Bool { session.is_persons_turn and session.game.allows(gate) }

pub fn point_at(gate: Gate?) { @pointed = gate }

pub fn bolt() { session.play(@held else return) }
