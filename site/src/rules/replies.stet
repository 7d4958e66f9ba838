// The other clerk's best answer to a gate, and how much of its gain the gate then keeps.
import ./game { Game, always_has_a_move }
import ./gate { Gate }

pub data Reply { gate: Gate, gain: Int }

// The points that the mover wins by bolting on this gate.
pub spec fn gain_in(game: Game, gate: Gate) -> Int {
  game.after(gate).points(game.mover()) - game.points(game.mover())
}

// Ties go to the highest on the machine, then the leftmost, then ←.
pub spec fn wins_tie(gate: Gate, other: Gate) -> Bool {
  if gate.height != other.height { return gate.height < other.height }
  if gate.left != other.left { return gate.left < other.left }
  gate.mark == :left or other.mark == :right
}

// Of gates that are otherwise equal, the one with the greatest of these wins.
pub fn precedence(gate: Gate) -> (Int, Int, Int) { (-gate.height, -gate.left, -Int(gate.mark)) }

pub fn best_reply(game: Game, gate: Gate) -> Reply? {
  require game.allows(gate)
  spec position = game.after(gate)

  // Only the twelfth gate has no reply.
  claim (result is none) == (game.turn() == 11)
  claim if result is some(reply) {
    position.allows(reply.gate) and reply.gain == gain_in(position, reply.gate)
  }

  // No gate that fits would gain more.
  claim every other: Gate {
    if position.allows(other) {
      result is some(reply)
        and (gain_in(position, other) < reply.gain
          or (gain_in(position, other) == reply.gain and wins_tie(reply.gate, other)))
    }
  }

  next = game.after(gate)
  if next.is_over() { return none }
  proof always_has_a_move(next)
  (clerk, before) = (next.mover(), next.points(next.mover()))
  next.machine.placements()
    .map(it => Reply { gate: it, gain: next.after(it).points(clerk) - before })
    .max_by(it => (it.gain, precedence(it.gate)))
}

// A gate with the points that it wins, and those that are left after its best reply.
pub data Prospect { gate: Gate, gain: Int, keeps: Int }

pub fn prospect_of(game: Game, gate: Gate) -> Prospect {
  require game.allows(gate)
  claim result.gate == gate and result.gain == gain_in(game, gate)
  claim result.keeps == match best_reply(game, gate) {
    some(reply) => result.gain - reply.gain
    none => result.gain
  }

  gain = game.after(gate).points(game.mover()) - game.points(game.mover())
  Prospect { gate, gain, keeps: gain - (best_reply(game, gate)?.gain else 0) }
}
