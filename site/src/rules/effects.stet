// What one more gate does to the whole machine, and the search for upsets.
import ./ballroom { Clerk }
import ./game { Game }
import ./gate { Gate, Row }
import ./routes { comparisons }

pub data Effect {
  gate: Gate,
  clerk: Clerk,
  // The points that the clerk takes from the other one, which may be negative.
  gain: Int,
  // The other gates that get a different pair of invitations because of this one.
  changed: List<Gate>,
  bottom: Row,
}

pub fn effect_of(game: Game, gate: Gate) -> Effect {
  require game.allows(gate)
  claim result.gate == gate and result.clerk == game.mover()
  claim game.points(result.clerk) + result.gain == game.after(gate).points(result.clerk)

  (clerk, next) = (game.mover(), game.after(gate))
  afterward = comparisons(next)
  Effect {
    gate,
    clerk,
    gain: next.points(clerk) - game.points(clerk),
    changed: comparisons(game).filter(it => not afterward.has(it)).map(it => it.gate),
    bottom: next.bottom(),
  }
}

pub fn Effect.is_upset(self) -> Bool { @gain > 0 and not @changed.is_empty() }

// The mover's upsets, with the largest gain first. Of those that fill the slots in the same way,
// only the one that changes the most comparisons is listed.
pub fn upsets(game: Game) -> List<Effect> {
  if game.is_over() { return [] }
  found = game.machine.placements().map(gate => effect_of(game, gate)).filter(it => it.is_upset())

  var distinct = List<Effect>()
  for upset in found.sorted_by(it => (-it.gain, -it.changed.size)) {
    if distinct.all(other => other.bottom != upset.bottom) { distinct.push(upset) }
  }

  distinct
}

// What each gate did when it was bolted on, in the order of play.
pub fn history(game: Game) -> List<Effect> {
  List.filled_by(game.turn(), turn => effect_of(game.rewound_to(turn), game.machine.gates[turn]))
}
