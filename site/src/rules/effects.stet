// What one more gate does to the whole machine, and the search for upsets.
import ./ballroom { Clerk }
import ./game { Game, clerk_at }
import ./gate { Gate, Row }
import ./machine { has_one_outcome }
import ./routes { comparisons }

pub data Effect {
  gate: Gate,
  clerk: Clerk,
  // The points that the clerk takes from the other one, which may be negative.
  gain: Int,
  // The other gates that get a different pair of invitations because of this one.
  changed: List<Gate>,
  bottom: Row,
}

// Whether `other` gets a different pair, in either order, once `gate` has been bolted on.
spec fn is_changed(game: Game, gate: Gate, other: Gate) -> Bool {
  (was, now) = (game.rows()[other.height], game.after(gate).rows()[other.height])
  (a, b) = (other.left, other.left + 1)
  not ((now[a] == was[a] and now[b] == was[b]) or (now[a] == was[b] and now[b] == was[a]))
}

proof fn leaves_the_top_alone(game: Game, gate: Gate, height: Int) {
  require game.allows(gate) and 0 <= height <= gate.height
  claim every above in 0..=height { game.after(gate).rows()[above] == game.rows()[above] }

  if height > 0 {
    leaves_the_top_alone(game, gate, height - 1)
    (was, now) = (game.rows(), game.after(gate).rows())
    has_one_outcome(game.machine.gates, height - 1, was[height - 1], was[height], now[height])
  }
}

pub fn effect_of(game: Game, gate: Gate) -> Effect {
  require game.allows(gate)
  claim result.gate == gate and result.clerk == game.mover()
  claim game.points(result.clerk) + result.gain == game.after(gate).points(result.clerk)
  claim result.bottom == game.after(gate).bottom()
  claim every other: Gate {
    result.changed.has(other) == (game.machine.gates.has(other) and is_changed(game, gate, other))
  }

  claim result.is_upset() == is_upset_in(game, gate)

  // Nothing falls upward, so the desk is right to say that the changes are below.
  claim every other in result.changed { other.height > gate.height }

  proof leaves_the_top_alone(game, gate, gate.height)
  (clerk, next) = (game.mover(), game.after(gate))
  afterward = comparisons(next)
  changed = comparisons(game).filter(it => not afterward.has(it)).map(it => it.gate)

  // The first of them is the witness that an upset needs.
  prove changed.is_empty() or is_changed(game, gate, changed[0])
  Effect {
    gate,
    clerk,
    gain: next.points(clerk) - game.points(clerk),
    changed,
    bottom: next.bottom(),
  }
}

pub fn Effect.is_upset(self) -> Bool { @gain > 0 and not @changed.is_empty() }

// An upset is a gate that wins its clerk points, and changes what another gate compares.
spec fn is_upset_in(game: Game, gate: Gate) -> Bool {
  game.allows(gate)
    and game.after(gate).points(game.mover()) > game.points(game.mover())
    and any other in game.machine.gates { is_changed(game, gate, other) }
}

// The mover's upsets, with the largest gain first. Of those that fill the slots in the same way,
// only the one that changes the most comparisons is listed.
pub fn upsets(game: Game) -> List<Effect> {
  claim every upset in result {
    is_upset_in(game, upset.gate) and upset == effect_of(game, upset.gate)
  }

  claim every gate: Gate {
    if is_upset_in(game, gate) { stands_for(result, effect_of(game, gate)) }
  }

  claim is_ranked(result)

  best_of(every_upset(game))
}

fn every_upset(game: Game) -> List<Effect> {
  claim every upset in result {
    is_upset_in(game, upset.gate) and upset == effect_of(game, upset.gate)
  }

  claim every gate: Gate {
    if is_upset_in(game, gate) { result.has(effect_of(game, gate)) }
  }

  if game.is_over() { return [] }
  game.machine.placements().map(gate => effect_of(game, gate)).filter(it => it.is_upset())
}

// Whether `a` may be listed ahead of `b`.
spec fn is_as_good(a: Effect, b: Effect) -> Bool {
  a.gain > b.gain or (a.gain == b.gain and a.changed.size >= b.changed.size)
}

spec fn is_ranked(effects: [Effect]) -> Bool {
  every later in 0..effects.size {
    every earlier in 0..later {
      is_as_good(effects[earlier], effects[later])
        and effects[earlier].bottom != effects[later].bottom
    }
  }
}

// Whether the list has something as good as this effect, that fills the slots in the same way.
spec fn stands_for(effects: [Effect], effect: Effect) -> Bool {
  any listed in effects {
    listed.bottom == effect.bottom and is_as_good(listed, effect)
  }
}

fn best_of(found: [Effect]) -> List<Effect> {
  claim every upset in result { found.has(upset) }
  claim every upset in found { stands_for(result, upset) }
  claim is_ranked(result)

  sorted = found.sorted_by(it => (-it.gain, -it.changed.size))
  var distinct = List<Effect>()
  for i, upset in sorted {
    invariant every kept in distinct { sorted[..i].has(kept) }
    invariant every done in sorted[..i] { stands_for(distinct, done) }

    // Whatever is added comes later in the sort, so it can't outrank what's there.
    invariant is_ranked(distinct)

    if distinct.all(other => other.bottom != upset.bottom) { distinct.push(upset) }
  }

  distinct
}

// What each gate did when it was bolted on, in the order of play.
pub fn history(game: Game) -> List<Effect> {
  claim result.size == game.turn()
  claim every turn, effect in result {
    clerk = clerk_at(turn)
    effect.gate == game.machine.gates[turn]
      and effect.changed == effect_of(game.rewound_to(turn), effect.gate).changed
      and effect.clerk == clerk
      and effect.gain
        == game.rewound_to(turn + 1).points(clerk) - game.rewound_to(turn).points(clerk)
  }

  List.filled_by(game.turn(), turn => effect_of(game.rewound_to(turn), game.machine.gates[turn]))
}
