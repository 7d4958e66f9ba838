// Looking back at the game as it stood after an earlier gate.
import ../rules/game { Game, clerk_at }
import ../rules/gate { Gate }
import ./delivery
import ./session { Sitting }

// The whole position is kept, and not just its turn, so that another tab can't swap its gates.
var chosen: Sitting? = none

pub live is_on = @chosen is not none

// The game that the machine and the scoreboard show.
pub live game: Game = if @chosen is some(then) { then.game } else { session.game }

pub live can_play_on = session.seating.can_play_on(@game, session.game)

// Whatever either tab does, what's on show is a position of the game that's being played.
tested claim session.game.passed_through(@game)

// Another tab can take away a gate on show, or start a new game.
task end_if_overtaken {
  run while @chosen is some(then)
    and (then.seating != session.seating or not session.game.passed_through(then.game))

  end()
}

// Shows the game as it stood with this many gates.
pub fn look_at(turn: Int) {
  claim @is_on and @game == (old session.game).rewound_to(turn)
  claim never uses Storage.set

  then = Sitting { game: session.game.rewound_to(turn), seating: session.seating }

  // A fall that's waiting for the looking back to end isn't skipped.
  if session.game.is_over() and not @is_on { delivery.skip_to_end() }
  @chosen = then
}

pub fn can_step(gates: Int) -> Bool { @is_on and 0 <= @game.turn() + gates <= session.game.turn() }

pub fn step(gates: Int) {
  claim never uses Storage.set

  if can_step(gates) { look_at(@game.turn() + gates) }
}

pub fn end() {
  claim never uses Storage.set

  @chosen = none
}

pub fn play_on() {
  // It leaves just the gates on show, with a person to move.
  claim before session.go_back_to(turn) {
    old @is_on
      and (old session.game).rewound_to(turn) == old @game
      and (old session.seating).opponent_as((old @game).mover()) is none
  }

  if @can_play_on { session.go_back_to(@game.turn()) }
}

// Plays on from here with this gate.
pub fn play_instead(gate: Gate) {
  // It keeps just the gates on show, and bolts on just the one that it's given.
  claim before session.replace_from(turn, played) {
    old @is_on and (old session.game).rewound_to(turn) == old @game and played == gate
  }

  // It always takes the place of a person's gate, so nobody moves for the opponent.
  claim before session.replace_from(turn, _) {
    turn < (old session.game).turn() and (old session.seating).opponent_as(clerk_at(turn)) is none
  }

  if @can_play_on { session.replace_from(@game.turn(), gate) }
}
