// How much less each gate kept than it could have, and which of those lost the game.
import ./game { Game, always_has_a_move, clerk_at }
import ./gate { Gate }
import ./replies { Prospect, precedence, prospect_of, wins_tie }

// The best gate keeps most. Of those it gains most, and what's still a tie goes as for replies.
spec fn is_as_good(a: Prospect, b: Prospect) -> Bool {
  if a.keeps != b.keeps { return a.keeps > b.keeps }
  if a.gain != b.gain { return a.gain > b.gain }
  wins_tie(a.gate, b.gate)
}

fn best_prospect(game: Game) -> Prospect {
  require not game.is_over()
  claim game.allows(result.gate) and result == prospect_of(game, result.gate)
  claim every other: Gate {
    if game.allows(other) { is_as_good(result, prospect_of(game, other)) }
  }

  proof always_has_a_move(game)
  prospects = game.machine.placements().map(gate => prospect_of(game, gate))
  prospects.max_by(it => (it.keeps, it.gain, precedence(it.gate))) else panic("no gate fits")
}

// The gate that was played at this turn, beside the best that fitted.
pub data Slip { turn: Int, played: Prospect, best: Prospect }

pub fn Slip.points(self) -> Int { @best.keeps - @played.keeps }

fn slip_at(game: Game, turn: Int) -> Slip {
  require 0 <= turn < game.turn()

  position = game.rewound_to(turn)
  Slip {
    turn,
    played: prospect_of(position, game.machine.gates[turn]),
    best: best_prospect(position),
  }
}

// One for each gate, in the order of play.
pub fn slips(game: Game) -> List<Slip> {
  claim result.size == game.turn()
  claim every turn, slip in result {
    position = game.rewound_to(turn)
    slip.turn == turn
      and slip.played == prospect_of(position, game.machine.gates[turn])
      and every other: Gate {
        if position.allows(other) { is_as_good(slip.best, prospect_of(position, other)) }
      }
  }

  // A slip is never negative, and the better gate fitted and really keeps that much more.
  claim every turn, slip in result {
    position = game.rewound_to(turn)
    slip.points() >= 0
      and position.allows(slip.best.gate)
      and slip.best == prospect_of(position, slip.best.gate)
      and prospect_of(position, slip.best.gate).keeps
        == prospect_of(position, game.machine.gates[turn]).keeps + slip.points()
  }

  List.filled_by(game.turn(), turn => slip_at(game, turn))
}

// The loser's largest slip, and the latest of equals.
pub fn turning_point(game: Game, found: [Slip]) -> Slip? {
  spec loser = game.leader().other()
  claim if result is some(point) {
    found.has(point) and clerk_at(point.turn) == loser and point.points() > 0
  }

  claim every slip in found {
    if clerk_at(slip.turn) == loser and slip.points() > 0 {
      result is some(point)
        and (slip.points() < point.points()
          or (slip.points() == point.points() and slip.turn <= point.turn))
    }
  }

  winner = game.leader()
  found
    .filter(it => clerk_at(it.turn) != winner and it.points() > 0)
    .max_by(it => (it.points(), it.turn))
}
