// The opponent's turn.
import ../rules/game { Game }
import ../rules/opponent { Opponent, Rating, choose, rate, seed_of }
import ./hand
import ./session

// The gates that the opponent has weighed so far on this turn.
pub var ratings: List<Rating> = []

task take_turn {
  run while session.opponent_to_move is not none
  restart on session.game, session.seating

  // However it spreads out the work, it plays the opponent's answer to the position.
  claim before session.play_for_opponent(gate) {
    old session.opponent_to_move is some(opponent) and gate == opponent.answer(old session.game)
  }

  (position, thinker) = (session.game, session.opponent_to_move else return)
  placements = position.machine.placements()
  var weighed = List<Rating>()
  @ratings = []
  for i, gate in placements {
    invariant weighed == placements[..i].map(it => rate(position, it, thinker.lookahead))

    // The pauses let the page answer its controls, and let a person watch the search.
    await sleep(12ms)
    weighed.push(rate(position, gate, thinker.lookahead))
    @ratings = weighed
  }

  await sleep(450ms)
  session.play_for_opponent(choose(weighed, seed_of(position)).gate)
}
