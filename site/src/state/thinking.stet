// The opponent's turn.
import ../rules/game { Game }
import ../rules/opponent { Rating, choose, rate }
import ./hand
import ./session

// The gates that the opponent has weighed so far on this turn.
pub var ratings: List<Rating> = []

task take_turn {
  run while session.opponent_to_move is not none
  restart on session.game, session.seating

  (position, thinker) = (session.game, session.opponent_to_move else return)
  @ratings = []
  for gate in position.machine.placements() {
    // The pauses let the page answer its controls, and let a person watch the search.
    await sleep(12ms)
    @ratings.push(rate(position, gate, thinker.lookahead))
  }

  await sleep(450ms)
  session.play(choose(@ratings, seed_of(position)).gate)
}

// The same position always gets the same answer, so two tabs agree and Undo can't fish for luck.
fn seed_of(position: Game) -> Int {
  var seed = position.turn()
  for invitation in position.deal { seed = seed * 10 + invitation }

  seed
}
