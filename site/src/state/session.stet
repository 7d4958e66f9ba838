// The game that's being played. It's kept in the browser, so it outlasts a reload.
import json { Json }
import storage
import ../rules/effects { history }
import ../rules/game { Game, fair_deal }
import ../rules/gate { Gate }
import ../rules/opponent { Opponent }
import ../rules/seating { Seating }
import ./review

pub data Sitting is Json { game: Game, seating: Seating }

const first_seating = Seating { person: :rose, opponent: :apprentice }

// This stands in until something has been saved.
var first_game = new_game()

live saved = storage.slot("sitting", Sitting { game: @first_game, seating: first_seating })

pub live game = @saved.value.game
pub live seating = @saved.value.seating

pub live opponent_to_move: Opponent? = if @game.is_over() {
  none
} else {
  @seating.opponent_as(@game.mover())
}

pub live is_persons_turn = not @game.is_over() and @opponent_to_move is none
pub live can_undo = @seating.turn_to_undo(@game.turn()) is not none
pub live ledger = history(@game)

// Whether the page is saying that it opened on a save that it couldn't read.
pub var shows_loss = false

// Without this, a reload or a second tab would deal again. It runs only as the page opens, so that
// it never writes over what a newer version of the page has just saved in another tab.
task save_first_deal {
  is_lost = @saved.is_unreadable

  // Saving the stand-in wouldn't do, since a slot doesn't write its default over a damaged save.
  if @saved.found is none { deal_again(first_seating) }
  @shows_loss = is_lost
}

pub fn dismiss_loss() { @shows_loss = false }

pub fn play(gate: Gate) {
  @saved.set(Sitting { ..@saved.value, game: @game.after(gate) })
}

pub fn undo() { go_back_to(@seating.turn_to_undo(@game.turn()) else return) }

// Drops the later gates for good, and keeps the deal and the players.
pub fn go_back_to(turn: Int) {
  @saved.set(Sitting { ..@saved.value, game: @game.rewound_to(turn) })
  review.end()
}

// Drops this turn's gate and all later ones, and bolts on another. It's one save, so that no other
// tab sees the position in between.
pub fn replace_from(turn: Int, gate: Gate) {
  @saved.set(Sitting { ..@saved.value, game: @game.rewound_to(turn).after(gate) })
  review.end()
  dismiss_loss()
}

pub fn start_over(players: Seating) {
  @saved.set(Sitting { game: Game(@game.deal), seating: players })
  review.end()
  dismiss_loss()
}

pub fn deal_again(players: Seating) {
  @saved.set(Sitting { game: new_game(), seating: players })
  review.end()
  dismiss_loss()
}

fn new_game() -> Game { Game(fair_deal(Random.below(1_000_000_000))) }
