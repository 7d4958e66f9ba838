// The game that's being played. It's kept in the browser, so it outlasts a reload.
import json { Json }
import storage
import ../rules/effects { history }
import ../rules/game { Game, fair_deal }
import ../rules/gate { Gate }
import ../rules/opponent { Opponent }
import ../rules/seating { Seating }
import ./looking_back

pub data Sitting is Json { game: Game, seating: Seating }

const first_seating = Seating { person: :rose, opponent: :apprentice }

// This stands in until something has been saved.
var first_game = new_game()

live saved = storage.slot("sitting", Sitting { game: @first_game, seating: first_seating })

pub live game = @saved.value.game
pub live seating = @saved.value.seating

pub live opponent_to_move: Opponent? = if @game.is_over() {
  none
} else {
  @seating.opponent_as(@game.mover())
}

pub live is_persons_turn = not @game.is_over() and @opponent_to_move is none
pub live can_undo = @seating.turn_to_undo(@game.turn()) is not none
pub live ledger = history(@game)

// Whether the page is saying that it opened on a save that it couldn't read.
pub var shows_loss = false

// Without this, a reload or a second tab would deal again. It runs only as the page opens, so that
// it never writes over what a newer version of the page has just saved in another tab.
task save_first_deal {
  is_lost = @saved.is_unreadable

  // Saving the stand-in wouldn't do, since a slot doesn't write its default over a damaged save.
  if @saved.found is none { deal_again(first_seating) }
  @shows_loss = is_lost
}

pub fn dismiss_loss() { @shows_loss = false }

// Every way that this tab changes the game, and what each does besides saving it. The claims in
// app.stet say who may ask for which.
//
// Looking back ends when a person drops gates. It goes on through the opponent's gate, and a person
// can't bolt one on meanwhile. The notice of a lost game stays until a person bolts on a gate or
// starts a game, so neither the opponent nor going back takes it away.
table Change     | ends_looking_back: Bool | dismisses_loss: Bool {
  persons_gate   | false                   | true
  opponents_gate | false                   | false
  going_back     | true                    | false
  better_gate    | true                    | true
  new_game       | true                    | true
}

fn save(change: Change, game: Game, players: Seating) {
  @saved.set(Sitting { game, seating: players })
  if change.ends_looking_back { looking_back.end() }
  if change.dismisses_loss { dismiss_loss() }
}

pub fn play(gate: Gate) { save(:persons_gate, @game.after(gate), @seating) }

pub fn play_for_opponent(gate: Gate) { save(:opponents_gate, @game.after(gate), @seating) }

pub fn undo() { go_back_to(@seating.turn_to_undo(@game.turn()) else return) }

// Drops the later gates for good.
pub fn go_back_to(turn: Int) { save(:going_back, @game.rewound_to(turn), @seating) }

// Drops this turn's gate and all later ones, and bolts on another. It's one save, so that no other
// tab sees the position in between.
pub fn replace_from(turn: Int, gate: Gate) {
  save(:better_gate, @game.rewound_to(turn).after(gate), @seating)
}

pub fn start_over(players: Seating) { save(:new_game, Game(@game.deal), players) }

pub fn deal_again(players: Seating) { save(:new_game, new_game(), players) }

fn new_game() -> Game { Game(fair_deal(Random.below(1_000_000_000))) }
