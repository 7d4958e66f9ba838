// The game that's being played. It's kept in the browser, so it outlasts a reload.
import json { Json }
import storage
import ../rules/game { Game, fair_deal }
import ../rules/gate { Gate }

pub data Sitting is Json { game: Game }

// This stands in until something has been saved.
var first_game = Game(fair_deal(Random.below(1_000_000_000)))

live saved = storage.slot("sitting", Sitting { game: @first_game })

pub live game = @saved.value.game
pub live is_persons_turn = not @game.is_over()

pub fn play(gate: Gate) {
  @saved.set(Sitting { ..@saved.value, game: @game.after(gate) })
}
