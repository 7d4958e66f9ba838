// Who plays each clerk.
import json { Json }
import ./ballroom { Clerk }
import ./game { Game, clerk_at }
import ./opponent { Opponent }

// With no opponent, two people share the screen.
pub data Seating is Json { person: Clerk, opponent: Opponent? }

pub fn Seating.opponent_as(self, clerk: Clerk) -> Opponent? {
  // A person always has one of the clerks, and the opponent has the other.
  claim result == if clerk == @person.other() { @opponent } else { none }

  if clerk == @person { none } else { @opponent }
}

pub fn Seating.name_of(self, clerk: Clerk) -> Text {
  rival = @opponent else return clerk.label
  if clerk == @person { "You" } else { rival.label }
}

// The turn that Undo goes back to, which is the latest that a person played.
pub fn Seating.turn_to_undo(self, turn: Int) -> Int? {
  claim if result is some(earlier) {
    0 <= earlier < turn and @opponent_as(clerk_at(earlier)) is none
  }

  // It takes back none of a person's other gates, and is refused only if they haven't played one.
  claim every played in 0..turn {
    if @opponent_as(clerk_at(played)) is none { result is some(earlier) and played <= earlier }
  }

  latest = if @opponent_as(clerk_at(turn - 1)) is none { turn - 1 } else { turn - 2 }
  if latest >= 0 { latest } else { none }
}

// Whether the game can be taken up again from `earlier`.
pub fn Seating.can_play_on(self, earlier: Game, game: Game) -> Bool {
  // It's one of the game's own positions, with a later gate to drop and a person to move.
  claim result
    == (game.passed_through(earlier)
      and earlier.turn() < game.turn()
      and (@opponent is none or earlier.mover() == @person))

  game.passed_through(earlier)
    and earlier.turn() < game.turn()
    and @opponent_as(earlier.mover()) is none
}
