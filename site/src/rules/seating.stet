// Who plays each clerk.
import json { Json }
import ./ballroom { Clerk }
import ./opponent { Opponent }

// With no opponent, two people share the screen.
pub data Seating is Json { person: Clerk, opponent: Opponent? }

pub fn Seating.opponent_as(self, clerk: Clerk) -> Opponent? {
  if clerk == @person { none } else { @opponent }
}

pub fn Seating.name_of(self, clerk: Clerk) -> Text {
  rival = @opponent else return clerk.label
  if clerk == @person { "You" } else { rival.label }
}
