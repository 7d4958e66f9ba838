// The upsets and the replies that the page points out to a person on their turn.
import storage
import ../rules/effects { Effect }
import ../rules/replies { Reply, best_reply }
import ./hand
import ./looking_back
import ./session

const most_shown = 3

live setting = storage.slot("hints", true)

pub live are_on = @setting.value

pub live upsets: List<Effect> = if @are_on and session.is_persons_turn and not looking_back.is_on {
  best_upsets()
} else {
  []
}

// The other clerk's best answer to the gate that's being tried.
pub live reply: Reply? = if @are_on and hand.held is some(gate) {
  best_reply(session.game, gate)
} else {
  none
}

fn best_upsets() -> List<Effect> {
  var found = effects.upsets(session.game)
  found.truncate(most_shown)
  found
}

pub fn switch(are_on: Bool) { @setting.set(are_on) }
