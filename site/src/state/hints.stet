// The upsets that the page points out to a person on their turn.
import storage
import ../rules/effects { Effect }
import ./session

const most_shown = 3

live setting = storage.slot("hints", true)

pub live are_on = @setting.value
pub live upsets: List<Effect> = if @are_on and session.is_persons_turn { best_upsets() } else { [] }

fn best_upsets() -> List<Effect> {
  var found = effects.upsets(session.game)
  found.truncate(most_shown)
  found
}

pub fn switch(are_on: Bool) { @setting.set(are_on) }
