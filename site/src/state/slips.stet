// The slips, which are kept back until the result is shown.
import ../rules/gate { Gate }
import ../rules/slips as rules { Slip }
import ./delivery
import ./looking_back
import ./session

live found: List<Slip> = if delivery.is_done { rules.slips(session.game) } else { [] }

pub live turning_point: Slip? = rules.turning_point(session.game, @found)

// The slip that came just after the position that's being looked back at.
pub live next_slip: Slip? = if looking_back.is_on {
  shown_at(looking_back.game.turn())
} else {
  none
}

pub live better_gate: Gate? = @next_slip.map(it => it.best.gate)

// The slip of the gate that was played at this turn. One of 0 is never shown.
pub fn shown_at(turn: Int) -> Slip? {
  @found.first_where(it => it.turn == turn and it.points() > 0)
}
