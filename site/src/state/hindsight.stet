// The slips, which are kept back until the result is shown.
import ../rules/slips { Slip }
import ./delivery
import ./session

live found: List<Slip> = if delivery.is_done { slips.slips(session.game) } else { [] }

pub live turning_point: Slip? = slips.turning_point(session.game, @found)

// The slip of the gate that was played at this turn, if it's above 0.
pub fn slip_at(turn: Int) -> Slip? {
  @found.first_where(it => it.turn == turn and it.points() > 0)
}
