// What happens inside the machine: each invitation's route, and each gate's comparison.
import ./game { Game }
import ./gate { Chute, Gate, Invitation, Row, height_count }

pub data Comparison { gate: Gate, lower: Invitation, higher: Invitation }

// What each gate compares, in the order that the gates were bolted on.
pub fn comparisons(game: Game) -> List<Comparison> {
  claim result.size == game.machine.gates.size
  claim every i, gate in game.machine.gates {
    arriving = game.rows()[gate.height]
    leaving = game.rows()[gate.height + 1]
    result[i].gate == gate
      and result[i].lower == min(arriving[gate.left], arriving[gate.left + 1])
      and result[i].higher == max(arriving[gate.left], arriving[gate.left + 1])
      and result[i].lower == leaving[gate.marked_chute()]
  }

  rows = game.rows()
  game.machine.gates.map(gate => {
    leaving = rows[gate.height + 1]
    Comparison { gate, lower: leaving[gate.marked_chute()], higher: leaving[gate.unmarked_chute()] }
  })
}

fn chute_of(invitation: Invitation, row: Row) -> Chute {
  row.find(invitation) else panic("an invitation is missing")
}

// The invitation's chute as it arrives at each height, and last of all its slot.
pub fn route(game: Game, invitation: Invitation) -> List<Chute> {
  claim result.size == height_count + 1
  claim every height, chute in result { game.rows()[height][chute] == invitation }

  game.rows().map(row => chute_of(invitation, row))
}
