// The desk at the end of a game.
import ../state/delivery
import ../state/looking_back
import ../state/session
import ../state/slips
import ./desk { Desk }
import ./wording { latest_text, turning_point_text, verdict, winnings_text }

fn headline() -> Text {
  if delivery.is_done {
    verdict(session.game, session.seating)
  } else {
    "Stand clear of the chutes!"
  }
}

fn detail() -> Text {
  if delivery.is_done {
    winnings_text(session.game)
  } else {
    latest_text(session.game, session.seating)
  }
}

fn remarks() -> List<Text> {
  if delivery.is_done { [turning_point_text(slips.turning_point)] } else { [] }
}

pub view Ending() {
  <Desk clerk={session.game.leader()} headline={headline()} detail={detail()} remarks={remarks()}>
    if delivery.is_done {
      if slips.turning_point is some(slip) {
        <button class="wide" on.click={looking_back.look_at(slip.turn)}>"Show me"</button>
      }
      <button on.click={delivery.play()}>"Watch again"</button>
      <button class="main" on.click={session.deal_again(session.seating)}>"Play again"</button>
    } else {
      <button on.click={delivery.skip_to_end()}>"Skip to the result"</button>
    }
  </Desk>
}
