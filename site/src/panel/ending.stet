// The desk at the end of a game.
import ../state/delivery
import ../state/session
import ./desk { Desk }
import ./wording { latest_text, verdict, winnings_text }

fn headline() -> Text {
  if delivery.is_done {
    verdict(session.game, session.seating)
  } else {
    "Stand clear of the chutes!"
  }
}

fn detail() -> Text {
  if delivery.is_done {
    winnings_text(session.game)
  } else {
    latest_text(session.game, session.seating)
  }
}

pub view Ending() {
  <Desk clerk={session.game.leader()} headline={headline()} detail={detail()}>
    if delivery.is_done {
      <button on.click={delivery.play()}>"Watch again"</button>
      <button class="main" on.click={session.deal_again(session.seating)}>"Play again"</button>
    } else {
      <button on.click={delivery.skip_to_end()}>"Skip to the result"</button>
    }
  </Desk>
}
