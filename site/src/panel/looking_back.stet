// The desk while a person is looking back.
import icons { Icon }
import ../state/review
import ../state/session
import ./desk { Desk }
import ./wording { latest_text }

fn headline() -> Text {
  if review.game.turn() == 0 { return "Looking back: the deal" }
  "Looking back: gate {review.game.turn()} of {session.game.turn()}"
}

fn detail() -> Text {
  if review.game.turn() == 0 { return "No gate had been bolted on yet." }
  latest_text(review.game, session.seating)
}

pub view LookingBack() {
  <Desk clerk={review.game.mover()} headline={headline()} detail={detail()}>
    <button disabled={not review.can_step(-1)} on.click={review.step(-1)}>
      <Icon name={icons.step_back}/>"Back"
    </button>
    <button disabled={not review.can_step(1)} on.click={review.step(1)}>
      <Icon name={icons.step_forward}/>"Forward"
    </button>
    <button class="main" on.click={review.end()}>"Return to the game"</button>
  </Desk>
}
