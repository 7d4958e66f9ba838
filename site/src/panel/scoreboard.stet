// Each clerk's points and unused gates.
import ../rules/ballroom { Clerk, total_points }
import ../rules/game { gates_each }
import ../rules/timetable { points_landed }
import ../state/delivery
import ../state/hand
import ../state/looking_back
import ../state/session

pub view Scoreboard() {
  <section class="scoreboard" aria-label="Score">
    for clerk in Clerk.all { <Score clerk={clerk}/> }

    // The key empties the bar at once as the fall begins, where it would otherwise slide.
    <div class="balance" key={delivery.shown_time is not none and not delivery.is_done}>
      for clerk in Clerk.all {
        <div class={clerk.name} style.width="{percent_filled(clerk).round_to(2)}%"></div>
      }
    </div>
  </section>
}

fn percent_filled(clerk: Clerk) -> F64 {
  points = if hand.held is none { counted(clerk) } else { hand.preview.points(clerk) }
  100.0 * F64(points) / F64(total_points)
}

// At the end, the points are counted again as the invitations land.
fn counted(clerk: Clerk) -> Int {
  elapsed = delivery.shown_time else return looking_back.game.points(clerk)
  points_landed(clerk, session.game.bottom(), elapsed)
}

view Score(clerk: Clerk) {
  live promised = hand.preview.points(clerk)
  live gates_left = looking_back.game.gates_left(clerk)

  <div
    class="score {clerk.name}"
    class.to-move={not looking_back.game.is_over() and looking_back.game.mover() == clerk}
  >
    <header>
      <h2>{session.seating.name_of(clerk)}</h2>
      <small>{clerk.numbers}</small>
    </header>
    <p>
      <strong>"{counted(clerk)}"</strong>
      if @promised != looking_back.game.points(clerk) {
        <span class="promised">"→ {@promised}"</span>
      }
    </p>
    <div class="stock" role="img" aria-label="{@gates_left.with_noun("gate", "gates")} left">
      for i in 0..gates_each { <i class.used={i >= @gates_left}></i> }
    </div>
  </div>
}
