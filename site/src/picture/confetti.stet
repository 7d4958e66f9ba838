// A shower of paper in the winner's color.
import random
import ../rules/ballroom { Clerk }
import ./layout

data Scrap { x: Int, delay_ms: Int, duration_ms: Int }

const scraps: List<Scrap> = scatter(70)

fn scatter(count: Size) -> List<Scrap> {
  var rng = random.new(0)
  List.filled_by(count, _ => {
    Scrap {
      x: rng.below(layout.width),
      delay_ms: rng.below(1500),
      duration_ms: rng.between(2200, 3800),
    }
  })
}

pub view Confetti(winner: Clerk) {
  <g class="confetti {winner.name}">
    for i, scrap in scraps key i {
      <rect
        x={scrap.x}
        y="-30"
        width="10"
        height="16"
        style.animation-delay="{scrap.delay_ms}ms"
        style.animation-duration="{scrap.duration_ms}ms"
      />
    }
  </g>
}
