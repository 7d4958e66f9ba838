// The whole machine, from back to front.
import ../rules/game { Game }
import ../rules/routes { comparisons }
import ./cabinet { Cabinet, Funnels }
import ./gates { Face, Housing }
import ./invitations { Envelopes, Threads }
import ./layout
import ./slots { Arrivals, Ballroom }

pub view Picture(game: Game) {
  <svg
    id="machine"
    viewBox="0 0 {layout.width} {layout.height}"
    role="img"
    aria-label="The sorting machine"
  >
    <Ballroom bottom={game.bottom()}/>
    <Cabinet/>
    for turn, gate in game.machine.gates key turn { <Housing gate={gate}/> }
    <Threads game={game}/>
    <Funnels/>
    for turn, comparison in comparisons(game) key turn { <Face comparison={comparison}/> }
    <Arrivals bottom={game.bottom()}/>
    <Envelopes game={game}/>
  </svg>
}
