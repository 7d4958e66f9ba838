// One gate by itself, to explain the rule.
import ../rules/gate { Gate }
import ../rules/routes { Comparison }
import ./gates { Face, Housing }
import ./invitations { Seal, Thread }
import ./layout { chute_x }

const sample = Gate(0, 0, :left)

pub view Example() {
  <svg
    class="drawing"
    viewBox="45 20 170 200"
    role="img"
    aria-label="A gate that points left gets 7 and 2, and sends the 2 left."
  >
    <Housing gate={sample} look={:plain}/>
    <Thread invitation={7} chutes={[0, 1, 1, 1, 1, 1, 1]}/>
    <Thread invitation={2} chutes={[1, 0, 0, 0, 0, 0, 0]}/>
    <Face comparison={Comparison { gate: sample, lower: 2, higher: 7 }}/>
    <g transform="translate({chute_x(0)} {layout.waiting_y})"><Seal invitation={7}/></g>
    <g transform="translate({chute_x(1)} {layout.waiting_y})"><Seal invitation={2}/></g>
  </svg>
}
