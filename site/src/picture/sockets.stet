// The places for gates. Each has two halves, one for each side that the mark can be on.
import ../rules/gate { Gate, every_gate }
import ../rules/machine { Machine }
import ../state/hand
import ../state/hints
import ./gates { placement }
import ./layout { band_height, chute_spacing }

// A bolt hole wherever a gate still fits.
pub view Holes(machine: Machine) {
  for gate in machine.placements() key gate.name() {
    if gate.mark == :left {
      <circle class="hole" transform={placement(gate)} cy={band_height / 2} r="6"/>
    }
  }
}

// A star on the hole of each upset, with the points that it would win.
pub view Stars(machine: Machine) {
  for upset in hints.upsets key upset.gate.name() {
    if machine.has_room_for(upset.gate) {
      <g class="star" transform={placement(upset.gate)}>
        <g transform="translate(0 {band_height / 2})">
          for angle in [0, 30, 60] {
            <rect x="-19" y="-19" width="38" height="38" transform="rotate({angle})"/>
          }
          <text>"+{upset.gain}"</text>
        </g>
      </g>
    }
  }
}

// These can't be seen, and lie over the rest of the machine to hear the pointer.
pub view Targets() {
  <g on.pointerleave={hand.point_at(none)}>
    for gate in every_gate key gate.name() { <Target gate={gate}/> }
  </g>
}

view Target(gate: Gate) {
  <rect
    class="target"
    class.free={hand.can_play(gate)}
    data-target={gate.name()}
    transform={placement(gate)}
    x={if gate.mark == :left { -chute_spacing / 2 } else { 0 }}
    width={chute_spacing / 2}
    height={band_height}
    on.pointermove={hand.point_at(gate)}
    on.click={
      hand.point_at(gate)
      hand.bolt()
    }
  />
}
