// The holes that gates go in. Each has two halves, one for each side that the mark can be on.
import ../rules/gate { Gate, every_gate }
import ../rules/machine { Machine }
import ../state/hand
import ../state/hints
import ./gates { placement }
import ./layout { band_height, chute_spacing }

// A bolt hole wherever a gate still fits.
pub view Holes(machine: Machine) {
  for gate in machine.placements() key gate.name() {
    if gate.mark == :left {
      <circle class="hole" transform={placement(gate)} cy={band_height / 2} r="6"/>
    }
  }
}

// A star on the hole of each upset, with the points that it would win.
pub view Stars(machine: Machine) {
  for upset in hints.upsets key upset.gate.name() {
    if machine.has_room_for(upset.gate) {
      <g class="star" transform={placement(upset.gate)}>
        <g transform="translate(0 {band_height / 2})">
          for angle in [0, 30, 60] {
            <rect x="-19" y="-19" width="38" height="38" transform="rotate({angle})"/>
          }
          <text>"+{upset.gain}"</text>
        </g>
      </g>
    }
  }
}

// A pin that points at the hole. On a gate, it stands above the arrow and between the numbers.
pub view Marker(place: Gate) {
  <g class="marker" transform={placement(place)}>
    <path d="M 0 51 L -18 29 A 22 22 0 1 1 18 29 Z"/>
    <circle cy="16" r="5"/>
  </g>
}

// These can't be seen, and lie over the rest of the machine to hear the pointer.
pub view Targets() {
  <g on.pointerleave={hand.point_at(none)}>
    for gate in every_gate() key gate.name() {
      x = if gate.mark == :left { -chute_spacing / 2 } else { 0 }
      <Target gate={gate}>
        <rect data-target={gate.name()} x={x} width={chute_spacing / 2} height={band_height}/>
      </Target>
    }

    // A star covers both halves of its place, but stands for just one gate.
    for upset in hints.upsets key upset.gate.name() {
      <Target gate={upset.gate}><circle cy={band_height / 2} r="25"/></Target>
    }
  </g>
}

fn is_mouse(event: PointerEvent) -> Bool { not event.touch and not event.pen }

view Target(gate: Gate, children: view()) {
  // Some browsers say that every click came from a mouse, so this goes by the press before it.
  var was_mouse = false

  fn click() {
    if @was_mouse { hand.click(gate) } else { hand.tap(gate) }
  }

  <g
    class="target"
    class.free={hand.can_play(gate)}
    transform={placement(gate)}
    on.pointermove={if is_mouse(event) { hand.point_at(gate) }}
  >
    // An element that heard both presses and moves would capture the pointer, and a press couldn't
    // be called off by dragging away.
    <g role="presentation" on.pointerdown={@was_mouse = is_mouse(event)} on.click={click()}>
      children()
    </g>
  </g>
}
