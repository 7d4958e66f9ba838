// The gates. Each is a window that the threads cross in, over an arrow to the marked side.
import ../rules/ballroom { Clerk }
import ../rules/gate { Gate }
import ../rules/routes { Comparison }
import ./invitations { Seal }
import ./layout { band_y, chute_spacing, chute_x }

const arrow_y = 60
const arrow_path = "M 29 0 L 8 -13 L 11 -4 H -18 L -27 -9 L -23 0 L -27 9 L -18 4 H 11 L 8 13 Z"

pub type Look = plain | newest | held | changed

// Puts the origin at the top of the gate's band, halfway between its chutes.
pub fn placement(gate: Gate) -> Text {
  "translate({chute_x(gate.left) + chute_spacing / 2} {band_y(gate.height)})"
}

fn toward_mark(gate: Gate) -> Int {
  if gate.mark == :left { -1 } else { 1 }
}

view Arrow(gate: Gate) {
  <path
    class="arrow"
    transform="translate(0 {arrow_y}) scale({toward_mark(gate)} 1)"
    d={arrow_path}
  />
}

// A gate that this clerk could answer with, or could have played in place of a slip.
pub view Outline(gate: Gate, clerk: Clerk) {
  <g class="outline {clerk.name}" data-outline={gate.name()} transform={placement(gate)}>
    <rect x="-76" y="5" width="152" height="78" rx="13"/>
    <Arrow gate={gate}/>
  </g>
}

// The part of a gate that's behind the threads.
pub view Housing(gate: Gate, look: Look) {
  <g class="housing {look.name}" data-housing={gate.name()} transform={placement(gate)}>
    <rect x="-76" y="5" width="152" height="78" rx="13"/>
    <circle cx="-66" cy="15" r="3"/>
    <circle cx="66" cy="15" r="3"/>
  </g>
}

// The part that's in front, with the two numbers as they leave.
pub view Face(comparison: Comparison) {
  live mark_x = toward_mark(comparison.gate) * chute_spacing / 2

  <g class="gate" data-gate={comparison.gate.name()} transform={placement(comparison.gate)}>
    <Arrow gate={comparison.gate}/>
    <g class="lower" transform="translate({@mark_x} {arrow_y})">
      <circle class="mark" r="20"/>
      <Seal invitation={comparison.lower}/>
    </g>
    <g class="higher" transform="translate({-@mark_x} {arrow_y})">
      <Seal invitation={comparison.higher}/>
    </g>
  </g>
}
