// The ballroom, which has an arch for each slot.
import icons { Icon }
import ../rules/ballroom { Slot, owner_of }
import ../rules/gate { Invitation, Row }
import ../rules/timetable { is_filled }
import ./invitations { Seal }
import ./layout { ballroom_y, chute_x, landing_y }

table emblem(slot: Slot) -> icons.Drawing {
  :cloakroom   => icons.umbrella
  :terrace     => icons.moon_star
  :banquet     => icons.wine
  :royal_box   => icons.crown
  :dance_floor => icons.sparkles
  :orchestra   => icons.music
  :card_room   => icons.spade
  :scullery    => icons.cooking_pot
}

pub view Ballroom(bottom: Row, elapsed: F64) {
  <rect
    class="wall"
    x="4"
    y={ballroom_y}
    width={layout.width - 8}
    height={layout.height - ballroom_y - 4}
    rx="18"
  />
  for slot in Slot.all {
    <Arch slot={slot} invitation={bottom[Int(slot)]} is_lit={is_filled(slot, elapsed)}/>
  }
}

view Arch(slot: Slot, invitation: Invitation, is_lit: Bool) {
  <g
    class="slot {owner_of(invitation).name}"
    class.filled={is_lit}
    transform="translate({chute_x(Int(slot))} {ballroom_y})"
  >
    <path class="arch" d="M -45 140 V 58 A 45 45 0 0 1 45 58 V 140 Z"/>
    for side in [-1, 1] {
      <path
        class="curtain"
        transform="scale({side} 1)"
        d="M 0 14 A 44 44 0 0 1 44 58 V 140 H 31 Q 33 110 41 92 Q 14 62 0 14 Z"
      />
    }
    <Icon class="emblem" name={emblem(slot)} x="-17" y="96" width="34" height="34"/>
    <rect fill="url(#brass)" x="-47" y="138" width="94" height="34" rx="5"/>
    <text class="points" y="155">"{slot.points}"</text>
    <text class="name" y="187">{slot.label}</text>
  </g>
}

// The number at the end of each thread.
pub view Arrivals(bottom: Row) {
  for chute, invitation in bottom key chute {
    <g class="arrival" transform="translate({chute_x(chute)} {landing_y})">
      <Seal invitation={invitation}/>
    </g>
  }
}
