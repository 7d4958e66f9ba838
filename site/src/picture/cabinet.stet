// The parts of the machine that never change.
import ../rules/gate { chute_count, height_count }
import ./layout { band_height, band_y, cabinet_y, chute_x }

const inner_height = height_count * band_height

pub view Cabinet() {
  <defs>
    <linearGradient id="brass" x1="0" y1="0" x2="1" y2="0">
      <stop offset="0" stop-color="#8d6526"/>
      <stop offset="0.35" stop-color="#f6dc94"/>
      <stop offset="0.7" stop-color="#c79a43"/>
      <stop offset="1" stop-color="#8d6526"/>
    </linearGradient>
  </defs>
  <rect
    class="case"
    x="4"
    y={cabinet_y - 10}
    width={layout.width - 8}
    height={inner_height + 20}
    rx="18"
  />
  for band in 0..height_count {
    <path class="rail" d="M 38 {band_y(band) + band_height / 2} H {layout.width - 38}"/>
    <text class="height" x="23" y={band_y(band) + band_height / 2}>"{band + 1}"</text>
    <circle class="rivet" cx={layout.width - 23} cy={band_y(band) + band_height / 2} r="4"/>
  }
  for chute in 0..chute_count {
    <g transform="translate({chute_x(chute)} {cabinet_y})">
      <rect class="glass" x="-15" width="30" height={inner_height}/>
      <path class="gleam" d="M -10 4 V {inner_height - 4}"/>
    </g>
  }
}

// The brass at each end of a chute, which the threads pass behind.
pub view Funnels() {
  for chute in 0..chute_count {
    <g transform="translate({chute_x(chute)} {cabinet_y})">
      <path fill="url(#brass)" d="M -38 -34 H 38 V -29 Q 19 -22 19 2 H -19 Q -19 -22 -38 -29 Z"/>
      <text class="letter" y="-17">{gate.chute_letter(chute)}</text>
      <rect fill="url(#brass)" x="-19" y={inner_height} width="38" height="24" rx="3"/>
    </g>
  }
}
