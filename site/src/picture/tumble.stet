// Where a falling invitation is, and how far it has turned.
import math { tau }
import ../rules/gate { Chute, height_count }
import ./layout { band_y, chute_spacing, chute_x, landing_y, waiting_y }

// An envelope is wider than its thread, so it takes longer over a change of chutes.
const swerve_height = 64.0

pub data Pose { x: F64, y: F64, degrees: F64, scale: F64 }

fn ease(share: F64) -> F64 {
  t = share.clamp(0.0, 1.0)
  t * t * (3.0 - 2.0 * t)
}

// An invitation flutters as it falls, and turns a somersault at each change of chutes.
pub fn pose_on(route: [Chute], progress: F64) -> Pose {
  y = F64(waiting_y) + F64(landing_y - waiting_y) * progress * (1.0 + progress) / 2.0
  var chutes_moved = 0.0
  for band in 0..height_count {
    chutes_moved += F64(route[band + 1] - route[band])
      * ease((y - F64(band_y(band))) / swerve_height)
  }

  Pose {
    x: F64(chute_x(route[0])) + F64(chute_spacing) * chutes_moved,
    y,
    degrees: 360.0 * chutes_moved + 18.0 * (2.5 * tau * progress).sin(),
    scale: 1.0 - 0.2 * ease(4.0 * progress),
  }
}

pub fn Pose.transform(self) -> Text {
  "translate({@x.to_fixed(1)} {@y.to_fixed(1)}) rotate({@degrees.to_fixed(1)})"
    + " scale({@scale.to_fixed(2)})"
}

test "an invitation keeps to its thread, and lands the right way up" {
  route: List<Chute> = [6, 5, 5, 5, 5, 5, 4]
  expect pose_on(route, 0.0).transform() == "translate(680.0 42.0) rotate(0.0) scale(1.00)"
  expect pose_on(route, 0.5).x == 580.0
  expect pose_on(route, 1.0).transform() == "translate(480.0 722.0) rotate(-720.0) scale(0.80)"
}
