// Reads positions back from the SVG's own attributes, and shares no code with what draws them.

pub data Point { x: F64, y: F64 }

fn numbers_in(text: Str) -> List<F64> {
  text.replace("(", " ").replace(")", " ").words().list().filter_map(word => word.to_float())
}

// Where a transform such as "translate(80 42) rotate(9)" puts the origin.
pub fn origin_of(transform: Str) -> Point {
  [x, y, ..] = numbers_in(transform) else panic("that isn't a translation")
  Point { x, y }
}

fn on_curve(ends: [F64], t: F64) -> F64 {
  u = 1.0 - t
  u * u * u * ends[0] + 3.0 * u * t * (u * ends[1] + t * ends[2]) + t * t * t * ends[3]
}

// Points along a path that's made of one M and then any Vs and Cs, at most ten units apart.
pub fn points_along(path: Str) -> List<Point> {
  var points = List<Point>(), at = Point { x: 0.0, y: 0.0 }
  for command in path.replace(" V", ";V").replace(" C", ";C").split(';') {
    (xs, ys) = match (command[0], numbers_in(command)) {
      ('M', [x, y]) => ([x, x, x, x], [y, y, y, y])
      ('V', [y]) => ([at.x, at.x, at.x, at.x], [at.y, at.y, y, y])
      ('C', [x1, y1, x2, y2, x, y]) => ([at.x, x1, x2, x], [at.y, y1, y2, y])
      else => panic("that isn't a thread")
    }

    for step in 0..=20 {
      at = Point { x: on_curve(xs, F64(step) / 20.0), y: on_curve(ys, F64(step) / 20.0) }
      points.push(at)
    }
  }

  points
}

// Whether the thread passes behind the wax seal in the middle of an envelope.
pub fn is_on_thread(envelope: Point, thread: [Point]) -> Bool {
  seal_radius = 16.0
  thread.any(point => {
    (across, down) = (point.x - envelope.x, point.y - envelope.y)
    across * across + down * down <= seal_radius * seal_radius
  })
}
