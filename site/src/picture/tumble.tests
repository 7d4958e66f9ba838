import ./layout { thread_path }
import ./tracing { is_on_thread, origin_of, points_along }

// Each route from this chute that moves at most one chute at a height.
fn routes_from(start: Chute) -> List<List<Chute>> {
  var routes: List<List<Chute>> = [[start]]
  for _ in 0..height_count {
    routes = routes.flat_map(route => {
      [-1, 0, 1].filter_map(step => Chute.of(route[route.size - 1] + step)).map(it => route + [it])
    })
  }

  routes
}

test "on every route, an invitation keeps to the thread that's drawn, and only ever falls" {
  set_time_limit(120s)
  for route in routes_from(each(0, 1, 2, 3, 4, 5, 6, 7)) {
    thread = points_along(thread_path(route))
    fall = List.filled_by(51, step => origin_of(pose_on(route, F64(step) / 50.0).transform()))
    expect fall.first() == thread.first() and fall.last() == thread.last()
    expect fall.all(point => is_on_thread(point, thread))
    expect every step in 1..fall.size { fall[step - 1].y < fall[step].y }
  }
}
