// The clock for the end of a game, when the invitations are let go.
import ../rules/timetable { delivery_time }
import ./looking_back
import ./session

pub var elapsed = 0.0

pub live is_done = session.game.is_over() and @elapsed >= delivery_time

// How much of the fall is on show. A position that's looked back at has none.
pub live shown_time: F64? = if session.game.is_over() and not looking_back.is_on {
  @elapsed
} else {
  none
}

task follow_game {
  restart on session.game

  play.stop()
  @elapsed = 0.0
  if not session.game.is_over() { return }

  // The last gate can come while a person is looking back, and they shouldn't miss the fall.
  await until not looking_back.is_on
  if not Window.matches_media("(prefers-reduced-motion: reduce)") { return play() }

  // Without a pause, a second tap on "Bolt it on" would land on "Play again".
  await sleep(1s)
  skip_to_end()
}

pub action play() {
  restart if running

  @elapsed = 0.0
  var last_frame = await Window.next_frame()
  while @elapsed < delivery_time {
    now = await Window.next_frame()

    // A hidden tab gets no frames, and carries on from where it was.
    @elapsed += min(now - last_frame, 250.0) / 1000.0
    last_frame = now
  }
}

pub fn skip_to_end() { @elapsed = delivery_time }
