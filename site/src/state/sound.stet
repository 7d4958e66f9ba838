// A clank for each gate, and a rising chime as the slots fill.
import browser
import storage
import ../rules/ballroom { Slot }
import ../rules/timetable { is_filled }
import ./delivery
import ./session

const scale = [392.0, 440.0, 523.25, 587.33, 659.25, 783.99, 880.0, 1046.5]

live setting = storage.slot("sound", true)
pub live is_on = @setting.value

live filled_count = Slot.all.count(slot => is_filled(slot, delivery.elapsed))

var audio: AudioContext? = none
var game_heard = session.game

pub fn toggle() {
  @setting.set(not @is_on)
  wake()
}

// Every click and key calls this, since a browser allows sound only after certain ones.
pub fn wake() {
  if not @is_on or not window.supports("AudioContext") { return }
  if @audio is some(context) {
    if context.state == :running { return }

    // Resuming it would play whatever it still holds, and come too late for this press's clank.
    discard(context)
  }

  @audio = AudioContext()
}

action discard(context: AudioContext) {
  overlap if running

  if context.state != :closed { await context.close() }
}

task hear_gates {
  restart on session.game

  // A better gate is new too, though it leaves the game no longer than it was.
  is_new = not @game_heard.passed_through(session.game)
  @game_heard = session.game
  if is_new and session.ledger.last() is some(latest) { clank(latest.changed.size) }
}

task hear_landings {
  restart on @filled_count

  if @filled_count > 0 { ring(scale[@filled_count - 1], seconds: 1.2) }
}

// A bell follows for each comparison that the gate has changed.
fn clank(changed_count: Int) {
  ring(147.0, seconds: 0.18)
  ring(415.0, seconds: 0.08)
  for i in 0..min(changed_count, scale.size) { ring(scale[i], delay: 0.1 * F64(i + 1)) }
}

fn ring(frequency: F64, seconds: F64 = 0.4, delay: F64 = 0.0) {
  if not @is_on or not Window.is_visible() { return }
  context = @audio else return

  // A stopped context would keep the tone, and play it whenever it started.
  if context.state != :running { return }
  start = context.current_time + delay
  tone = OscillatorNode(context, frequency: frequency, type: :triangle)
  volume = GainNode(context)
  volume.gain.set_value_at_time(0.14, start)
  volume.gain.exponential_ramp_to_value_at_time(0.001, start + seconds)
  tone.connect(volume)
  volume.connect(context.destination)
  tone.start(start)
  tone.stop(start + seconds)
}
