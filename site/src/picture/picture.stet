// The whole machine, from back to front, as it would be with the held gate bolted on.
import widgets/shortcuts
import ../rules/effects { history }
import ../rules/gate { Gate }
import ../rules/routes { comparisons }
import ../state/commands
import ../state/delivery
import ../state/following
import ../state/hand
import ../state/hints
import ../state/looking_back
import ../state/session
import ../state/slips
import ../state/thinking
import ./cabinet { Cabinet, Funnels }
import ./confetti { Confetti }
import ./gates { Face, Housing, Look, Outline }
import ./holes { Holes, Marker, Stars, Targets }
import ./invitations { Envelopes, ThreadEnds, Threads }
import ./lamps { Lamps }
import ./layout
import ./slots { Arrivals, Ballroom }

const label = "The sorting machine. The arrow keys move a gate, Space flips it and Enter bolts it. "
  + "The keys 1 to 8 follow a thread. While looking back, Left and Right step a gate."

live latest = history(looking_back.game).last()

// The gates that the held gate would change are lit, or else those that the latest one did.
live spotlight = if hand.effect is none { @latest } else { hand.effect }

live elapsed = delivery.shown_time else 0.0

fn look_of(gate: Gate) -> Look {
  if hand.held == gate { return :held }
  if @spotlight is some(effect) and effect.changed.has(gate) { return :changed }
  if looking_back.game.machine.gates.last() == gate { :newest } else { :plain }
}

pub view Picture() {
  var listener = shortcuts.Listener()

  fn press(key: KeyEvent) {
    action = @listener.press(key, commands.on_machine_now) else return
    commands.run_by_key(action, key)
  }

  <svg
    id="machine"
    class="drawing"
    viewBox="0 0 {layout.width} {layout.height}"
    role="application"
    aria-label={label}
    tabindex="0"
    on.keydown={press(event)}
    on.blur={following.let_go_of_key()}
  >
    <Ballroom bottom={hand.preview.bottom()} elapsed={@elapsed}/>
    <Cabinet/>
    if not looking_back.game.is_over() { <Holes machine={hand.preview.machine}/> }
    if session.opponent_to_move is not none and not looking_back.is_on {
      <Lamps ratings={thinking.ratings}/>
    }

    // These are behind everything that has a number.
    if hints.reply is some(reply) and reply.gain > 0 {
      <Outline gate={reply.gate} clerk={hand.preview.mover()}/>
    }
    if slips.better_gate is some(gate) {
      <Outline gate={gate} clerk={looking_back.game.mover()}/>
    }
    <Stars machine={hand.preview.machine}/>
    for gate in hand.preview.machine.gates key gate.name() {
      <Housing gate={gate} look={look_of(gate)}/>
    }
    <Threads game={looking_back.game} preview={hand.preview} followed={following.invitation}/>
    <Funnels/>
    for turn, comparison in comparisons(hand.preview) key turn { <Face comparison={comparison}/> }
    if hand.marker is some(place) { <Marker place={place}/> }
    <Arrivals bottom={hand.preview.bottom()}/>
    <Envelopes game={looking_back.game} elapsed={@elapsed}/>

    // If this were removed while looking back, it would fall again at each return.
    if delivery.is_done {
      <g visibility={if looking_back.is_on { "hidden" } else { "visible" }}>
        <Confetti winner={session.game.leader()}/>
      </g>
    }
    <Targets/>
    <ThreadEnds/>
  </svg>
}
