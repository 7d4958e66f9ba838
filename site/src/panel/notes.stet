// The upsets that the page has found, and the ledger of the gates so far.
import ../picture/example { Example }
import ../rules/effects { Effect }
import ../rules/replies { prospect_of }
import ../state/delivery
import ../state/hand
import ../state/hints
import ../state/looking_back
import ../state/second_press
import ../state/session
import ../state/slips
import ./wording { changes_text, keeps_text, signed }

pub view Notes() {
  <div class="notes">
    if not session.game.is_over() { <Upsets/> }
    if session.game.turn() > 0 { <Ledger/> } else { <Primer/> }
  </div>
}

fn why_no_upsets() -> Str {
  if not hints.are_on { return "Switched off, so you’re on your own." }
  if looking_back.is_on {
    return "The search starts again when you return to the game."
  }

  if not session.is_persons_turn { return "The search starts again on your turn." }
  "None just now. An upset wins points and changes what the gates below it compare."
}

view Upsets() {
  <section class="upsets">
    <header>
      <h2>"Upsets"</h2>
      <input
        type="checkbox"
        role="switch"
        aria-label="Search for upsets"
        checked={hints.are_on}
        on.change={hints.switch(checked)}
      />
    </header>
    for upset in hints.upsets key upset.gate.name() {
      <button
        class="plain entry"
        aria-label="Try {upset.gate.name()}"
        aria-pressed={hand.held == upset.gate}
        on.click={hand.pick(upset.gate)}
      >
        <Summary effect={upset}/>
        <span class="keeps">{keeps_text(prospect_of(session.game, upset.gate))}</span>
      </button>
    }
    if hints.upsets.is_empty() { <p>{why_no_upsets()}</p> }
  </section>
}

// This has the ledger's place until there's a gate to list.
view Primer() {
  <section class="primer">
    <Example/>
    <div>
      <h2>"How a gate works"</h2>
      <p>"This one points left, so the 2 goes left and the 7 goes right."</p>
      <p>"Add another above it, and a different pair may arrive."</p>
    </div>
  </section>
}

view Ledger() {
  <section class="ledger" class.with-slips={delivery.is_done}>
    <header><h2>"Ledger"</h2></header>
    <ol reversed start={session.game.turn()}>
      for turn, effect in reverse session.ledger key effect.gate.name() {
        <li class={effect.clerk.name} title={effect.clerk.label}>
          <Line gates={turn + 1}>
            <span class="turn">"{turn + 1}"</span>
            <span class="clerk">{session.seating.name_of(effect.clerk)}</span>
            <Summary effect={effect}/>
            if slips.shown_at(turn) is some(slip) {
              <em class="slip">"slip {slip.points()}"</em>
            }
          </Line>
        </li>
      }
      <li><Line gates={0}><span class="deal">"The deal"</span></Line></li>
    </ol>
  </section>
}

// Choosing a line looks back at the game as it stood with this many gates.
view Line(gates: Int, children: view()) {
  <button
    class="plain entry"
    aria-current={looking_back.is_on and looking_back.game.turn() == gates}
    on.click={
      looking_back.look_at(gates)
      second_press.note_choice(event)

      // On a phone, the ledger can be a screen away from the machine.
      Window.scroll_into_view("machine")
    }
  >
    children()
  </button>
}

view Summary(effect: Effect) {
  <b>{effect.gate.name()}</b>
  <small>
    if not effect.changed.is_empty() { {changes_text(effect)} }
  </small>
  <strong>{signed(effect.gain)}</strong>
}
