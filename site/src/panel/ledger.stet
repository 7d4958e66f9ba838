// The ledger of the gates so far, newest first.
import ../state/delivery
import ../state/looking_back
import ../state/second_press
import ../state/session
import ../state/slips
import ./entry { Entry, Summary }

pub view Ledger() {
  <section class="ledger" class.with-slips={delivery.is_done}>
    <header><h2>"Ledger"</h2></header>
    <ol reversed start={session.game.turn()}>
      for turn, effect in reverse session.ledger key effect.gate.name() {
        <li class={effect.clerk.name} title={effect.clerk.label}>
          <Line gates={turn + 1}>
            <span class="turn">"{turn + 1}"</span>
            <span class="clerk">{session.seating.name_of(effect.clerk)}</span>
            <Summary effect={effect}/>
            if slips.shown_at(turn) is some(slip) {
              <em class="slip">"slip {slip.points()}"</em>
            }
          </Line>
        </li>
      }
      <li><Line gates={0}><span class="deal">"The deal"</span></Line></li>
    </ol>
  </section>
}

// Choosing a line looks back at the game as it stood with this many gates.
view Line(gates: Int, children: view()) {
  <Entry
    class="line"
    aria-current={looking_back.is_on and looking_back.game.turn() == gates}
    on.click={
      looking_back.look_at(gates)
      second_press.note_choice(event)

      // On a phone, the ledger can be a screen away from the machine.
      Window.scroll_into_view("machine")
    }
  >
    children()
  </Entry>
}
