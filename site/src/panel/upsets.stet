// The upsets that the page has found, and the switch for the search.
import ../rules/replies { prospect_of }
import ../state/hand
import ../state/hints
import ../state/looking_back
import ../state/session
import ./entry { Entry, Summary }
import ./wording { keeps_text }

fn why_no_upsets() -> Str {
  if not hints.are_on { return "Switched off, so you’re on your own." }
  if looking_back.is_on {
    return "The search starts again when you return to the game."
  }

  if not session.is_persons_turn { return "The search starts again on your turn." }
  "None just now. An upset wins points and changes what the gates below it compare."
}

pub view Upsets() {
  <section class="upsets">
    <header>
      <h2>"Upsets"</h2>
      <input
        type="checkbox"
        role="switch"
        aria-label="Search for upsets"
        checked={hints.are_on}
        on.change={hints.switch(checked)}
      />
    </header>
    for upset in hints.upsets key upset.gate.name() {
      <Entry
        class="upset"
        aria-label="Try {upset.gate.name()}"
        aria-pressed={hand.held == upset.gate}
        on.click={hand.pick(upset.gate)}
      >
        <Summary effect={upset}/>
        <span class="keeps">{keeps_text(prospect_of(session.game, upset.gate))}</span>
      </Entry>
    }
    if hints.upsets.is_empty() { <p>{why_no_upsets()}</p> }
  </section>
}
