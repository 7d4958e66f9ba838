// A first lesson, which has the ledger's place until there's a gate to list.
import ../picture/example { Example }

pub view Primer() {
  <section class="primer">
    <Example/>
    <div>
      <h2>"How a gate works"</h2>
      <p>"This one points left, so the 2 goes left and the 7 goes right."</p>
      <p>"Add another above it, and a different pair may arrive."</p>
    </div>
  </section>
}
