// A row that's a button, in the upsets or the ledger. Each list sets its own columns.
import ../rules/effects { Effect }
import ./wording { changes_text, signed }

pub view Entry(children: view(), ...button) {<button class="plain entry" ...>children()</button>}

// A gate's name, how many comparisons it changes, and its gain.
pub view Summary(effect: Effect) {
  <b>{effect.gate.name()}</b>
  <small>
    if not effect.changed.is_empty() { {changes_text(effect)} }
  </small>
  <strong>{signed(effect.gain)}</strong>
}
