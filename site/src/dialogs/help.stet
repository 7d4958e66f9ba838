// The rules and the controls.
import widgets/dialog
import widgets/shortcuts
import ../picture/example { Example }
import ../rules/ballroom { total_points }
import ../rules/game { gates_each }
import ../state/commands

const every_command = commands.on_machine + commands.anywhere
const looking_back = commands.on_machine_looking_back + commands.anywhere_looking_back

pub view Help(on.close) {
  <dialog.Dialog aria-label="How to play" on.close={on.close()}>
    <h2 tabindex="-1" autofocus>"How to play"</h2>
    <p>
      "Rose has the odd invitations, and Azure has the even ones. You take turns until you’ve each "
      "bolted on {gates_each} gates. Then the invitations fall, and whoever gets more of the "
      "ballroom’s {total_points} points wins."
    </p>
    <figure>
      <Example/>
      <figcaption>
        "A gate compares the two invitations that reach it, of either color, and "
        <b>"sends the lower number the way its arrow points."</b>
        " Gates at the same height can’t share a chute."
      </figcaption>
    </figure>
    <p>
      "A new gate can go above the old ones, and any that get a different pair to compare glow "
      "violet. If that wins points, it’s an " <b>"upset"</b> ", and the best three get a star. "
      "A gate that changes nothing can still block a hole, or guard a slot."
    </p>
    <p>
      "A gate’s "
      <b>"best reply"</b>
      " is the gate that would then gain the other clerk most. Ties "
      "go to the highest, then the leftmost, then ←. It’s outlined while you try yours, if it wins "
      "points. A gate " <b>"keeps"</b> " its gain less that reply’s, and the last gate keeps it "
      "all. The Upsets switch hides the replies too."
    </p>
    <p>
      "A gate’s " <b>"slip"</b> " is how much less it kept than the best gate that fitted. The "
      "ledger gives the slips once the result is in. The loser’s largest, or the latest of equals, "
      "is the " <b>"turning point"</b> ", and “Show me” goes to the position before it."
    </p>
    <p>
      "Just before a slip, the better gate is outlined. If the slip was a person’s, a button such "
      "as “Play 1 F←G instead” drops it and all later gates for good, and bolts on the better one. "
      "Undo takes that gate back, but doesn’t restore the others."
    </p>
    <h3>"Controls"</h3>
    <p>
      "Point just left or right of a hole to try a gate that faces that way, and click to bolt it "
      "on. On a touch screen, tap to try, tap again to flip, and press “Bolt it on”. For the "
      "keys, Tab to the machine. Where the arrows or a tap can’t try a gate, a white pin marks "
      "the place."
    </p>
    <p>
      "To follow one thread, point at either end of it, or press its number, 1 to 8, on the "
      "machine. The same key again lets it go, and so does Escape."
    </p>
    <p>
      "The ledger numbers the gates in the order of play. "
      "To look back, choose one of its lines, or “The deal”. “Back” and “Forward” step one "
      "gate, as do Left and Right on the machine. “Return to the game” or Escape ends it, with "
      "nothing changed. At a person’s turn, “Play on from here” drops the later gates for good. "
      "For a second after you choose a line, another press on the same spot can’t drop a gate."
    </p>
    <p>
      "There’s no way back from Undo or a new game. There’s no Redo, and a new game replaces the "
      "one in progress for good. “New game” says how many gates that drops, and if there are any, "
      "Enter does nothing there until you choose something or move the focus. One press of the "
      "Undo keys is one Undo, however long it’s held."
    </p>
    <p>
      "A gate clanks as it’s bolted on, and an invitation chimes as it lands. A fall may be silent "
      "until a click or a tap lets the browser play sound."
    </p>
    <details>
      <summary>"Keys"</summary>
      <shortcuts.Sheet commands={every_command}/>
      <h4>"While looking back"</h4>
      <shortcuts.Sheet commands={looking_back}/>
    </details>
    <footer><button class="primary" on.click={on.close()}>"Back to the game"</button></footer>
  </dialog.Dialog>
}
