// Tells a person that their saved game was lost.
import ../state/session

pub view LostGameNotice() {
  <div class="notice">
    <p role="alert">"Your saved game couldn't be read, so this is a new deal."</p>
    <button class="small" on.click={session.dismiss_loss()}>"Dismiss"</button>
  </div>
}
