// Asks who's playing. The game in progress goes on until the new one is started.
import widgets/dialog
import ../rules/ballroom { Clerk }
import ../rules/opponent { Opponent }
import ../state/session

table advantage(clerk: Clerk) -> Str {
  :rose  => "Odd numbers. You go first, and start a point ahead."
  :azure => "Even numbers. You bolt on the last gate."
}

pub view NewGame(on.close) {
  var seating = session.seating
  var has_acted = false
  live gates = session.game.turn()

  <dialog.Dialog aria-label="New game" on.close={on.close()}>
    <form
      on.submit={
        session.deal_again(@seating)
        on.close()
      }
      on.click={@has_acted = true}
      on.keydown={if event.key == "Tab" { @has_acted = true }}
    >
      <h2>"New game"</h2>

      // Enter on a choice starts the game, so the focus waits here until the person moves it. The
      // first gate can come while the dialog is open, from the opponent or another tab.
      if @gates > 0 {
        <p class="caution" tabindex="-1" autofocus={not @has_acted}>
          "A new game drops {@gates.with_noun("gate", "gates")} for good."
        </p>
      }
      <fieldset>
        <legend>"Who’s the other clerk?"</legend>
        for opponent in Opponent.all {
          <Choice
            group="opponent"
            label={opponent.label}
            hint={opponent.manner}
            is_chosen={@seating.opponent == opponent}
            on.choose={@seating.opponent = opponent}
          />
        }
        <Choice
          group="opponent"
          label="A friend"
          hint="Take turns on this screen."
          is_chosen={@seating.opponent is none}
          on.choose={@seating.opponent = none}
        />
      </fieldset>
      <fieldset disabled={@seating.opponent is none}>
        <legend>"Which invitations are yours?"</legend>
        for clerk in Clerk.all {
          <Choice
            group="person"
            label={clerk.label}
            hint={advantage(clerk)}
            is_chosen={@seating.person == clerk}
            on.choose={@seating.person = clerk}
          />
        }
      </fieldset>
      <footer>
        <button type="button" class="ghost" on.click={on.close()}>"Cancel"</button>
        <button
          type="button"
          on.click={
            session.start_over(@seating)
            on.close()
          }
        >
          "Same deal"
        </button>
        <button class="primary">"New deal"</button>
      </footer>
    </form>
  </dialog.Dialog>
}

view Choice(group: Literal, label: Str, hint: Str, is_chosen: Bool, on.choose) {
  <label>
    <input
      type="radio"
      name={group}
      aria-label={label}
      aria-description={hint}
      checked={is_chosen}
      on.change={on.choose()}
    />
    <span><b>{label}</b><small>{hint}</small></span>
  </label>
}
