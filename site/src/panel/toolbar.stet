import icons { Icon }
import ../state/commands
import ../state/second_press
import ../state/session
import ../state/sound

// These stay on show while looking back, so see state/second_press.stet before adding one.
pub view Toolbar() {
  // The buttons that play on are only on the looking-back desk.
  claim before second_press.guard(button, _) { button is :undo }

  <nav aria-label="Game">
    <Tool icon={icons.mails} label="New game" on.click={commands.run(:open(:new_game))}/>
    <Tool
      icon={icons.undo_2}
      label="Undo"
      disabled={not session.can_undo}
      on.click={second_press.guard(:undo, event)}
    />
    <Tool icon={icons.book_open} label="Rules" on.click={commands.run(:open(:help))}/>
    <Tool
      icon={if sound.is_on { icons.volume_2 } else { icons.volume_x }}
      label="Sound"
      aria-pressed={sound.is_on}
      on.click={sound.toggle()}
    />
  </nav>
}

view Tool(icon: icons.Drawing, label: Str, ...button) {
  <button class="ghost small" ...><Icon name={icon}/>{label}</button>
}
