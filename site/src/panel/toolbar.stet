import icons { Icon }
import ../state/aim
import ../state/commands
import ../state/session
import ../state/sound

pub view Toolbar() {
  <nav aria-label="Game">
    <Tool icon={icons.mails} label="New game" on.click={commands.run(:open(:new_game))}/>
    <Tool
      icon={icons.undo_2}
      label="Undo"
      disabled={not session.can_undo}
      on.click={if aim.is_meant(event) { commands.run(:undo) }}
    />
    <Tool icon={icons.book_open} label="Rules" on.click={commands.run(:open(:help))}/>
    <Tool
      icon={if sound.is_on { icons.volume_2 } else { icons.volume_x }}
      label="Sound"
      aria-pressed={sound.is_on}
      on.click={sound.toggle()}
    />
  </nav>
}

view Tool(icon: icons.Drawing, label: Str, ...button) {
  <button class="ghost small" ...><Icon name={icon}/>{label}</button>
}
