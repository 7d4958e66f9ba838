import icons { Icon }
import ../state/commands
import ../state/session

pub view Toolbar() {
  <nav aria-label="Game">
    <Tool icon={icons.mails} label="New game" on.click={commands.run(:open(:new_game))}/>
    <Tool
      icon={icons.undo_2}
      label="Undo"
      disabled={not session.can_undo}
      on.click={commands.run(:undo)}
    />
    <Tool icon={icons.book_open} label="Rules" on.click={commands.run(:open(:help))}/>
  </nav>
}

view Tool(icon: icons.Drawing, label: Str, ...button) {
  <button class="ghost small" ...><Icon name={icon}/>{label}</button>
}
