// Chutes to the Ballroom: a game for two clerks and one sorting machine.
import widgets/shortcuts
import ./dialogs/help { Help }
import ./dialogs/new_game { NewGame }
import ./panel/ending { Ending }
import ./panel/ledger { Ledger }
import ./panel/looking_back as looking_back_desk { LookingBack }
import ./panel/notice { LostGameNotice }
import ./panel/primer { Primer }
import ./panel/scoreboard { Scoreboard }
import ./panel/toolbar { Toolbar }
import ./panel/turn { Turn }
import ./panel/upsets { Upsets }
import ./picture/layout
import ./picture/picture { Picture }
import ./state/commands
import ./state/hand
import ./state/hints
import ./state/looking_back
import ./state/second_press
import ./state/session
import ./state/sound
import ./state/thinking

// Who may change the saved game. These have to be here to cover the whole page, and the table in
// state/session.stet says what each change does.
//
// A gate is added by a person's hand, by the opponent, or by "Play … instead".
claim never uses session.play except [hand.bolt]
claim never uses session.play_for_opponent except [thinking.take_turn]
claim never uses session.replace_from except [looking_back.play_instead]

// A game goes back to an earlier turn by that same button, by Undo, or by "Play on from here".
claim never uses session.go_back_to except [session.undo, looking_back.play_on]

// "Play on from here" and "Play … instead" are always guarded against a second press.
claim never uses looking_back.play_on except [second_press.guard]
claim never uses looking_back.play_instead except [second_press.guard]
claim never uses second_press.guard except [LookingBack, Toolbar]

// Apart from those and a new game, only the two switches write to the browser's storage.
claim never uses Storage.set except [session.save, hints.switch, sound.toggle]

claim never uses session.save except [
  session.play,
  session.play_for_opponent,
  session.replace_from,
  session.go_back_to,
  session.start_over,
  session.deal_again,
]

view Page() {
  var listener = shortcuts.Listener()

  <main
    class="dark"
    style.--machine-width={layout.width}
    style.--machine-height={layout.height}
    on.pointerdown={second_press.note_press(event)}
    on.pointerup={sound.wake()}
    on.keyup={sound.wake()}
    on.keydown={
      if @listener.press(event, commands.anywhere_now) is some(id) {
        commands.run_by_key(id, event)
      }
    }
  >
    <header>
      <h1>"Chutes " <em>"to the"</em> " Ballroom"</h1>
      <Toolbar/>
      if session.shows_loss { <LostGameNotice/> }
    </header>
    <Scoreboard/>
    <div class="stage"><Picture/></div>
    if looking_back.is_on {
      <LookingBack/>
    } else if session.game.is_over() {
      <Ending/>
    } else {
      <Turn/>
    }
    <div class="below-desk">
      if not session.game.is_over() { <Upsets/> }
      if session.game.turn() > 0 { <Ledger/> } else { <Primer/> }
    </div>
    match commands.open_dialog {
      some(:new_game) => <NewGame on.close={commands.close_dialog()}/>
      some(:help) => <Help on.close={commands.close_dialog()}/>
      none => {}
    }
  </main>
}
