// Chutes to the Ballroom: a game for two clerks and one sorting machine.
import widgets/shortcuts
import ./dialogs/help { Help }
import ./dialogs/new_game { NewGame }
import ./panel/ending { Ending }
import ./panel/looking_back { LookingBack }
import ./panel/notes { Notes }
import ./panel/notice { LostGameNotice }
import ./panel/scoreboard { Scoreboard }
import ./panel/toolbar { Toolbar }
import ./panel/turn { Turn }
import ./picture/picture { Picture }
import ./state/aim
import ./state/commands
import ./state/hand
import ./state/hints
import ./state/review
import ./state/session
import ./state/sound
import ./state/thinking

// A gate is only ever added by a person's hand or by the opponent, which have their own claims.
claim never uses session.play except [hand.bolt, thinking.take_turn]

// Gates are only ever dropped by Undo and by "Play on from here".
claim never uses session.go_back_to except [session.undo, review.play_on]
claim never uses review.play_on except [LookingBack]

// The one exception to both is the button that plays a slip's better gate.
claim never uses session.replace_from except [review.play_instead]
claim never uses review.play_instead except [LookingBack]

// Nothing goes around them by writing to the saved game itself.
claim never uses Storage.set except [
  session.play,
  session.go_back_to,
  session.replace_from,
  session.start_over,
  session.deal_again,
  hints.switch,
  sound.toggle,
]

view Page() {
  var listener = shortcuts.Listener()

  <main
    class="dark"
    on.pointerdown={aim.note_press(event)}
    on.pointerup={sound.wake()}
    on.keyup={sound.wake()}
    on.keydown={
      if @listener.press(event, commands.anywhere_now) is some(id) {
        commands.run_by_key(id, event)
      }
    }
  >
    <header>
      <h1>"Chutes " <em>"to the"</em> " Ballroom"</h1>
      <Toolbar/>
      if session.shows_loss { <LostGameNotice/> }
    </header>
    <Scoreboard/>
    <div class="stage"><Picture/></div>
    if review.is_on {
      <LookingBack/>
    } else if session.game.is_over() {
      <Ending/>
    } else {
      <Turn/>
    }
    <Notes/>
    match commands.open_dialog {
      some(:new_game) => <NewGame on.close={commands.close_dialog()}/>
      some(:help) => <Help on.close={commands.close_dialog()}/>
      none => {}
    }
  </main>
}
