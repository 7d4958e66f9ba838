import ./panel/ending { Ending }
import ./panel/turn { Turn }
import ./state/session
import ./panel/notes { Notes }
import ./panel/scoreboard { Scoreboard }
import ./picture/picture { Picture }

view Page() {
  <main class="dark">
    <header><h1>"Chutes " <em>"to the"</em> " Ballroom"</h1></header>
    <Scoreboard/>
    <div class="stage"><Picture/></div>
    if session.game.is_over() { <Ending/> } else { <Turn/> }
    <Notes/>
  </main>
}
