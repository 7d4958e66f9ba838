import ./panel/desk { Desk }
import ./panel/notes { Notes }
import ./panel/scoreboard { Scoreboard }
import ./picture/picture { Picture }

view Page() {
  <main class="dark">
    <header><h1>"Chutes " <em>"to the"</em> " Ballroom"</h1></header>
    <Scoreboard/>
    <div class="stage"><Picture/></div>
    <Desk/>
    <Notes/>
  </main>
}
