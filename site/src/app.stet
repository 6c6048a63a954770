import ./game
import ./play_screen { Prompt, StatusBar }
import ./sky_canvas { SkyCanvas }
import ./title_screen { Invitation, Story }

view Page() {
  <main class="dark">
    <SkyCanvas/>
    <div id="stage"></div>
    if game.round is some(round) {
      <StatusBar night={game.night} round={round}/>
      <Prompt night={game.night} round={round}/>
    } else {
      <Story/>
      <Invitation/>
    }
  </main>
}
