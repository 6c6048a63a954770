// Find the Magpie Bridge. README.md says how the files fit together.
import ./dawn_screen { Dawn }
import ./game
import ./play_screen { Prompt, StatusBar }
import ./sky_canvas { SkyCanvas }
import ./title_screen { Invitation, Story }

view Page() {
  <main class="dark">
    if game.screen is :title(_) { <Story/> }
    if game.screen is :playing(round) { <StatusBar night={game.night} round={round}/> }
    if game.screen is not :dawn(_) { <SkyCanvas/> }
    match game.screen {
      :title(_) => <Invitation/>
      :playing(round) => <Prompt night={game.night} round={round}/>
      :dawn(pace) => <Dawn night={game.night} pace={pace}/>
    }
  </main>
}
