// The story above the demo, and the way in below it.
import icons { Icon }

import ./game
import ./link
import ./round { Pace }

pub view Story() {
  <header class="story">
    <h1>"Find the Magpie Bridge"</h1>
    <p>
      "Once a year, magpies bridge the river of stars so that two lovers can meet. "
      <strong>"One winding chain of these birds lines up head to tail."</strong>
      " Spot it while the moon is out, and trace it from bank to bank."
    </p>
  </header>
}

pub view Invitation() {
  live is_vigil_main = link.vigil_number() is not none

  <footer class="invitation">
    <PacePicker/>
    <div class="buttons">
      <button
        class.primary={not @is_vigil_main}
        autofocus={not @is_vigil_main}
        on.click={game.begin_night()}
      >
        "Begin"
      </button>
      <VigilButton class.primary={@is_vigil_main} autofocus={@is_vigil_main}/>
    </div>
    <VigilNote/>
    <p class="controls">
      "Drag along the birds, tap them in turn, or use the arrow keys, Space and Enter."
    </p>
  </footer>
}

pub view VigilButton(...button) {
  <button ... aria-describedby="about-vigil" on.click={game.begin_vigil()}>"Keep a vigil"</button>
}

pub view VigilNote() {
  <p id="about-vigil">"A vigil is sixteen skies, to find where your eye really stops."</p>
}

pub view PacePicker() {
  <div class="paces" role="group" aria-label="How long the moon stays out">
    <Icon name={icons.moon}/>
    for pace in Pace.all {
      <button aria-pressed={pace == game.chosen_pace} on.click={game.pick_pace(pace)}>
        "{pace.label} " <small>"{pace.seconds} s"</small>
      </button>
    }
  </div>
}
