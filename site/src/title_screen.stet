// The story above the demo, and the way in below it.
import ./game
import ./link
import ./look_picker { LookPicker }
import ./saved
import ./vigil { sky_count }
import ./vigil_offer { VigilButton, VigilNote }

pub view Story() {
  <header class="story">
    <h1>"Find the Magpie Bridge"</h1>
    <p>
      "Once a year, magpies bridge the river of stars so that two lovers can meet. "
      <strong>"One winding chain of these birds lines up head to tail."</strong>
      " Spot it while the moon is out, and trace it from bank to bank."
    </p>
  </header>
}

type WayIn = night | vigil | go_on

// A link to the remembered vigil's own number is what a reload in the middle of it leaves.
fn main_way_in(night: Int?, vigil: Int?, remembered: Int?) -> WayIn {
  if remembered is not none and night is none and (vigil is none or vigil == remembered) {
    return :go_on
  }

  if vigil is none { :night } else { :vigil }
}

pub view Invitation() {
  live main = main_way_in(link.night_number(), link.vigil_number(), saved.bookmark?.vigil.number)

  <footer class="invitation">
    if saved.bookmark is some(bookmark) {
      <div class="buttons go-on">
        <button
          class.primary={@main == :go_on}
          autofocus={@main == :go_on}
          aria-describedby="played"
          on.click={game.go_on_with_vigil()}
        >
          "Go on with your vigil"
        </button>
        <p id="played">"{bookmark.vigil.finds.size} of {sky_count} played"</p>
      </div>
    }
    <LookPicker/>
    <div class="buttons">
      <button
        class.primary={@main == :night}
        autofocus={@main == :night}
        on.click={game.begin_night()}
      >
        "Begin"
      </button>
      <VigilButton class.primary={@main == :vigil} autofocus={@main == :vigil}/>
    </div>
    <VigilNote/>
    <p class="footnote controls">
      "Drag along the birds, tap them in turn, or use the arrow keys, Space and Enter."
    </p>
  </footer>
}
