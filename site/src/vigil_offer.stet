// The button that begins a vigil, and the note that describes it, for the title and both dawns.
import ./game

pub view VigilButton(...button) {
  <button ... aria-describedby="about-vigil" on.click={game.begin_vigil()}>"Keep a vigil"</button>
}

pub view VigilNote() {
  <p id="about-vigil" class="footnote">
    "A vigil is sixteen skies, to find where your eye really stops."
  </p>
}
