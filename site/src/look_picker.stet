// The choice of look, which the title and both dawns offer.
import icons { Icon }

import ./choices
import ./round { Pace }

pub view PacePicker() {
  <div class="paces" role="group" aria-label="How long the moon stays out">
    <Icon name={icons.moon}/>
    for pace in Pace.all {
      <button aria-pressed={pace == choices.pace} on.click={choices.pick_pace(pace)}>
        "{pace.label} " <small>"{pace.seconds} s"</small>
      </button>
    }
  </div>
}
