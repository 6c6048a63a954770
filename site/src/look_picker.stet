// The choice of look, which the title and both dawns offer.
import icons { Icon }

import ./choices
import ./look { Look }

pub view LookPicker() {
  <div class="looks" role="group" aria-label="How long the moon stays out">
    <Icon name={icons.moon}/>
    for look in Look.all {
      <button aria-pressed={look == choices.look} on.click={choices.pick_look(look)}>
        "{look.label} " <small>"{look.seconds} s"</small>
      </button>
    }
  </div>
}
