// The end of a night, with a drawing of each of its bridges.
import ./dawn { Dawn }
import ./look { Look }
import ./night { Attempt, Night, bend_count }
import ./saved

pub view NightDawn(night: Night, look: Look) {
  <Dawn series={:night(night)} look={look} title={headline(night)} summary={summary(night, look)}>
    <ol aria-label="Tonight’s bridges">
      for i, attempt in night.attempts key i { <Keepsake attempt={attempt}/> }
    </ol>
    if saved.best_at(look) is some(best) {
      <p id="best">"Your best with a {look.seconds}-second look is {best}°."</p>
    }
  </Dawn>
}

fn headline(night: Night) -> Text {
  match night.sharpest_found() {
    none => "The stars didn’t meet tonight"
    some(_) if night.bridges_found == bend_count => "Your eye joined every bend"
    some(bend) => "Your eye joined bends up to {bend}°"
  }
}

fn summary(night: Night, look: Look) -> Text {
  last = night.attempts.last() else return ""
  if night.bridges_found == 0 {
    hint = "Find three or four birds in a row near a bank, and follow where they point."
    return if look == :gaze { hint } else { "{hint} A longer look helps too." }
  }

  tally = "You found {night.bridges_found} of {night.attempts.size} bridges"
  if last.is_found() {
    "{tally}, right up to {last.bend}°."
  } else {
    "{tally}, and lost the thread at {last.bend}°."
  }
}

// A small drawing of one of the night's bridges.
view Keepsake(attempt: Attempt) {
  <li class="dawn-card" class.found={attempt.is_found()}>
    <svg viewBox="-80 -30 1560 900" aria-hidden="true">
      <polyline points={attempt.path.map(at => "{at.x},{at.y}").join(" ")}/>
      for i, at in attempt.path key i { <circle cx={at.x} cy={at.y} r="21"/> }
    </svg>
    <p>
      <b>"{attempt.bend}°"</b> if attempt.is_found() { " found" } else { " missed" }
    </p>
  </li>
}
