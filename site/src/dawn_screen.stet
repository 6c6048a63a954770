// The dawn, which shows where the player's eye stopped joining the birds. A vigil's has the same
// frame as a night's, around what vigil_dawn.stet draws.
import widgets/toasts

import ./game
import ./link
import ./night { Attempt, Night, bend_count }
import ./round { Pace }
import ./saved
import ./series { Series }
import ./title_screen { PacePicker, VigilButton, VigilNote }

pub view Dawn(series: Series, pace: Pace, title: Str, summary: Str, children: view()) {
  live is_vigil = series is :vigil(_)
  var is_link_shown = false

  fn share() {
    kind = if @is_vigil { "vigil" } else { "night" }
    is_copied = await Clipboard.write(link.to(series, pace))
    if is_copied {
      toasts.show("Link copied. It begins the same {kind} for a friend.", kind: :success)
    }

    @is_link_shown = not is_copied
  }

  // A plain toast would outlast this dawn. One with a button goes when its task is stopped.
  task show_link {
    run while @is_link_shown

    words = "This browser wouldn’t copy the link, so here it is: {link.to(series, pace)}"
    _ = await toasts.show_with_button(words, "Done", duration: 0s)
    @is_link_shown = false
  }

  <section class="dawn">
    <hgroup>
      <p class="eyebrow">"Dawn"</p>
      <h1 tabindex="-1" autofocus>{title}</h1>
      <p id="summary">{summary}</p>
    </hgroup>
    children()
    <div class="again">
      <PacePicker/>
      <div class="buttons">
        <button on.click={await share()}>"Share these skies"</button>
        <button class.primary={not @is_vigil} on.click={game.begin_night()}>"Another night"</button>
        <VigilButton class.primary={@is_vigil}/>
      </div>
      <VigilNote/>
    </div>
    <p class="aside">
      "Your brain links small edges that line up, before you know that you’re looking. In 1993, "
      "Field, Hayes and Hess hid paths much like these, and people could still pick out some that "
      "bent by 60° at every step."
    </p>
    <toasts.ToastList/>
  </section>
}

pub view NightDawn(night: Night, pace: Pace) {
  <Dawn series={:night(night)} pace={pace} title={headline(night)} summary={summary(night, pace)}>
    <ol aria-label="Tonight’s bridges">
      for i, attempt in night.attempts key i { <Keepsake attempt={attempt}/> }
    </ol>
    if saved.best_at(pace) is some(best) {
      <p id="best">"Your best with a {pace.seconds}-second look is {best}°."</p>
    }
  </Dawn>
}

fn headline(night: Night) -> Text {
  match night.sharpest_found() {
    none => "The stars didn’t meet tonight"
    some(_) if night.bridges_found == bend_count => "Your eye joined every bend"
    some(bend) => "Your eye joined bends up to {bend}°"
  }
}

fn summary(night: Night, pace: Pace) -> Text {
  last = night.attempts.last() else return ""
  if night.bridges_found == 0 {
    hint = "Find three or four birds in a row near a bank, and follow where they point."
    return if pace == :gaze { hint } else { "{hint} A longer look helps too." }
  }

  tally = "You found {night.bridges_found} of {night.attempts.size} bridges"
  if last.is_found() {
    "{tally}, right up to {last.bend}°."
  } else {
    "{tally}, and lost the thread at {last.bend}°."
  }
}

// A small drawing of one of the night's bridges.
view Keepsake(attempt: Attempt) {
  <li class.found={attempt.is_found()}>
    <svg viewBox="-80 -30 1560 900" aria-hidden="true">
      <polyline points={attempt.path.map(at => "{at.x},{at.y}").join(" ")}/>
      for i, at in attempt.path key i { <circle cx={at.x} cy={at.y} r="21"/> }
    </svg>
    <p>
      <b>"{attempt.bend}°"</b> if attempt.is_found() { " found" } else { " missed" }
    </p>
  </li>
}
