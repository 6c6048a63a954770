// What a night's dawn and a vigil's have in common: the heading above, and the ways on below.
import widgets/toasts

import ./game
import ./link
import ./look { Look }
import ./look_picker { LookPicker }
import ./series { Series }
import ./vigil_offer { VigilButton, VigilNote }

pub view Dawn(series: Series, look: Look, title: Str, summary: Str, children: view()) {
  live is_vigil = series is :vigil(_)
  var is_link_shown = false

  fn share() {
    kind = if @is_vigil { "vigil" } else { "night" }
    is_copied = await Clipboard.write(link.to(series, look))
    if is_copied {
      toasts.show("Link copied. It begins the same {kind} for a friend.", kind: :success)
    }

    @is_link_shown = not is_copied
  }

  // A plain toast would outlast this dawn. One with a button goes when its task is stopped.
  task show_link {
    run while @is_link_shown

    words = "This browser wouldn’t copy the link, so here it is: {link.to(series, look)}"
    _ = await toasts.show_with_button(words, "Done", duration: 0s)
    @is_link_shown = false
  }

  <section class="dawn">
    <hgroup>
      <p class="eyebrow">"Dawn"</p>
      <h1 tabindex="-1" autofocus>{title}</h1>
      <p id="summary">{summary}</p>
    </hgroup>
    children()
    <div class="again">
      <LookPicker/>
      <div class="buttons">
        <button on.click={await share()}>"Share these skies"</button>
        <button class.primary={not @is_vigil} on.click={game.begin_night()}>"Another night"</button>
        <VigilButton class.primary={@is_vigil}/>
      </div>
      <VigilNote/>
    </div>
    <p class="aside">
      "Your brain links small edges that line up, before you know that you’re looking. In 1993, "
      "Field, Hayes and Hess hid paths much like these, and people could still pick out some that "
      "bent by 60° at every step."
    </p>
    <toasts.ToastList/>
  </section>
}
