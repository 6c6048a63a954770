// The words and buttons above and below a sky that's being played.
import icons { Icon }

import ./game
import ./night { Night, bend_at, bend_count, lantern_count }
import ./round { Round }
import ./saved
import ./series { Series }
import ./verdict { Verdict }
import ./vigil { Vigil, sky_count }

pub view StatusBar(series: Series, round: Round) {
  <header class="status-bar">
    match series {
      :night(night) => <Bends night={night} round={round}/>
      :vigil(sitting) => <Progress vigil={sitting.vigil} round={round}/>
    }
    <Moon left={round.look_left()}/>
    <div class="corner">
      if series is :night(night) { <Lanterns lit={night.lanterns}/> }
      if game.can_leave {
        <button class="leave" on.click={game.leave_vigil()}>"Leave"</button>
      }
      <SoundButton/>
    </div>
  </header>
}

view Bends(night: Night, round: Round) {
  <ol class="bends" aria-label="Bends">
    for level in 0..bend_count {
      <li
        class.found={level < night.bridges_found}
        aria-current={if bend_at(level) == round.sky.bend { "step" }}
      >
        "{bend_at(level)}°"
      </li>
    }
  </ol>
}

view Progress(vigil: Vigil, round: Round) {
  // A sky keeps its place in the count while its verdict is shown.
  live place = vigil.finds.size + if round.stage is :ended(_) { 0 } else { 1 }

  <p class="progress">
    <b>"{round.sky.bend}°"</b>" "
    <span>
      "{@place} of {sky_count}"
      if saved.is_vigil_unsaved { " " <small role="alert">"not saved"</small> }
    </span>
  </p>
}

view Lanterns(lit: Int) {
  <div class="lanterns" role="img" aria-label="{lit.with_noun("lantern", "lanterns")} left">
    for i in 0..lantern_count { <span class="lantern" class.lit={i < lit}></span> }
  </div>
}

view SoundButton() {
  <button
    class="sound"
    aria-label={if saved.is_muted { "Unmute" } else { "Mute" }}
    on.click={saved.toggle_mute()}
  >
    <Icon name={if saved.is_muted { icons.volume_x } else { icons.volume_2 }}/>
  </button>
}

// The moon wanes as the look runs out.
view Moon(left: F64) {
  // The shadow's edge is half an ellipse, which bulges right at the full moon and left at the new.
  live bulge = 10.0 * (2.0 * left - 1.0)
  live sweep = if @bulge > 0.0 { 0 } else { 1 }

  <svg class="moon" viewBox="-12 -12 24 24" aria-hidden="true">
    <circle r="10"/>
    <path d="M0 -10A10 10 0 0 0 0 10A{@bulge.abs()} 10 0 0 {@sweep} 0 -10"/>
  </svg>
}

pub view Prompt(series: Series, round: Round) {
  live words = words_for(series, round)

  <footer class="prompt">
    <p role="status"><strong>{@words.0}</strong>" "<span>{@words.1}</span></p>
    <div class="buttons">
      if round.can_trace() and not round.is_settling() {
        <TracingButtons has_thread={not round.thread.is_empty()}/>
      } else if round.stage is :ended(_) and not round.is_settling() {
        <OnwardButtons bend={round.sky.bend} next_bend={series.next_bend()}/>
      }
    </div>
  </footer>
}

// Both buttons keep their places, so a second tap on "Start over" can't land on giving up.
view TracingButtons(has_thread: Bool) {
  fn start_over() {
    game.clear_thread()
    Window.focus("sky")
  }

  <button disabled={not has_thread} on.click={start_over()}>"Start over"</button>
  <button class="finish" class.primary={has_thread} on.click={game.end_round()}>
    if has_thread { "Cross here" } else { "I can’t find it" }
  </button>
}

view OnwardButtons(bend: Int, next_bend: Int?) {
  <button on.click={game.toggle_flock()}>
    if game.is_flock_recalled { "Hide the flock" } else { "Show the flock" }
  </button>
  <button class="primary" autofocus on.click={game.next_sky()}>
    match next_bend {
      none => "See the dawn"
      some(next) if next == bend => "Try another at {bend}°"
      some(next) => "On to {next}°"
    }
  </button>
}

// A headline, and a line to go under it.
fn words_for(series: Series, round: Round) -> (Text, Text) {
  match round.stage {
    :waiting =>
      ("The magpies are gathering…", "This bridge bends about {round.sky.bend}° at every bird.")
    :moonlit | :dark if round.thread.reaches_across() =>
      ("Your thread reaches both banks.", "Press Cross here, carry on, or start over.")
    :moonlit => ("Trace the bridge from bank to bank.", "Its birds line up head to tail.")
    :dark if round.was_look_skipped => ("The moon has gone.", "You’ve had your look at this sky.")
    :dark => ("The moon has gone.", "Finish from memory. There’s no hurry now.")
    :ended(verdict) => words_for_verdict(series, verdict, round.thread.is_empty())
  }
}

fn words_for_verdict(series: Series, verdict: Verdict, gave_up: Bool) -> (Text, Text) {
  followed = "You followed {verdict.touched} of its {verdict.span} birds"
  match verdict.outcome {
    :found => ("The bridge holds, and the stars meet.", "{followed}.")
    :too_few_birds if gave_up => match series {
      :night(_) => ("Here it was.", "A lantern goes out.")
      :vigil(_) => ("Here it was.", "That counts as a miss.")
    }
    :too_few_birds => ("The bridge was here.", "{followed}, which is too few.")
    :wandered => ("The bridge was here.", "{followed}, but strayed too far.")
  }
}
