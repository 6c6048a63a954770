// Keeps this tab's vigil in step with any other tab that has it open, so that each sky has one
// verdict and one look. A reloaded page counts as another tab.
import ./game
import ./saved

// A reload at any moment would find all of the remembered vigil's verdicts, and its look.
tested claim if (game.screen, game.series) is (:playing(round), :vigil(sitting))
    and saved.bookmark is some(kept) {
  kept.id != sitting.id or (kept.vigil.continues(sitting.vigil) and kept.look == round.look)
}

live is_overtaken = game.screen is :playing(_)
  and game.series is :vigil(sitting)
  and saved.bookmark?.overtakes(sitting) == true

// Playing on would give a sky a second verdict, which a reload would lose.
task give_way {
  run while @is_overtaken

  game.show_title()
}

// There are two ways for a sky that's had its look to go to the dark, and neither is enough alone.
//
// The first goes by what's stored at the moment when the moon is due. That's the only way to take
// a look, and it refuses a tab that hasn't yet heard that another has taken it.
pub fn take_look_if_due(milliseconds: u16) {
  if game.is_moon_due(milliseconds) and game.series is :vigil(sitting) {
    if not saved.take_look(sitting) { game.skip_look() }
  }
}

// The second goes by what this tab has heard. It spares the player the wait for a moon that won't
// come. It also still knows that the look was taken once the vigil is finished, left or replaced,
// when what's stored would allow another.
task go_dark {
  run while @is_waiting_in_vain

  game.skip_look()
}

live is_waiting_in_vain = game.screen is :playing(round)
  and round.stage == :waiting
  and game.series is :vigil(sitting)
  and sitting.last_heard?.refuses_look(sitting) == true

task listen {
  restart on saved.bookmark

  if saved.bookmark is some(bookmark) { game.hear_of(bookmark) }
}
