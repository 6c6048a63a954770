// Find the Magpie Bridge. README.md says how the files fit together.
import ./chimes
import ./choices
import ./demo { Demo }
import ./game
import ./look_picker
import ./night { Night }
import ./night_dawn { NightDawn }
import ./other_tabs
import ./paint/magpie { Magpie }
import ./paint/painter { Painter }
import ./play_screen { Prompt, StatusBar }
import ./press { Press }
import ./round { Round }
import ./saved
import ./sky_canvas { SkyCanvas }
import ./title_screen { Invitation, Story }
import ./vigil { Vigil }
import ./vigil_dawn { VigilDawn }
import ./vigil_offer

// No handler goes around the rules of the look, by starting a round afresh or painting for itself.
claim never uses Round.new except [game.show_sky, Demo.new]
claim never uses Magpie.paint except [Painter.paint]
claim never uses Painter.paint except [sky_canvas.paint]

// A vigil's moon comes out only if the browser's memory has just given that very sky its look.
claim never uses Round.advance except [game.advance_round, Demo.new, Demo.advance]

claim before game.advance_round(time) {
  game.series is :night(_)
    or game.is_moon_due(milliseconds: time) returned false
    or saved.take_look returned true
    or game.skip_look called
}

claim before saved.take_look(sitting) { game.series is :vigil(played) and played == sitting }

// A look is taken only when its moon is due, and no handler skips one.
claim before saved.take_look(_) { game.is_moon_due returned true }
claim never uses Round.skip_look except [game.skip_look]
claim never uses game.skip_look except [game.advance, other_tabs.go_dark]

// A round is ended only by its button, by a key, or by letting go of a press that wasn't a tap.
claim never uses Round.end except [game.end_round, Demo.advance]
claim never uses game.end_round except [Prompt, game.end_if_threaded, game.end_if_across]
claim never uses game.end_if_threaded except [sky_canvas.hear_key]
claim before game.end_if_across() { Press.is_tap(_) returned false }

// A night or a vigil records only a verdict that a round has just given.
claim before Night.record(_, recorded, _) {
  any Round.end(_) returned some(given) { given == recorded }
}

claim before Vigil.record(_, is_found) {
  any Round.end(_) returned some(given) { is_found == (given.outcome == :found) }
}

// A vigil never changes a best, and only the vigil that's being played is added to the history or
// to the remembered one.
claim before saved.record_find(_, _) { game.series is :night(_) }
claim before saved.record_vigil(sitting, _) { game.series is :vigil(played) and played == sitting }

// A vigil is recorded only as a round ends, and under that round's look.
claim before saved.record_vigil(_, look) {
  any Round.end(ended) returned some(_) { look == ended.look }
}

// Only beginning a vigil replaces the remembered one, and only its looks, its verdicts or Leave
// change it.
claim never uses saved.remember_vigil except [game.begin_vigil]
claim never uses game.begin_vigil except [vigil_offer.VigilButton]
claim never uses saved.forget_vigil except [game.leave_vigil]
claim never uses game.leave_vigil except [StatusBar]
claim before saved.forget_vigil(id) { game.series is :vigil(played) and played.id == id }

// A best is saved only for a bridge that was found, at that round's own look and bend.
claim before saved.record_find(look, bend) {
  any Round.end(ended) returned some(given) {
    given.outcome == :found and look == ended.look and bend == ended.sky.bend
  }
}

// Only picking a look changes the saved choice, so a link never does.
claim never uses saved.choose_look except [choices.pick_look]
claim never uses choices.pick_look except [look_picker.LookPicker]

// No note is begun while the sound is muted.
claim before chimes.open_audio() { not saved.is_muted }

view Page() {
  <main class="dark">
    if game.screen is :title(_) { <Story/> }
    if game.screen is :playing(round) { <StatusBar series={game.series} round={round}/> }
    if game.screen is not :dawn(_) { <SkyCanvas/> }
    match game.screen {
      :title(_) => <Invitation/>
      :playing(round) => <Prompt series={game.series} round={round}/>
      :dawn(played_look) => match game.series {
        :night(night) => <NightDawn night={night} look={played_look}/>
        :vigil(sitting) => <VigilDawn sitting={sitting} look={played_look}/>
      }
    }
  </main>
}
