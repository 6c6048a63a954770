// Which screen shows, which night or vigil is being played, and the steps that change them.
import page

import ./chimes
import ./choices
import ./demo { Demo }
import ./geometry { Point }
import ./hand
import ./link
import ./look { Look }
import ./night { Night }
import ./other_tabs
import ./round { Round }
import ./saved
import ./series { Series }
import ./sitting { Bookmark, Sitting }
import ./vigil { Vigil }

pub type Screen = title(Demo) | playing(Round) | dawn(Look)

pub var screen = Screen.title(Demo(0))

// The night or the vigil that's being played, or whose dawn it is. The title doesn't use it.
pub var series = Series.night(Night(0))

pub var is_flock_recalled = false

pub live can_trace = @screen is :playing(round) and round.can_trace()
pub live has_thread = @screen is :playing(round) and not round.thread.is_empty()
pub live is_settling = @screen is :playing(round) and round.is_settling()

pub live can_leave = @screen is :playing(round)
  and round.stage is :ended(_)
  and @series is :vigil(sitting)
  and not sitting.vigil.is_over()

// The sky that's being played is at the series' bend, and its verdict is the series' latest.
tested claim if @screen is :playing(round) {
  match (round.stage, @series) {
    (:ended(verdict), :night(night)) => night.attempts.last()?.verdict == verdict
    (:ended(verdict), :vigil(sitting)) => sitting.vigil.finds.last() == (verdict.outcome == :found)
    else => @series.next_bend() == round.sky.bend
  }
}

pub fn begin_night() {
  @series = :night(Night(choices.night_number(is_from_title: @screen is :title(_))))
  show_sky(choices.look)
}

pub fn begin_vigil() {
  number = choices.vigil_number(is_from_title: @screen is :title(_))
  id = page.uuid()
  @series = :vigil(Sitting { id, vigil: Vigil(number) })
  saved.remember_vigil(id, number, choices.look)
  show_sky(choices.look)
}

pub fn go_on_with_vigil() {
  bookmark = saved.bookmark else return
  @series = :vigil(bookmark.resume())
  show_sky(bookmark.look)
}

pub fn hear_of(bookmark: Bookmark) {
  if edit @series is :vigil(sitting) and sitting.id == bookmark.id { sitting.last_heard = bookmark }
}

// A series keeps the look that it began with, even if another tab changes the setting.
pub fn next_sky() {
  if @screen is :playing(round) { show_sky(round.look) }
}

fn show_sky(look: Look) {
  show(if @series.deal() is some(sky) { :playing(Round(sky, look)) } else { :dawn(look) })
}

pub fn leave_vigil() {
  if @series is :vigil(sitting) { saved.forget_vigil(sitting.id) }
  link.forget()
  show_title()
}

pub fn show_title() { show(:title(Demo(0))) }

fn show(take next: Screen) {
  @screen = next
  @is_flock_recalled = false
  chimes.hush()
  hand.reset()
}

pub fn advance(milliseconds: u16, is_calm: Bool) {
  if edit @screen is :title(demo) {
    if is_calm { demo.hold_still() } else { demo.advance(milliseconds) }
  }

  other_tabs.take_look_if_due(milliseconds)
  advance_round(milliseconds)
}

pub fn is_moon_due(milliseconds: u16) -> Bool {
  @screen is :playing(round) and round.is_moon_due(milliseconds)
}

pub fn skip_look() {
  if edit @screen is :playing(round) { round.skip_look() }
}

fn advance_round(milliseconds: u16) {
  if edit @screen is :playing(round) { round.advance(milliseconds) }
}

pub fn begin_stroke(at: Point) {
  if edit @screen is :playing(round) { round.begin_stroke(at) }
}

pub fn draw_to(to: Point) {
  if edit @screen is :playing(round) { round.draw_to(to) }
}

pub fn clear_thread() {
  if edit @screen is :playing(round) { round.clear_thread() }
}

pub fn toggle_flock() { @is_flock_recalled = not @is_flock_recalled }

// Unlike the button, the key for crossing never gives up.
pub fn end_if_threaded() {
  if @has_thread { end_round() }
}

pub fn end_if_across() {
  if @screen is :playing(round) and round.thread.reaches_across() { end_round() }
}

pub fn end_round() {
  if edit @screen is :playing(round) {
    verdict = round.end() else return
    is_found = verdict.outcome == :found
    @series.record(verdict, round.sky)
    match @series {
      :night(_) => if is_found { saved.record_find(round.look, round.sky.bend) }
      :vigil(sitting) => {
        was_kept = saved.record_vigil(sitting, round.look)
        @series = :vigil(Sitting { ..sitting, was_kept })
      }
    }

    if is_found { chimes.play_find() } else { chimes.play_miss() }
  }
}
