// The end of a vigil, with its reading, a chart of how it got there, and the readings before it.
import locale

import ./dawn { Dawn }
import ./look { Look }
import ./saved
import ./sitting { Sitting }
import ./vigil { Reading, Vigil, sky_count }

pub view VigilDawn(sitting: Sitting, look: Look) {
  vigil = sitting.vigil
  reading = vigil.reading() else panic("the dawn comes after the last verdict")
  found = vigil.finds.count(is_found => is_found)

  <Dawn
    series={:vigil(sitting)}
    look={look}
    title={headline(reading)}
    summary="You found {found} of {sky_count} bridges, with a {look.seconds}-second look."
  >
    <Chart vigil={vigil} reading={reading}/>
    <Readings sitting={sitting} look={look}/>
  </Dawn>
}

fn headline(reading: Reading) -> Text { "Your eye stops at {reading.words()}" }

// The drawing is laid out in percentages, so that its marks and words keep their size on a phone.
// A screen reader gets the list and the caption in its place.
view Chart(vigil: Vigil, reading: Reading) {
  live bends = vigil.bends()

  <figure class="dawn-card">
    <svg class="chart" aria-hidden="true">
      for bend in 20..=80 by 10 {
        <line class="rule" x2="100%" y1={level(bend)} y2={level(bend)}/>
        <text class="degrees" x="-6" y={level(bend)}>"{bend}°"</text>
      }
      <line class="reading" x2="100%" y1={level(reading.degrees)} y2={level(reading.degrees)}/>
      for i in 1..sky_count {
        <line
          class="step"
          x1={column(i - 1)}
          y1={level(@bends[i - 1])}
          x2={column(i)}
          y2={level(@bends[i])}
        />
      }
      for i, is_found in vigil.finds key i {
        <svg x={column(i)} y={level(@bends[i])}><Mark is_found={is_found}/></svg>
        <text class="place" x={column(i)} y="100%" dy="26">"{i + 1}"</text>
      }
    </svg>
    <ol class="sr-only" aria-label="The sixteen skies">
      for i, is_found in vigil.finds key i {
        <li>"{@bends[i]}° {if is_found { "found" } else { "missed" }}"</li>
      }
    </ol>
    <figcaption>
      <span aria-hidden="true">
        <svg viewBox="-10 -10 20 20"><Mark is_found={true}/></svg>"found"
      </span>
      <span aria-hidden="true">
        <svg viewBox="-10 -10 20 20"><Mark is_found={false}/></svg>"missed"
      </span>
      <span id="reading">
        <svg viewBox="-10 -10 20 20" aria-hidden="true"><line class="reading" x1="-9" x2="9"/></svg>
        "reading, {reading.words()}"
      </span>
    </figcaption>
  </figure>
}

// A find is a star, and a miss is an empty ring.
view Mark(is_found: Bool) {
  if is_found {
    <path class="star" d="M0-10Q1.8-1.8 10 0Q1.8 1.8 0 10Q-1.8 1.8-10 0Q-1.8-1.8 0-10Z"/>
  } else {
    <circle class="ring" r="4.5"/>
  }
}

view Readings(sitting: Sitting, look: Look) {
  live entries = saved.history_at(look)

  <div class="history">
    if not sitting.was_kept {
      <p id="not-kept">"You’ve seen these skies before, so this reading isn’t kept."</p>
    }
    <h2 id="history">"Your vigils with a {look.seconds}-second look"</h2>
    if @entries.is_empty() {
      <p>"None has been kept yet."</p>
    } else {
      <ol aria-labelledby="history">
        for entry in @entries key entry.number {
          <li
            class="dawn-card"
            aria-current={sitting.was_kept and entry.number == sitting.vigil.number}
          >
            <b>{entry.reading.words()}</b>" "
            <time datetime="{entry.date}">{locale.date(entry.date)}</time>
          </li>
        }
      </ol>
    }
  </div>
}

fn column(index: Int) -> Text { "{100.0 * (F64(index) + 0.5) / F64(sky_count)}%" }

fn level(bend: Int) -> Text { "{(100.0 * F64(80 - bend) / 60.0).to_fixed(2)}%" }
