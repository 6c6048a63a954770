// The chart at a vigil's dawn.
import test_tabs { BoundingBox, css }

import ../helpers/player { move_on, open_phone, play_vigil }
import ../helpers/runs { finds_in }
import ../helpers/screen { shows_whole }

with test_tabs

fn middle(box: BoundingBox) -> (F64, F64) { (box.x + box.width / 2.0, box.y + box.height / 2.0) }

test "the dawn charts each bend and the reading, on a small phone and for a screen reader" {
  set_time_limit(10m)
  verdicts = "FFFMMFMFFMMFMFMF"
  bends = [30, 40, 50, 60, 55, 50, 55, 50, 55, 60, 55, 50, 55, 50, 55, 50]
  tab = open_phone(link: "/?vigil=7")
  expect play_vigil(tab, verdicts) == List.filled_by(16, i => "{bends[i]}° {i + 1} of 16")
  move_on(tab)
  expect tab.texts(css("h1")) == ["Your eye stops at about 54°"]
  expect tab.texts(css("#summary")) == ["You found 9 of 16 bridges, with a 6-second look."]
  expect tab.texts(css("#reading")) == ["reading, about 54°"]
  expect tab.texts(css("figure li")) == List.filled_by(
    16,
    i => "{bends[i]}° {if finds_in(verdicts)[i] { "found" } else { "missed" }}",
  )

  // Each mark and the line are read off against the numbers up the side.
  expect tab.texts(css(".degrees")) == ["20°", "30°", "40°", "50°", "60°", "70°", "80°"]
  scale = tab.bounding_boxes(css(".degrees")).map(box => middle(box).1)
  marks = tab.bounding_boxes(css(".chart :is(.star, .ring)"))
  places = tab.bounding_boxes(css(".place"))
  expect marks.size == 16 and scale[6] < scale[0]
  for i, mark in marks {
    expect degrees_at(middle(mark).1, scale).is_near(F64(bends[i]), 0.5)
    expect middle(mark).0.is_near(middle(places[i]).0, 1.0)
    expect i == 0 or places[i - 1].x + places[i - 1].width < places[i].x
  }

  line = tab.bounding_box(css(".chart .reading"))
  expect degrees_at(middle(line).1, scale).is_near(54.0, 0.5)
  expect tab.bounding_boxes(css(".chart path")) == [0, 1, 2, 5, 7, 8, 11, 13, 15].map(i => marks[i])
  expect tab.count(css(".chart circle")) == 7

  expect not tab.overflows_horizontally(css(".dawn"))
  expect shows_whole(tab, "button, figure", 320, none)
}

fn degrees_at(y: F64, scale: [F64]) -> F64 { 20.0 + 60.0 * (y - scale[0]) / (scale[6] - scale[0]) }
