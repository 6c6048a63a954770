// Paints the whole picture, from the back to the front.
import browser
import math { tau }

import ../flock { Bird }
import ../geometry { Point }
import ../scene { Scene, ramp }
import ../sky { Sky }
import ./backdrop { Backdrop }
import ./brush { Pen, Surface, red }
import ./lovers
import ./magpie { Magpie, Pose }
import ./revealed { paint_bridge_light, paint_revealed_birds }

pub type Painter { pen: Pen, surface: Surface, backdrop: Backdrop, magpie: Magpie }

pub fn Painter.new(pen: Pen, surface: Surface) -> Painter {
  surface.size(pen.canvas)
  Painter { pen, surface, backdrop: Backdrop(surface), magpie: Magpie() }
}

// Whether this painter will do for the next frame, or a new one is needed.
pub fn Painter.is_ready_for(self, surface: Surface) -> Bool {
  @surface == surface and not @backdrop.is_lost()
}

// `clock` counts seconds, to move wings and make stars twinkle. It's none for someone who has asked
// for less motion.
pub fn Painter.paint(self, sky: Sky, stitches: [Point], scene: Scene, clock: F64?) {
  // Until the verdict nothing lights the bridge, and a bird is only ever painted in its place, at
  // the one size. Either the whole flock is painted, or none of it.
  claim before paint_bridge_light(_, _, _) { scene.reveal is not none }
  claim before Magpie.paint(_, _, pose) {
    scene.reveal is not none or any bird in sky.birds { is_plain_pose_of(bird, pose) }
  }

  claim if scene.reveal is none {
    Magpie.paint.calls.size == if scene.flock_opacity <= 0.0 { 0 } else { sky.birds.size }
  }

  @backdrop.paint(@pen, scene.moonlight)
  @surface.use_sky_units(@pen)
  if scene.reveal is some(ending) {
    @pen.global_alpha = scene.flock_opacity
    paint_bridge_light(@pen, sky.path(), ending.lit)
    paint_revealed_birds(@pen, @magpie, sky, ending, clock)
    @pen.global_alpha = 1.0 - ramp(ending.crossed, 0.0, 0.3)
  } else {
    @paint_flock(sky.birds, scene.flock_opacity)
  }

  paint_thread(@pen, stitches)
  @pen.global_alpha = 1
  lovers.paint(@pen, @surface, sky.path(), scene.reveal, clock else 0.0)
}

spec fn is_plain_pose_of(bird: Bird, pose: Pose) -> Bool {
  (x, y, degrees) = (F64(bird.at.x), F64(bird.at.y), F64(bird.heading))
  identical(pose, Pose { x, y, degrees, size: 1.0, wingspan: 1.0 })
}

pub fn Painter.paint_needle(self, at: Point) {
  @surface.use_sky_units(@pen)
  @pen.begin_path()
  @pen.arc(at.x, at.y, 22, 0, tau)
  brush.stroke(@pen, 9.0, "white")
  brush.stroke(@pen, 5.0, red.css(1.0))
}

// The bridge's birds come first, so nothing here may depend on a bird's place in the list.
fn Painter.paint_flock(self, birds: [Bird], opacity: F64) {
  if opacity <= 0.0 { return }
  @pen.global_alpha = opacity
  for bird in birds { @magpie.paint(@pen, magpie.gliding(bird)) }
  @pen.global_alpha = 1
}

// It's the red thread that, in another old story, ties together two people who are meant to meet.
fn paint_thread(pen: Pen, stitches: [Point]) {
  last = stitches.last() else return
  brush.polyline(pen, stitches)
  brush.stroke(pen, 13.0, red.css(0.2))
  brush.stroke(pen, 5.0, red.css(1.0))
  pen.fill_style = red.css(1.0)
  for end in [stitches[0], last] { brush.dot(pen, F64(end.x), F64(end.y), 7.0) }
}
