// Paints the whole picture, from the back to the front.
import browser

import ../sky { Sky }
import ./backdrop { Backdrop }
import ./brush { Pen, Surface }
import ./magpie { Magpie, Pose }

pub type Painter { pen: Pen, pub readonly surface: Surface, backdrop: Backdrop, magpie: Magpie }

pub fn Painter.new(pen: Pen, surface: Surface) -> Painter {
  surface.size(pen.canvas)
  Painter { pen, surface, backdrop: Backdrop(surface), magpie: Magpie() }
}

pub fn Painter.paint(self, sky: Sky) {
  @backdrop.paint(@pen, 1.0)
  @surface.use_sky_units(@pen)
  for bird in sky.birds {
    @magpie.paint(@pen, Pose { x: F64(bird.at.x), y: F64(bird.at.y), degrees: F64(bird.heading) })
  }
}
