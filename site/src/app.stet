import browser
import random

import ./frame { Box, Frame }
import ./paint/brush { Surface }
import ./paint/painter { Painter }
import ./sky

fn measure(canvas: HTMLCanvasElement) -> Surface {
  room = document.element("div#stage").get_bounding_client_rect()
  Surface {
    width: F64(canvas.client_width),
    height: F64(canvas.client_height),
    density: min(window.device_pixel_ratio, 2.0),
    frame: Frame.fit(Box {
      left: room.left,
      top: room.top,
      width: room.width,
      height: room.height,
    }),
  }
}

fn paint_sample(canvas: HTMLCanvasElement) {
  pen = canvas.get_context("2d") else return
  var rng = random.new(3)
  Painter(pen, measure(canvas)).paint(sky.deal(30, edit rng))
}

view Page() {
  <main class="dark">
    <canvas role="img" aria-label="A flock of magpies" on.mount={paint_sample(element)}></canvas>
    <header><h1>"Find the Magpie Bridge"</h1></header>
    <div id="stage"></div>
    <footer></footer>
  </main>
}
