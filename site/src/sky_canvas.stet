// The canvas behind the whole page, with its frame loop, its pointer and its keys.
import browser

import ./frame { Box, Frame }
import ./game
import ./geometry { Point }
import ./hand
import ./paint/brush { Surface }
import ./paint/painter { Painter }
import ./scene

// A hidden tab gets no frames. A long gap counts as this much, so the look waits for the player.
const longest_frame = 250

// A context menu would swallow the end of a stroke, so there's none while the player is tracing.
pub view SkyCanvas() {
  <canvas
    id="sky"
    role="application"
    aria-label="A flock of magpies. The arrow keys move a needle, Space ties the thread to it, and Enter crosses."
    tabindex={if game.can_trace { 0 } else { -1 }}
    autofocus={game.can_trace}
    on.keydown={hear_key(event)}
    on.mount={await animate(element)}
    on.pointerdown={if event.button == 0 { hand.press(event.id, place_of(event)) }}
    on.pointermove={hand.drag(event.id, place_of(event))}
    on.pointerup={hand.release(event.id)}
    on.pointercancel={hand.interrupt(event.id)}
    on.lostpointercapture={hand.interrupt(event.id)}
    on.contextmenu={if game.can_trace { event.prevent_default() }}
  ></canvas>
  <div id="stage"></div>
}

fn hear_key(event: KeyEvent) {
  if not game.can_trace or event.alt or event.ctrl or event.meta { return }
  is_upright = current_frame().is_upright
  match event.key {
    "ArrowLeft" => hand.move_needle(-1, 0, is_upright)
    "ArrowRight" => hand.move_needle(1, 0, is_upright)
    "ArrowUp" => hand.move_needle(0, -1, is_upright)
    "ArrowDown" => hand.move_needle(0, 1, is_upright)
    " " => hand.tie_at_needle()
    "Enter" => game.end_if_threaded()
    else => return
  }

  event.prevent_default()
}

fn place_of(event: PointerEvent) -> Point { current_frame().to_sky(event.x, event.y) }

// The page's layout leaves an empty stage between its words, and the sky is fitted into that.
fn current_frame() -> Frame { Frame.fit(current_stage()) }

fn current_stage() -> Box {
  room = document.element("div#stage").get_bounding_client_rect()
  Box { left: room.left, top: room.top, width: room.width, height: room.height }
}

fn measure(canvas: HTMLCanvasElement) -> Surface {
  Surface {
    width: F64(canvas.client_width),
    height: F64(canvas.client_height),
    density: min(window.device_pixel_ratio, 2.0),
    stage: current_stage(),
  }
}

fn animate(canvas: HTMLCanvasElement) {
  pen = canvas.get_context("2d") else return
  var painter = Painter(pen, measure(canvas))
  var last_frame = (await Window.next_frame()).floor()
  loop {
    now = (await Window.next_frame()).floor()
    is_calm = Window.matches_media("(prefers-reduced-motion: reduce)")
    game.advance(u16((now - last_frame).to_int_clamped(0, longest_frame)), is_calm)
    last_frame = now
    surface = measure(canvas)
    if not painter.is_ready_for(surface) { painter = Painter(pen, surface) }
    paint(painter, if is_calm { none } else { now / 1000.0 })
  }
}

fn paint(painter: Painter, clock: F64?) {
  // The painter is given a round's own sky and scene, so the scene's claims hold on the canvas.
  claim before Painter.paint(_, sky, _, shown, _) {
    any scene.of_round(round, _) returned made { sky == round.sky and identical(shown, made) }
  }

  round = match game.screen {
    :title(demo) => demo.round
    :playing(played) => played
    :dawn(_) => return
  }

  shown = scene.of_round(round, game.is_flock_recalled)
  painter.paint(round.sky, round.thread.stitches, shown, clock)
  if game.can_trace and hand.needle is some(needle) { painter.paint_needle(needle) }
}
