import random
import test_tabs { css, open_tab }

import ./frame { Box, Frame }
import ./sky

test "every bird is painted where the sky has it" with test_tabs {
  tab = open_tab("/")
  room = tab.bounding_box(css("#stage"))
  frame = Frame.fit(Box { left: room.x, top: room.y, width: room.width, height: room.height })
  var rng = random.new(3)
  for bird in sky.deal(30, edit rng).birds {
    (x, y) = frame.to_window(bird.at)
    expect tab.color_at(css("canvas"), x, y).b < 100
  }
}
