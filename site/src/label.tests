import ./route

type Pixels = Int where 200 <= it <= 3000
type NameWidth = Int where 40 <= it <= 100

// The page's stage is as wide as the window, and has at least 40 pixels of words above and below.
fn stage_of(width: Int, tall: Int) -> Box {
  Box { left: 0.0, top: 40.0, width: F64(width), height: F64(tall) }
}

test "in any window, a name is near its star, off the lit river and in view" (
  width: Pixels,
  tall: Pixels,
  name_width: NameWidth,
) {
  name_height = each(14.0, 12.0, 24.0)
  stage = stage_of(width, tall)
  frame = Frame.fit(stage)
  for star in [route.weaver_home, route.cowherd_home] {
    name = place(stage, star, F64(name_width), name_height) else continue
    (right, bottom) = (name.left + F64(name_width), name.top + name_height)
    expect 0.0 <= name.left
      and right <= F64(width)
      and 30.0 <= name.top
      and bottom <= F64(tall + 50)

    corners = [frame.to_sky(name.left, name.top), frame.to_sky(right, bottom)]
    expect corners.all(corner => corner.x <= -124) or corners.all(corner => corner.x >= 1524)

    (x, y) = frame.to_window(star)
    distance = (x - x.clamp(name.left, right)).hypot(y - y.clamp(name.top, bottom))
    expect 30.0 * frame.scale < distance < 12.0 + 40.0 * frame.scale
  }
}

fn banks_with_room(stage: Box, width: F64, height: F64) -> Int {
  [route.weaver_home, route.cowherd_home].count(
    star => place(stage, star, width, height) is not none
  )
}

// These are the title on a laptop, a phone and a small phone.
expect banks_with_room(stage_of(1280, 530), 75.0, 14.0) == 2
expect banks_with_room(stage_of(390, 545), 75.0, 14.0) == 2
expect banks_with_room(stage_of(320, 314), 40.0, 12.0) == 0

// In play, a laptop's banks have room only for a name that's on two lines.
expect banks_with_room(stage_of(1280, 652), 75.0, 14.0) == 0
expect banks_with_room(stage_of(1280, 652), 50.0, 24.0) == 2
