import shading { Vec2, vec2 }
import ./camera { Camera }
import ./geometry { whole }
import ./samples { supported_screens }
import ./sharing { Shares }

const open_screen = Box { right: 800, bottom: 400 }

test "a pin sits on its window, unless another's window is too near" {
  windows = [Point { x: 100, y: 100 }, Point { x: 300, y: 100 }, Point { x: 300, y: 104 }]
  expect place(windows, open_screen, []) == [
    some(windows[0].grown(10)),
    some(Point { x: 300, y: 84 }.grown(10)),
    some(Point { x: 300, y: 120 }.grown(10)),
  ]
}

test "a pin comes out from under words, but isn't pulled in from off the screen" {
  windows = [Point { x: 195, y: 100 }, Point { x: -3, y: 300 }]
  expect place(windows, open_screen, [Box { right: 200, bottom: 200 }])
    == [some(Point { x: 219, y: 100 }.grown(10)), none]
}

// Places twenty pins for windows that are this many columns and rows in from a corner of a city,
// with a list that's as long as it can be.
fn expect_room(offsets: [(Int, Int)], corner: u8, size: Vec2, is_on_right: Bool) {
  (width, height) = (whole(size.x), whole(size.y))
  Shares { panel, clearing } = Shares(width, height, is_on_right)
  camera = Camera.whole_city(190, clearing.frame()).shifted_to(clearing.middle(), size)
  windows = offsets.map(((across, up)) => {
    column = if corner % 2 == 0 { across } else { 400 - across }
    row = if corner / 2 % 2 == 0 { up } else { 190 - up }
    Point.nearest(camera.to_screen(vec2(F32(column), -F32(row)), size))
  })

  // This is more than the controls and the zoom buttons take.
  controls = Box { top: clearing.bottom - 55, right: width, bottom: height }
  screen = Box { left: 5, top: 5, right: width - 5, bottom: height - 5 }
  expect place(windows, screen, [panel, controls]).all(pin => pin is not none)
}

test "twenty pins find room, even if they share one window in a corner of the city" {
  expect_room(List.filled(20, (0, 0)), u8(each(0..4)), each(supported_screens), each(false, true))
}

test "twenty pins find room, however they're scattered" (
  scatter: [(u8, u8); 20],
  spread: u8,
  corner: u8,
  is_on_right: Bool,
) {
  reach = Int(spread) % 190 + 1
  for size in supported_screens {
    expect_room(
      scatter.map(((x, y)) => (Int(x) % reach, Int(y) % reach)),
      corner,
      size,
      is_on_right,
    )
  }
}
