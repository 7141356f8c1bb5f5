const around = Surroundings {
  screen: Box { right: 800, bottom: 400 },
  narration: Box { right: 500, bottom: 150 },
  sights: [Box { left: 200, top: 340, right: 600, bottom: 400 }],
}

// A bubble of 200 by 60, for a window that's 20 wide and has its middle here.
fn bubble_at(x: Int, y: Int) -> Bubble {
  window = Box { left: x - 10, top: y - 10, right: x + 10, bottom: y + 10 }
  Bubble { extent: Extent { width: 200, height: 60 }, window }
}

test "a bubble goes above its window, and otherwise as near as it can" {
  ((x, y), (left, top)) = each(
    ((650, 200), (550, 124)),  // Nothing is in the way.
    ((790, 200), (600, 124)),  // It slides along to stay on the screen.
    ((300, 180), (200, 196)),  // The narration is above.
    ((300, 60), (200, 156)),   // The window is under the narration.
    ((300, 390), (200, 274)),  // The window is under the controls.
  )
  expect place_reading(bubble_at(x, y), around) == bubble_at(x, y).extent.at(left, top)
}

test "a quote goes below a window whose reading is above it" {
  bubble = bubble_at(650, 200)
  expect place_quote(bubble, around, place_reading(bubble, around), false)
    == bubble.extent.at(550, 216)
}

test "a quote doesn't reach across the reading to its window" {
  bubble = bubble_at(700, 390)
  open_screen = Surroundings { ..around, sights: [] }
  reading = place_reading(bubble, open_screen)
  expect place_quote(bubble, open_screen, reading, false) is some(quote) and quote.right < 690
}

test "with no room, a passing quote is left out, and the climax gives way only to a reading" {
  (tiny, bubble) =
    (Surroundings { ..around, screen: Box { right: 500, bottom: 200 } }, bubble_at(250, 100))
  expect place_reading(bubble, tiny) == bubble.extent.at(150, 24)
  expect place_quote(bubble, tiny, none, false) is none
  expect place_quote(bubble, tiny, none, true) == bubble.extent.at(150, 24)
  expect place_quote(bubble, tiny, place_reading(bubble, tiny), true) is none
}

test "a window moves no further than it must to be clear of the words" {
  ((x, y), (to_x, to_y)) = each(
    ((650, 200), (650, 200)),  // Nothing is in the way.
    ((300, 100), (300, 166)),  // It comes out below the narration.
    ((480, 40), (516, 40)),    // The narration's side is nearer.
    ((300, 350), (300, 324)),  // It's under the controls.
    ((795, 200), (790, 200)),  // It's partly off the screen.
  )
  expect place_window(bubble_at(x, y).window, around) == bubble_at(to_x, to_y).window
}
