// Finds a place for each of the reveal's numbered pins, in whole pixels of the page.
import ./geometry { Box, Point, are_apart, is_inside }

pub const pin_size = 20

// The ways in which a pin may move aside: nearest first, and upward if there's a choice.
const steps: List<Point> = List
  .filled_by(41 * 41, k => Point { x: (k % 41 - 20) * 8, y: (k / 41 - 20) * 8 })
  .sorted_by(step => (step.x * step.x + step.y * step.y, step.y))

spec fn is_readable(pin: Box, screen: Box, others: [Box]) -> Bool {
  pin.right - pin.left == pin_size
    and pin.bottom - pin.top == pin_size
    and is_inside(pin, screen)
    and every other in others { are_apart(pin, other) }
}

// Says that each pin that has a place is on the screen, off the words and off every other.
spec fn are_readable(places: [Box?], screen: Box, words: [Box]) -> Bool {
  every k in 0..places.size {
    if places[k] is some(pin) {
      is_readable(pin, screen, words) and every earlier in 0..k {
        if places[earlier] is some(other) { are_apart(pin, other) }
      }
    }
  }
}

// A pin has no place of its own if its window is off the screen, or there's no room nearby.
pub fn place(windows: [Point], screen: Box, words: [Box]) -> List<Box?> {
  claim result.size == windows.size and are_readable(result, screen, words)

  dots = windows.map(window => window.grown(0))
  var places = List<Box?>(), taken: List<Box> = words
  for window in windows {
    invariant every earlier in places {
      if earlier is some(pin) { taken.has(pin) }
    }

    found = place_near(window, screen, taken, dots)
    places.push(found)
    if found is some(pin) { taken.push(pin) }
  }

  places
}

// A pin sits on its own window if it can, but never hides another of the `dots`.
fn place_near(window: Point, screen: Box, taken: [Box], dots: [Box]) -> Box? {
  claim if result is some(pin) { is_readable(pin, screen, taken) }

  if not window.grown(0).fits(screen, []) { return none }

  usual = window.grown(pin_size / 2)
  if usual.fits(screen, taken) and dots.count(dot => not usual.is_clear_of(dot)) == 1 {
    return usual
  }

  for step in steps {
    pin = Point { x: window.x + step.x, y: window.y + step.y }.grown(pin_size / 2)
    if pin.fits(screen, taken) and pin.fits(screen, dots) { return pin }
  }

  none
}
