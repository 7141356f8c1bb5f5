// Finds room on the screen for the bubbles, and for the subject's window. Everything here is in
// whole pixels of the page.
import ./geometry { Box, Extent, are_apart, gap, is_inside }

// A bubble that's yet to be placed, and the window that it points to.
pub data Bubble { extent: Extent, window: Box }

// Everything has to keep off the narration. Pins and the subject's window have to keep off the
// other `sights` too, such as the controls. A bubble only does so if that doesn't take it far.
pub data Surroundings { screen: Box, narration: Box, sights: List<Box> }

spec fn has_room(extent: Extent, screen: Box, words: [Box]) -> Bool {
  any left: Int {
    any top: Int { has_room_at(left, top, extent, screen, words) }
  }
}

spec fn has_room_at(left: Int, top: Int, extent: Extent, screen: Box, words: [Box]) -> Bool {
  screen.left <= left <= screen.right - extent.width
    and screen.top <= top <= screen.bottom - extent.height
    and every other in words {
      left + extent.width + gap <= other.left
        or other.right + gap <= left
        or top + extent.height + gap <= other.top
        or other.bottom + gap <= top
    }
}

spec fn has_size_of(box: Box, extent: Extent) -> Bool {
  box.right - box.left == extent.width and box.bottom - box.top == extent.height
}

// The bubble that's being read goes first, and always has a place.
pub fn place_reading(bubble: Bubble, around: Surroundings) -> Box {
  claim has_size_of(result, bubble.extent)
  claim if has_room(bubble.extent, around.screen, [around.narration]) {
    are_apart(result, around.narration) and is_inside(result, around.screen)
  }

  nearest_room(bubble, around.screen, [around.narration], around.sights)
    else squeezed_in(bubble, around)
}

// A quote is left out if it has no room, except that the climax only gives way to a reading.
pub fn place_quote(bubble: Bubble, around: Surroundings, reading: Box?, is_climax: Bool) -> Box? {
  claim (result is not none)
    == if reading is some(box) {
      has_room(bubble.extent, around.screen, [around.narration, box])
    } else {
      is_climax or has_room(bubble.extent, around.screen, [around.narration])
    }

  claim if result is some(quote) {
    has_size_of(quote, bubble.extent)
      and (if reading is some(box) { are_apart(quote, box) })
      and if has_room(bubble.extent, around.screen, [around.narration]) {
        are_apart(quote, around.narration) and is_inside(quote, around.screen)
      }
  }

  if reading is some(box) {
    return nearest_room(bubble, around.screen, [around.narration, box], around.sights)
  }

  room = nearest_room(bubble, around.screen, [around.narration], around.sights)
  if room is none and is_climax { squeezed_in(bubble, around) } else { room }
}

// On a tiny screen, a bubble that has to show covers the narration.
fn squeezed_in(bubble: Bubble, around: Surroundings) -> Box {
  nearest_room(bubble, around.screen, [], around.sights)
    else bubble.extent.at(around.screen.left, around.screen.top)
}

// The nearest place for a window that's clear of all the words. With no room, it stays where it is.
pub fn place_window(window: Box, around: Surroundings) -> Box {
  spec everything = [around.narration] + around.sights
  claim result.right - result.left == window.right - window.left
    and result.bottom - result.top == window.bottom - window.top
  claim if window.fits(around.screen, everything) { result == window }
  claim if has_room(window.extent(), around.screen, everything) {
    is_inside(result, around.screen) and every other in everything { are_apart(result, other) }
  }

  words = [around.narration] + around.sights
  if window.fits(around.screen, words) { return window }

  rooms(window.extent(), window, around.screen, words, [])
      .min_by(box => (box.left - window.left).pow(2) + (box.top - window.top).pow(2))
    else window
}

// The best place that's clear of the `words`.
fn nearest_room(bubble: Bubble, screen: Box, words: [Box], sights: [Box]) -> Box? {
  claim (result is not none) == has_room(bubble.extent, screen, words)
  claim if result is some(box) {
    has_size_of(box, bubble.extent) and has_room_at(box.left, box.top, bubble.extent, screen, words)
  }

  rooms(bubble.extent, bubble.window, screen, words, sights)
    .min_by(box => drawbacks(box, bubble.window, words, sights))
}

// Places that are clear of the `words`. It's worth trying only those that are in line with the
// `window`, or up against something.
fn rooms(extent: Extent, window: Box, screen: Box, words: [Box], sights: [Box]) -> List<Box> {
  claim (result.size > 0) == has_room(extent, screen, words)
  claim every box in result {
    has_size_of(box, extent) and has_room_at(box.left, box.top, extent, screen, words)
  }

  Extent { width, height } = extent
  var lefts: List<Int> = [
    screen.left,
    screen.right - width,
    (window.left + window.right - width) / 2,
  ]
  var tops: List<Int> = [
    screen.top,
    screen.bottom - height,
    (window.top + window.bottom - height) / 2,
  ]
  for other in words + sights + [window] {
    lefts += [other.right + gap, other.left - gap - width]
    tops += [other.bottom + gap, other.top - gap - height]
  }

  prove every left: Int {
    every top: Int {
      if has_room_at(left, top, extent, screen, words) {
        any x in lefts {
          any y in tops { has_room_at(x, y, extent, screen, words) }
        }
      }
    }
  } by {
    slides_into_a_corner(left, top, lefts, tops, extent, screen, words)
  }

  rooms_among(lefts, tops, extent, screen, words)
}

fn rooms_among(lefts: [Int], tops: [Int], extent: Extent, screen: Box, words: [Box]) -> List<Box> {
  claim every box in result {
    has_size_of(box, extent) and has_room_at(box.left, box.top, extent, screen, words)
  }

  claim if result.is_empty() {
    every left in lefts {
      every top in tops { not has_room_at(left, top, extent, screen, words) }
    }
  }

  var found = List<Box>()
  for left in lefts {
    for top in tops {
      box = extent.at(left, top)
      if box.fits(screen, words) { found.push(box) }
    }
  }

  found
}

// How far a bubble will stray from its window to leave one more thing in sight.
const detour = 200

// What's wrong with a place, worst first. It may hide its window. It may be far from it, hide other
// sights or have its tail hidden. And it may be below when it could be above.
fn drawbacks(box: Box, window: Box, words: [Box], sights: [Box]) -> (Bool, Int, Int) {
  (x, y) = ((window.left + window.right) / 2, (window.top + window.bottom) / 2)
  tail = Box {
    left: min(x, box.right),
    top: min(y, box.bottom),
    right: max(x, box.left),
    bottom: max(y, box.top),
  }

  hidden = sights.count(it => not box.is_clear_of(it)) + words.count(it => not tail.is_clear_of(it))
  across = (box.left + box.right - window.left - window.right) / 2
  down = (box.top + box.bottom - window.top - window.bottom) / 2
  (not box.is_clear_of(window), across * across + down * down + hidden * detour * detour, box.top)
}

// Whatever has room can slide left and then up, until it's against something both ways.
proof fn slides_into_a_corner(
  left: Int,
  top: Int,
  lefts: [Int],
  tops: [Int],
  extent: Extent,
  screen: Box,
  words: [Box],
) {
  require lefts.has(screen.left) and tops.has(screen.top)
  require every other in words {
    lefts.has(other.right + gap) and tops.has(other.bottom + gap)
  }

  claim if has_room_at(left, top, extent, screen, words) {
    any x in lefts {
      any y in tops { has_room_at(x, y, extent, screen, words) }
    }
  }

  if has_room_at(left, top, extent, screen, words)
      and lefts.filter(it => it <= left).max() is some(x)
      and tops.filter(it => it <= top).max() is some(y) {
    prove has_room_at(x, y, extent, screen, words)
  }
}
