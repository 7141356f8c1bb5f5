// Points and boxes on the screen, in whole pixels of the page.
import shading { Vec2, vec2 }

// The least space between a box and whatever it keeps clear of.
pub const gap = 6

pub fn whole(pixels: F32) -> Int {
  pixels.to_int() else panic("a place on the screen is a number")
}

pub data Point { x: Int, y: Int }

pub fn Point.nearest(point: Vec2) -> Point {
  Point { x: whole(point.x.round()), y: whole(point.y.round()) }
}

// The box that reaches this far to each side of a point.
pub fn Point.grown(self, reach: Int) -> Box {
  Box { left: @x - reach, top: @y - reach, right: @x + reach, bottom: @y + reach }
}

// The size of something that may not have a place yet.
pub data Extent { width: Int = 0, height: Int = 0 }

pub fn Extent.at(self, left: Int, top: Int) -> Box {
  Box { left, top, right: left + @width, bottom: top + @height }
}

pub data Box { left: Int = 0, top: Int = 0, right: Int = 0, bottom: Int = 0 }

// Rounds outward, to whole pixels.
pub fn Box.between(top_left: Vec2, bottom_right: Vec2) -> Box {
  Box {
    left: whole(top_left.x.floor()),
    top: whole(top_left.y.floor()),
    right: whole(bottom_right.x.ceil()),
    bottom: whole(bottom_right.y.ceil()),
  }
}

pub fn Box.around(middle: Vec2, reach: F32) -> Box { Box.between(middle - reach, middle + reach) }

pub fn Box.width(self) -> Int { @right - @left }
pub fn Box.height(self) -> Int { @bottom - @top }
pub fn Box.extent(self) -> Extent { Extent { width: @width(), height: @height() } }
pub fn Box.middle(self) -> Vec2 { vec2(F32(@left + @right), F32(@top + @bottom)) / 2 }

// Its size as a camera's frame, which needs a pixel even on a screen that the controls fill.
pub fn Box.frame(self) -> Vec2 { vec2(F32(max(@width(), 1)), F32(max(@height(), 1))) }

pub fn Box.is_clear_of(self, other: Box) -> Bool {
  @right + gap <= other.left
    or other.right + gap <= @left
    or @bottom + gap <= other.top
    or other.bottom + gap <= @top
}

// Whether it's wholly on the screen, and clear of all these other words.
pub fn Box.fits(self, screen: Box, words: [Box]) -> Bool {
  screen.left <= @left
    and @right <= screen.right
    and screen.top <= @top
    and @bottom <= screen.bottom
    and words.all(other => @is_clear_of(other))
}

pub spec fn is_inside(box: Box, screen: Box) -> Bool {
  screen.left <= box.left
    and box.right <= screen.right
    and screen.top <= box.top
    and box.bottom <= screen.bottom
}

// Says that no point is inside both.
pub spec fn are_apart(one: Box, other: Box) -> Bool {
  min(one.right, other.right) <= max(one.left, other.left)
    or min(one.bottom, other.bottom) <= max(one.top, other.top)
}
