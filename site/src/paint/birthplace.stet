// The marker on the window where the chosen branch was born. It's a diamond of the branch's colour,
// so that it can't be taken for the subject's ring.
import shading { Quad, Rgba, Vec2, abs, smoothstep, transparent, white }
import ./dusk { Dusk, ink }
import ./shapes { over, stripe }
import ./windows { lamplight }

pub data Birthplace { center: Vec2, hue: F32 }

// How far its corners are from the middle of the window.
fn reach(dusk: Dusk) -> F32 { max(0.95, 14 / dusk.zoom) }

pub fn Birthplace.quad(self, dusk: Dusk) -> Quad {
  Quad.square(@center, reach(dusk) + 10 / dusk.zoom)
}

pub fn Birthplace.color_at(self, at: Vec2, dusk: Dusk) -> Rgba {
  // This is how far the point is outside the diamond, in the page's pixels.
  (local, pixel) = (at - @center, dusk.pixel * dusk.zoom)
  outside = (abs(local.x) + abs(local.y) - reach(dusk)) * 0.707 * dusk.zoom
  shadow = over(transparent, ink, smoothstep(6, 3, abs(outside - 0.5)))
  band = over(shadow, lamplight(@hue) * 1.2, stripe(outside, 1.5, pixel))
  over(band, white * 1.5, stripe(outside - 2, 0.5, pixel))
}
