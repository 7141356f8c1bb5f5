// The ring that picks out one window among forty thousand.
import shading { Quad, Rgba, Vec2, fract, rgb, smoothstep, transparent }
import ./dusk { Dusk, ink }
import ./shapes { over, stripe }

// Until the subject has heard, their ring is a beacon, which sends out ripples and dims the windows
// round theirs.
pub data Ring { center: Vec2, is_beacon: Bool }

// From afar, a beacon stays this many of the page's pixels in radius.
pub const beacon_radius: F32 = 11

fn Ring.radius(self, dusk: Dusk) -> F32 {
  max(0.68, (if @is_beacon { beacon_radius } else { 6 }) / dusk.zoom)
}

pub fn Ring.quad(self, dusk: Dusk) -> Quad { Quad.square(@center, @radius(dusk) * 2.6) }

pub fn Ring.color_at(self, at: Vec2, dusk: Dusk) -> Rgba {
  (distance, radius, chalk) = ((at - @center).length(), @radius(dusk), rgb(1.6, 1.5, 1.4))
  var color = transparent
  if @is_beacon {
    from_afar = smoothstep(30, 10, dusk.zoom)
    ripple = fract(dusk.time * 0.4)
    color = over(color, ink, smoothstep(radius * 1.6, radius * 0.5, distance) * from_afar)
    color = over(
      color,
      chalk,
      stripe(distance - radius * (1 + ripple * 1.5), 0.6 / dusk.zoom, dusk.pixel) * (1 - ripple)
        * from_afar,
    )
  }

  over(color, chalk, stripe(distance - radius, 0.7 / dusk.zoom, dusk.pixel) * 0.8)
}
