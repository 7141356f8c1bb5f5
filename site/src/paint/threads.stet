// A chain of retellings, drawn as a glowing thread from window to window.
import shading { Quad, Rgba, Vec2, sin, smoothstep, white }
import ../city { City }
import ../ledger { Telling }
import ./dusk { Dusk, ink }
import ./fixtures { Fixture }
import ./shapes { distance_to_line, over, stripe }
import ./windows { lamplight }

// `number` counts the retellings from the start, and `thickness` is in the page's pixels.
pub data Stitch { from: Vec2, to: Vec2, hue: F32, number: F32, thickness: F32 }

pub fn along(chain: [Telling], thickness: F32, city: City) -> List<Stitch> {
  var stitches = List<Stitch>()
  for number, telling in chain {
    // The first glimpse is no conversation, and a stitch for it would light the subject's window.
    if telling.begins == 0 { continue }

    fixture = Fixture.between(telling.teller, telling.listener, city)
    stitch = Stitch {
      from: fixture.from,
      to: fixture.to,
      hue: F32(telling.hue),
      number: F32(number),
      thickness,
    }

    if fixture.means != :tin_can {
      stitches.push(stitch)
      continue
    }

    // A string sags, so it's followed in short pieces.
    for piece in 0..8 {
      stitches.push(Stitch {
        ..stitch,
        from: fixture.point_at(F32(piece) / 8),
        to: fixture.point_at(F32(piece + 1) / 8),
      })
    }
  }

  stitches
}

fn Stitch.reach(self, dusk: Dusk) -> F32 { @thickness * 4 / dusk.zoom }

pub fn Stitch.quad(self, dusk: Dusk) -> Quad { Quad.stroke(@from, @to, @reach(dusk)) }

// This goes under the whole thread, to set it off from windows of the same colour.
pub fn Stitch.shadow_at(self, at: Vec2, dusk: Dusk) -> Rgba {
  ink.opaque() * (smoothstep(@reach(dusk), 0, distance_to_line(at, @from, @to)) * 0.8)
}

// Pulses run along the thread, the way that the story went.
pub fn Stitch.color_at(self, at: Vec2, dusk: Dusk) -> Rgba {
  distance = distance_to_line(at, @from, @to)
  pulse = smoothstep(0.6, 1, sin(@number * 0.25 - dusk.time * 4))
  glow = lamplight(@hue) * (max(1 - distance / @reach(dusk), 0).powi(3) * (0.45 + pulse * 0.6))
  core = lamplight(@hue) * 3 + white * (0.12 + pulse * 1.2)
  over(glow.with_alpha(0), core, stripe(distance, @thickness / (2 * dusk.zoom), dusk.pixel))
}
