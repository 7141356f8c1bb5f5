// A tuba pokes out of its window, and its din rolls out as far as it muddles people.
import shading { Quad, Rgba, Vec2, fract, rgb, sin, transparent, vec2 }
import ../tuba { earshot }
import ./dusk { Dusk }
import ./shapes { box, over, stripe }

const brass = rgb(1.6, 0.95, 0.25)

pub fn quad(window: Vec2) -> Quad { Quad.square(window, F32(earshot) + 1) }

pub fn color_at(local: Vec2, dusk: Dusk) -> Rgba {
  (distance, pixel) = (local.length(), dusk.pixel)
  warble = sin(local.y.atan2(local.x + 1e-5) * 14) * distance * 0.02
  wave = (fract((distance + warble) / 3 - dusk.time * 0.9) - 0.5) * 3
  din = stripe(wave, 0.9 / dusk.zoom, pixel) * max(1 - distance / F32(earshot), 0)

  puffed = local / (1 + sin(dusk.time * 5.65) * 0.06)
  coil = stripe(((puffed - vec2(0.08, 0.08)) * vec2(1, 0.8)).length() - 0.1, 0.025, pixel)
  bell = box(puffed - vec2(0.18, -0.13), 0.03 + max(0.08 - puffed.y, 0).powi(4) * 4.5, 0.21, pixel)
  over(transparent, brass, max(din, max(coil, bell)))
}
