// The quay, the water, and the boats and gulls that keep moving while the windows are dark.
import graphics { Texture }
import shading {
  Quad, Rgb, Rgba, Vec2, abs, exp, modulo, noise, random, rgb, saturate, sin, smoothstep,
  transparent, vec2,
}
import ../architecture { columns }
import ./dusk { Dusk, ink, sea_level }
import ./shapes { box, disc, inside, over, repeated, stripe, stripes }

pub const quay =
  Quad.rectangle(vec2(F32(columns) / 2, sea_level / 2), vec2(F32(columns) + 14, sea_level), 0)

// The quay is an arcade of stone.
pub fn quay_color(at: Vec2, dusk: Dusk) -> Rgba {
  arch = disc(vec2(repeated(at.x, 5), at.y - sea_level), 1.8, dusk.pixel)
  stone = 0.45 + stripe(at.y, 0.3, dusk.pixel) * 0.5 - stripes(at.y, 0.36, 0.02, dusk.pixel) * 0.2
  (dusk.light(at) * stone).mix(ink, arch).opaque()
}

// Mirrors the picture of all that's above the water. It fades out where that picture ends.
pub fn water_color(at: Vec2, above: Texture, dusk: Dusk) -> Rgb {
  depth = at.y - sea_level
  swell = vec2(at.x * 0.09, (depth + 1).pow(0.7) * 2.6 - dusk.time * 0.7)
  ripple = noise(swell) + noise(swell * vec2(3.1, 2.3) + vec2(dusk.time * 0.3, 0)) * 0.5 - 0.75
  mirrored = vec2(
    at.x + ripple * (0.6 + depth * 0.3),
    sea_level - dusk.pixel - depth * (1.3 + min(depth, 90) * 0.022 + ripple * 0.5),
  )
  uv = (mirrored - dusk.view.top_left) / dusk.view.size
  reflected = above.sample(uv, mip_level: saturate(depth / 6) * 2).rgb()
  deep = dusk.light(vec2(200, 0)) * rgb(0.07, 0.12, 0.17)
  deep + reflected * (smoothstep(-0.15, 0.05, uv.y) * (0.48 + ripple * 0.3) * exp(-depth / 70))
}

// Time alone says where a boat or a gull is. `facing` is 1 for right and -1 for left.
pub data Drifter { is_boat: Bool, center: Vec2, size: F32, facing: F32, beat: F32 }

pub fn drifters(time: F32) -> List<Drifter> {
  List.filled_by(6, k => boat(k, time)) + List.filled_by(18, k => gull(k, time))
}

fn boat(number: Int, time: F32) -> Drifter {
  facing: F32 = if number % 2 == 0 { 1 } else { -1 }
  nearness = F32(number)
  x = modulo(nearness * 241 + 160 + facing * time * (0.5 + nearness * 0.15), 600) - 100
  Drifter {
    is_boat: true,
    center: vec2(x, sea_level + 3 + nearness * 3),
    size: 3.5 + nearness * 0.8,
    facing,
    beat: sin(time + nearness),
  }
}

fn gull(number: Int, time: F32) -> Drifter {
  flock = F32(number / 6)
  x = modulo(flock * 230 + 250 + random(number) * 36 + time * 4, 700) - 150
  y = -175 + flock * 22 + random(number + 50) * 14 + sin(time * 0.3 + F32(number)) * 3
  Drifter {
    is_boat: false,
    center: vec2(x, y),
    size: 1.5,
    facing: 1,
    beat: sin(time * 5 + F32(number) * 2),
  }
}

pub fn Drifter.quad(self) -> Quad { Quad.square(@center, @size * 1.7) }

pub fn Drifter.color_at(self, at: Vec2, dusk: Dusk) -> Rgba {
  local = (at - @center) * vec2(@facing, -1) / @size
  pixel = dusk.pixel / @size
  if not @is_boat {
    wing = abs(local.x) * (0.7 + @beat * 0.5) - local.x * local.x * 0.6
    return ink.opaque() * (box(vec2(local.x, local.y - wing), 1, 0.1, pixel) * 0.85)
  }

  (x, up) = (local.x + local.y * @beat * 0.05, local.y - local.x * @beat * 0.05)
  hull = box(vec2(x, up - 0.1), 0.6 + up * 0.9, 0.11, pixel)
  sails = stripe(x + 0.07, max(1.6 - up, 0) * 0.46, pixel) * inside(0.3 - up, pixel)
  canvas = over(transparent, dusk.light(vec2(200, -120)) * (1.1 - x * 0.8), sails)
  over(canvas, ink, max(hull, box(vec2(x, up - 0.85), 0.02, 0.8, pixel)))
}
