// The walls and roofs of the blocks.
import shading {
  Quad, Rgb, Rgba, Vec2, abs, floor, noise, random, rgb, saturate, smoothstep, srgb, transparent,
  vec2,
}
import ../architecture { Block, Plan, Roof }
import ./dusk { Dusk }
import ./shapes { box, disc, inside, over, repeated, stripe, stripes }

const wall_paints: [u32; _] = [
  0xe8c9a0, 0xd9907a, 0xc9b6c9, 0x9fbfb5, 0xe6b566, 0xa9b4d4, 0xf0dfcb, 0xc47f86,
]

const roof_paints: [u32; _] = [0xa8503c, 0x4f5873, 0x4d8f80, 0x8a4450]

// A wall reaches this far past its outermost windows.
const margin: F32 = 0.4

// A wall carries on this far below its lowest window, to fill the gaps between the blocks in front.
const footing: F32 = 8

// `top` is the middle of the top of the wall. `spire` is the height of its belfry, or 0 if it has
// none.
pub data Facade {
  top: Vec2,
  half_width: F32,
  height: F32,
  roof: Roof,
  wall_paint: Rgb,
  roof_paint: Rgb,
  spire: F32,
}

// Lists them from back to front, as they have to be painted.
pub fn of(plan: Plan) -> List<Facade> {
  plan.blocks.reversed().map(block => Facade {
    top: vec2(F32(block.left) + F32(block.width) / 2, -F32(block.top)),
    half_width: F32(block.width) / 2 + margin,
    height: F32(block.top - block.base),
    roof: block.roof,
    wall_paint: srgb(wall_paints[block.style % wall_paints.size]),
    roof_paint: srgb(roof_paints[block.style / 8 % roof_paints.size]),
    spire: if is_on_skyline(block, plan) and block.style % 3 > 0 {
      3 + random(block.style) * 6
    } else {
      0
    },
  })
}

// The dark rock behind the blocks, which keeps the sky from showing through an alley.
pub fn bedrock(plan: Plan) -> List<Quad> {
  List.filled_by(plan.skyline.size - 2, left => {
    height = F32(min(plan.skyline[left], plan.skyline[left + 2])) - footing
    Quad.rectangle(vec2(F32(left) + 1.5, -height / 2), vec2(1, height), 0)
  })
}

fn is_on_skyline(block: Block, plan: Plan) -> Bool {
  plan.skyline[block.left + block.width / 2] == block.top + architecture.roof_rows
}

pub fn Facade.quad(self) -> Quad {
  (highest, lowest) = (@top.y - 8 - @spire, min(@top.y + @height + footing, 0.5))
  Quad.rectangle(
    vec2(@top.x, (highest + lowest) / 2),
    vec2(@half_width * 2 + 4, lowest - highest),
    0,
  )
}

pub fn Facade.color_at(self, at: Vec2, dusk: Dusk) -> Rgba {
  (x, up, pixel) = (at.x - @top.x, @top.y - at.y, dusk.pixel)
  light = dusk.light(at)

  // Each block casts a soft shadow to either side.
  shadow = smoothstep(1.8, 0, abs(x - 0.3) - @half_width) * smoothstep(0, -4, up) * 0.35
  var color = over(transparent, light * 0.03, shadow)
  color = over(color, @wall_paint * light * 0.5, @tower(x, up, pixel))

  tiles = 1 - 0.25 * stripes(up, 0.22, 0.03, pixel) - 0.3 * x / @half_width
  color = over(color, @roof_color() * light * tiles, @roof_shape(x, up, pixel) * inside(-up, pixel))
  color = over(
    color,
    @wall_paint * light * @wall_shade(at, pixel),
    stripe(x, @half_width, pixel) * inside(up, pixel),
  )
  over(color, (@wall_paint + 0.25) * light, box(vec2(x, up - 0.16), @half_width + 0.2, 0.13, pixel))
}

// Plaster is blotchy, has a ledge at each floor, and sinks into shadow toward the street.
fn Facade.wall_shade(self, at: Vec2, pixel: F32) -> F32 {
  (x, down) = (at.x - @top.x, at.y - @top.y)
  plaster = 0.82 + 0.18 * noise(at * vec2(0.9, 0.3)) + 0.06 * noise(at * 7)
  corners = stripe(x + @half_width, 0.25, pixel) * 0.6 - stripe(x - @half_width, 0.3, pixel) * 0.45
  (plaster + corners - 0.2 * stripes(at.y, 1, 0.02, pixel))
    * (0.22 + 0.78 * smoothstep(@height + 7, 0, down))
}

fn Facade.roof_color(self) -> Rgb {
  match @roof {
    :garden => rgb(0.06, 0.22, 0.1)
    :battlements => @wall_paint * 0.8
    else => @roof_paint
  }
}

// `x` is measured from the middle of the block, and `up` from the top of its wall.
fn Facade.roof_shape(self, x: F32, up: F32, pixel: F32) -> F32 {
  from_edge = @half_width - abs(x)
  bay = @half_width * 2 / floor(@half_width / 2 + 0.5)
  in_bay = abs(repeated(x + @half_width + bay / 2, bay))
  chimneys = stripe(in_bay - bay * 0.36, 0.16, pixel) * inside(up - 1.9, pixel)

  shape = match @roof {
    :gables => max(inside(up - 2 + in_bay * 3.4 / bay, pixel), chimneys * inside(x, pixel))
    :mansard => max(inside(up - min(from_edge * 2, 1.4), pixel), chimneys)
    :dome => max(
      disc(vec2(x * 0.75, up - 0.2), 1.8, pixel),
      disc(vec2(from_edge - 0.9, up - 0.5), 0.75, pixel),
    )
    :water_tanks => water_tank(in_bay, up, pixel)
    :garden =>
      inside(up - 0.3 - noise(vec2(x * 0.9, @top.x)) * 1.3 - noise(vec2(x, up) * 4) * 0.45, pixel)
    :battlements => inside(up - 0.8 - 0.6 * stripes(x, 1.3, 0.36, pixel), pixel)
    :pagoda => inside(
      up - 0.6 - 1.4 * saturate(from_edge / 3.2).powi(2) - smoothstep(0.9, 0, from_edge) * 0.5,
      pixel,
    )
  }

  shape * inside(-from_edge, pixel)
}

fn water_tank(x: F32, up: F32, pixel: F32) -> F32 {
  barrel = stripe(x, 0.62, pixel) * inside(0.75 - up, pixel) * inside(up - 2 + x * 0.6, pixel)
  max(barrel, stripe(x - 0.45, 0.05, pixel) * inside(up - 0.8, pixel))
}

// Some of the blocks that stand against the sky have a belfry with a pointed hat.
fn Facade.tower(self, x: F32, up: F32, pixel: F32) -> F32 {
  if @spire == 0 or up < 0 { return 0 }

  shaft = stripe(x, 1.1, pixel) * inside(up - @spire, pixel)
  arch = max(
    box(vec2(x, up - @spire + 1.6), 0.4, 0.5, pixel),
    disc(vec2(x, up - @spire + 1.1), 0.4, pixel),
  )
  hat = stripe(x, 0.04 + 1.5 * saturate(1 - (up - @spire) / 6).powi(2), pixel)
    * stripe(up - @spire - 3.4, 3.5, pixel)
  max(shaft * (1 - arch), hat)
}
