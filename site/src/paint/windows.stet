// The forty thousand windows.
import shading { Quad, Rgb, Rgba, Vec2, abs, random, rgb, transparent, vec2 }
import ../camera { window_center }
import ../city { City }
import ./dusk { Dusk, ink }
import ./shapes { box, inside, over, stripe, stripes }

// `arch` is how round its top is, and `quirk` is a random number that tells it from its neighbours.
pub data Pane { center: Vec2, arch: F32, quirk: F32 }

pub fn of(city: City) -> List<Pane> {
  List.filled_by(city.plan.addresses.size, home => {
    address = city.address(home)
    style = city.plan.blocks[address.block].style
    Pane { center: window_center(address), arch: F32(style / 32 % 3) / 2, quirk: random(home) }
  })
}

pub fn Pane.quad(self, dusk: Dusk) -> Quad { Quad.square(@center, 0.5 + dusk.pixel / 2) }

pub fn Pane.color_at(self, at: Vec2, dusk: Dusk) -> Rgba {
  (local, light) = (at - @center, dusk.light(at))
  glass = ink + light * rgb(0.06, 0.09, 0.14) * (0.2 + @quirk * @quirk - local.y * 0.5)
  framed = over(transparent, light * 0.75, @opening(local, 0.035, dusk.pixel) * 0.6)
  over(framed, glass, @opening(local, 0, dusk.pixel))
}

// The hole in the wall, made larger by `extra` all round.
fn Pane.opening(self, local: Vec2, extra: F32, pixel: F32) -> F32 {
  drop = @arch * 0.16 * min(abs(local.x) / (0.3 + extra), 1).powi(3)
  box(local - vec2(0, drop / 2), 0.3 + extra, 0.38 + extra - drop / 2, pixel)
}
