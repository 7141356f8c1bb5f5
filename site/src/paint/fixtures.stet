// The pipes, walkways and tin-can strings. There's one for each such tie of the network, so news
// only ever travels along something that can be seen.
import shading { Quad, Rgba, Vec2, abs, rgb, vec2 }
import ../camera { window_center }
import ../city { City }
import ../means { Means }
import ../network { Home }
import ./dusk { Dusk, ink }
import ./shapes { box, over, repeated, stripe, stripes }

// How far the floor is below the middle of a window, and how far a pipe is to its right.
pub const floor_depth: F32 = 0.39
const pipe_offset: F32 = 0.45

// It joins the middles of two windows.
pub data Fixture { from: Vec2, to: Vec2, means: Means }

pub fn Fixture.between(home: Home, other: Home, city: City) -> Fixture {
  (here, there) = (city.address(home), city.address(other))
  Fixture { from: window_center(here), to: window_center(there), means: Means.between(here, there) }
}

// Every window has a balcony, so those are drawn with the windows.
pub fn of(city: City) -> List<Fixture> {
  var fixtures = List<Fixture>()
  for home, others in city.network.ties {
    for other in others {
      if other < home { continue }
      fixture = Fixture.between(home, other, city)
      if fixture.means != :balcony { fixtures.push(fixture) }
    }
  }

  // The strings hang in front of everything else.
  fixtures.sorted_by(fixture => fixture.means == :tin_can)
}

// The point that's this fraction of the way along.
pub fn Fixture.point_at(self, along: F32) -> Vec2 {
  offset = match @means {
    :pipe => vec2(pipe_offset, 0)
    :tin_can => vec2(0, @sag() * 4 * along * (1 - along))
    :balcony | :walkway => vec2(0, -0.2)
  }

  @from.mix(@to, along) + offset
}

fn Fixture.sag(self) -> F32 { abs(@to.x - @from.x) * 0.07 }

pub fn Fixture.quad(self, dusk: Dusk) -> Quad {
  match @means {
    :pipe => Quad.stroke(@point_at(0), @point_at(1), 0.06 + dusk.pixel / 2)
    else => Quad.stroke(@from, @to, @sag() + 0.6 + dusk.pixel)
  }
}

pub fn Fixture.color_at(self, at: Vec2, dusk: Dusk) -> Rgba {
  (local, half, pixel) = (at - @from.mix(@to, 0.5), (@to - @from).abs() / 2, dusk.pixel)
  match @means {
    :pipe => {
      radius = 0.022 + stripes(at.y, 1, 0.03, pixel) * 0.018
      (dusk.light(at) * 0.12).opaque() * box(local - vec2(pipe_offset, 0), radius, half.y, pixel)
    }
    :tin_can => @string_color(at, dusk) * stripe(local.x, half.x, pixel)
    :balcony | :walkway => ink.opaque() * (railing(local, half.x + 0.4, pixel) * dusk.closeness())
  }
}

// A string is hung with bunting.
fn Fixture.string_color(self, at: Vec2, dusk: Dusk) -> Rgba {
  (along, span) = ((at.x - @from.x) / (@to.x - @from.x), @to - @from)
  below = (at.y - @point_at(along).y) * abs(span.x) / span.length()
  flag = box(vec2(repeated(at.x, 0.5), below - 0.11), max(0.22 - below, 0) * 0.5, 0.11, dusk.pixel)
  dye = rgb(0, 2, 4).map(phase => 0.6 + 0.5 * (phase + (at.x * 2).round() * 1.7).sin())
  light = dusk.light(at) + rgb(0.14, 0.11, 0.08)
  over((light * dye).opaque() * flag, light, stripe(below, 0.01, dusk.pixel))
}

// An iron railing and the floor under it, measured from the height of a window's middle.
pub fn railing(local: Vec2, half_width: F32, pixel: F32) -> F32 {
  bars = stripes(local.x, 0.1, 0.008, pixel) * stripe(local.y - 0.28, 0.11, pixel)
  rails = stripe(local.y - 0.17, 0.011, pixel) + stripe(local.y - floor_depth - 0.025, 0.03, pixel)
  min(bars + rails, 1) * stripe(local.x, half_width + 0.01, pixel)
}
