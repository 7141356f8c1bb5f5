// The evening's light, and the sky that it comes from.
import shading {
  Camera2d, Rgb, Vec2, exp, floor, noise, random, rgb, saturate, sin, smoothstep, vec2,
}
import ./shapes { disc, inside }

pub const sea_level: F32 = 2.5

// The colour of a silhouette.
pub const ink = rgb(0.006, 0.005, 0.014)

const sun = vec2(-8, -6)
const moon = vec2(352, -182)

// A time that the rumour never reaches.
pub const forever: F32 = 1e9

// What every shader needs to know.
pub data Dusk {
  view: Camera2d,
  zoom: F32,   // The width of a window, in the page's pixels.
  pixel: F32,  // The width of one of the canvas's pixels, in windows.
  time: F32,   // Seconds on a clock that never stops, for clouds and boats.
  now: F32,    // Seconds on the rumour's clock.
  pace: F32,   // How many times faster the rumour's clock runs.
  night: F32,  // This rises from 0 to 1 as the last of the daylight goes.
  hush: F32,   // This rises from 0 to 1 to dim the city, so that a few retellings stand out.
}

pub fn seconds(milliseconds: Int) -> F32 { F32(milliseconds) / 1000 }

// This rises from 0 to 1 as the camera comes near enough to make out people and railings.
pub fn Dusk.closeness(self) -> F32 { smoothstep(5, 12, @zoom) }

// The light on a wall. The summit still has the sun, and the streets below are already blue.
pub fn Dusk.light(self, at: Vec2) -> Rgb {
  sunshine = smoothstep(-20, 190, -at.y + (200 - at.x) * 0.22)
  evening = rgb(0.1, 0.11, 0.27).mix(rgb(0.72, 0.33, 0.25), sunshine * sunshine)
  evening.mix(rgb(0.03, 0.03, 0.075), @night)
}

pub fn Dusk.sky(self, at: Vec2) -> Rgb {
  clear = @clear_sky(at) + @stars(at) + @moonlight(at)
  @with_hills(@with_clouds(clear, at), at)
}

fn Dusk.clear_sky(self, at: Vec2) -> Rgb {
  height = max(-at.y, 0)
  afterglow = exp(-((at - sun) * vec2(0.004, 0.013)).length())
  evening = rgb(0.012, 0.018, 0.085)
    + rgb(0.5, 0.12, 0.26) * exp(-(height / 125).powi(2))
    + rgb(1.7, 0.62, 0.06) * afterglow * afterglow
    + rgb(0.4, 0.16, 0) * exp(-height / 40)
  evening.mix(evening * rgb(0.1, 0.13, 0.3), @night)
}

fn Dusk.stars(self, at: Vec2) -> Rgb {
  cell = (at / 9).map(floor)
  seed = (cell.x * 3 + cell.y * 1731).to_int_clamped(-1_000_000, 1_000_000)
  star = (cell + vec2(random(seed), random(seed + 1)) * 0.8 + 0.1) * 9
  twinkle =
    random(seed + 2).powi(5) * saturate(@zoom / 3).powi(2) * (0.8 + 0.2 * sin(@time * 2 + star.x))
  rgb(0.9, 0.9, 1)
    * (disc(at - star, @pixel * 0.8, @pixel) * twinkle * smoothstep(70, 220, -at.y + @night * 90))
}

fn Dusk.moonlight(self, at: Vec2) -> Rgb {
  crescent = disc(at - moon, 7, @pixel) * (1 - disc(at - moon - vec2(2.8, -1.4), 6.4, @pixel))
  rgb(1, 0.9, 0.72) * (crescent * 1.8 + exp(-(at - moon).length() / 14) * 0.05)
}

// Long, thin clouds, which are lit from below.
fn Dusk.with_clouds(self, sky: Rgb, at: Vec2) -> Rgb {
  drifted = vec2(at.x + @time * 0.5, at.y + at.x * 0.04) * vec2(0.009, 0.07)
  thickness = noise(drifted) * 0.6 + noise(drifted * 2.7) * 0.28 + noise(drifted * 7) * 0.12
  lit = sky * rgb(1.3, 1.05, 0.85) + rgb(0.13, 0.04, 0.05) * (1 - @night * 0.9)
  sky.mix(lit, smoothstep(0.52, 0.72, thickness) * smoothstep(300, 120, -at.y))
}

fn Dusk.with_hills(self, sky: Rgb, at: Vec2) -> Rgb {
  far = 6 + noise(vec2(at.x * 0.017, 3)) * 20 + noise(vec2(at.x * 0.08, 5)) * 4
  near = noise(vec2(at.x * 0.025, 8)) * 11 + noise(vec2(at.x * 0.13, 1)) * 2 - 2
  hazy = sky.mix(sky * rgb(0.42, 0.34, 0.75), inside(-at.y - far, @pixel))
  hazy.mix(sky * rgb(0.14, 0.13, 0.45), inside(-at.y - near, @pixel))
}
