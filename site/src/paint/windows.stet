// The forty thousand windows, and the lamps that the rumour lights in them.
import shading {
  Quad, Rgb, Rgba, Vec2, abs, black, exp, fract, modulo, noise, random, rgb, saturate, sin,
  smoothstep, vec2, white,
}
import ../camera { window_center }
import ../city { City }
import ../network { Home }
import ../timeline { Timeline }
import ./dusk { Dusk, forever, ink, seconds }
import ./figure { cat }
import ./fixtures { railing }
import ./shapes { box, disc, over, stripe, stripes }

// A window has a pane for each telling that it hears, which is shown from `from` to `until`. Its
// first pane is dark before `lit_at`. `arch` is how round its top is, and `quirk` is a random
// number that tells it from its neighbours. `branch` is the telling's, in the family tree.
pub data Pane {
  center: Vec2,
  arch: F32,
  quirk: F32,
  wattage: F32,
  hue: F32 = 0,
  branch: u32 = 0,
  stands_out: Bool = false,
  from: F32 = 0,
  lit_at: F32 = forever,
  until: F32 = forever,
}

pub fn dark(city: City) -> List<Pane> {
  List.filled_by(city.plan.addresses.size, home => dark_pane(city, home))
}

// Says that the pane is in the listener's window, and lights up in the telling's hue as that ends.
spec fn shows(pane: Pane, position: Size, timeline: Timeline, city: City) -> Bool {
  telling = timeline.tellings().get(position) else return false
  pane.branch == timeline.genealogy.branch_of[position]
    and telling.listener < city.plan.addresses.size
    and identical(pane.center, window_center(city.address(telling.listener)))
    and identical(pane.hue, F32(telling.hue))
    and identical(pane.lit_at, seconds(telling.ends))
}

// Says that no lamp is lit but by a conversation.
spec fn are_all_explained(panes: [Pane], timeline: Timeline, city: City) -> Bool {
  every pane in panes {
    pane.lit_at == forever
      or any position in 0..timeline.tellings().size { shows(pane, position, timeline, city) }
  }
}

// Says that every home has a pane, and that those before `end` show the first telling they hear.
spec fn are_lit_below(end: Int, panes: [Pane], timeline: Timeline, city: City) -> Bool {
  city.plan.addresses.size == timeline.heard.size <= panes.size
    and every home in 0..timeline.heard.size {
      identical(panes[home].center, window_center(city.address(home)))
        and if home < end and timeline.heard[home].first() is some(first) {
          shows(panes[home], first, timeline, city)
        }
    }
}

pub fn lit_by(timeline: Timeline, city: City) -> List<Pane> {
  require timeline.heard.size == city.network.home_count()
  claim are_all_explained(result, timeline, city)
  claim are_lit_below(timeline.heard.size, result, timeline, city)

  var panes = dark(city)
  for home, positions in timeline.heard {
    invariant panes.size >= timeline.heard.size and are_all_explained(panes, timeline, city)
    invariant are_lit_below(home, panes, timeline, city)

    var latest = home
    for count, position in positions {
      invariant panes.size >= timeline.heard.size and are_all_explained(panes, timeline, city)
      invariant are_lit_below(if count == 0 { home } else { home + 1 }, panes, timeline, city)
      invariant 0 <= latest < panes.size and (count > 0 or latest == home)

      telling = timeline.tellings()[position]
      if count > 0 {
        panes[latest].until = seconds(telling.ends)
        latest = panes.size
        panes.push(Pane { ..dark_pane(city, home), from: seconds(telling.ends) })
      }

      panes[latest].stands_out = telling.begins >= timeline.rumour.race_begins
      panes[latest].hue = F32(telling.hue)
      panes[latest].branch = u32(timeline.genealogy.branch_of[position])
      panes[latest].lit_at = seconds(telling.ends)
    }
  }

  panes
}

fn dark_pane(city: City, home: Home) -> Pane {
  address = city.address(home)
  (block, quirk) = (city.plan.blocks[address.block], random(home))

  // Lamps are dimmer toward the foot of a block, so that the city keeps its depth when it's all
  // lit.
  wattage =
    (0.7 + quirk * quirk) * (0.4 + 0.8 * F32(city.floor_of(home) + 1) / F32(block.top - block.base))
  Pane { center: window_center(address), arch: F32(block.style / 32 % 3) / 2, quirk, wattage }
}

// The light of a lamp, whose hue is in degrees as in CSS.
pub fn lamplight(hue: F32) -> Rgb {
  vivid = rgb(0, 4, 2).map(offset => saturate(abs(modulo(hue / 60 + offset, 6) - 3) - 1))

  // Blue looks far darker than green, so they're evened out.
  paleness = 0.17 + vivid.b * 0.08
  (vivid * (1 - paleness) + paleness).map(level => level.pow(2.4)) * (1.3 - vivid.g * 0.5)
}

pub fn Pane.quad(self, dusk: Dusk) -> Quad? {
  if @from <= dusk.now < @until { Quad.square(@center, 0.6 + dusk.pixel / 2) } else { none }
}

// `outsiders` says which branches are dimmed, and is empty while the tree is closed.
pub fn Pane.is_dimmed(self, outsiders: [Bool], now: F32) -> Bool {
  now >= @lit_at and (outsiders.get(@branch) else false)
}

pub fn Pane.color_at(self, at: Vec2, outsiders: [Bool], dusk: Dusk) -> Rgba {
  (local, light) = (at - @center, dusk.light(at))
  reflection = ink + light * rgb(0.09, 0.13, 0.2) * (0.4 + @quirk * @quirk * 0.6 - local.y * 0.5)

  // The sky's reflection would tint a dimmed lamp.
  (glass, lamp) = if @is_dimmed(outsiders, dusk.now) {
    (black, @night_light(dusk))
  } else {
    (reflection, @lamp(not outsiders.is_empty(), dusk))
  }

  // The lamps of a whole wall add up to an even wash, against which silhouettes can be seen.
  wash =
    box(local, 0.5, 0.5, 0.2 + dusk.pixel) * (0.05 + 0.16 * smoothstep(0.75, 0.3, local.length()))
  framed = over(
    (lamp * wash * (0.2 + smoothstep(4, 24, dusk.zoom))).with_alpha(0),
    light * 0.6,
    @opening(local, 0.03, dusk.pixel) * 0.8,
  )
  glazed =
    over(framed, glass + lamp * @furnishings(local, dusk.pixel), @opening(local, 0, dusk.pixel))
  if dusk.closeness() == 0 { return glazed }

  over(
    @with_belongings(glazed, local, light, dusk),
    ink,
    railing(local, 0.4, dusk.pixel) * dusk.closeness(),
  )
}

// Some balconies have an awning, some geraniums, and a few a cat.
fn Pane.with_belongings(self, under: Rgba, local: Vec2, light: Rgb, dusk: Dusk) -> Rgba {
  (chance, pixel) = (fract(@quirk * 53), dusk.pixel)
  if chance < 0.1 {
    cloth = rgb(1.1, 0.2, 0.15).mix(white, stripes(local.x, 0.16, 0.04, pixel)) * light * 0.8
    return over(
      under,
      cloth,
      box(local + vec2(0, 0.37), 0.55 + local.y * 0.5, 0.07, pixel) * dusk.closeness(),
    )
  }

  if chance < 0.26 {
    leaves = noise(local * 24 + @quirk * 99)
    plant = rgb(0.05, 0.3, 0.08).mix(rgb(2, 0.2, 0.25), smoothstep(0.7, 0.78, leaves)) * light
    return over(
      under,
      plant,
      disc((local - vec2(-0.24, 0.22)) * vec2(0.7, 1), 0.08 + leaves * 0.07, pixel),
    )
  }

  if chance < 0.3 {
    over(under, ink, cat(local - vec2(-0.27, 0.16), dusk.time + @quirk * 99, pixel))
  } else {
    under
  }
}

// A lamp flares as it's lit. When the city is hushed, only those of the race and its sequel stay
// bright. The family that's chosen in the tree takes no notice of the race.
fn Pane.lamp(self, is_chosen: Bool, dusk: Dusk) -> Rgb {
  if dusk.now < @lit_at { return black }

  flare = exp((@lit_at - dusk.now) * 1.8 / dusk.pace)
  usual = if @stands_out { 1 + dusk.hush } else { @wattage * (1 - dusk.hush * 0.78) }
  steady = if is_chosen { @wattage } else { usual }
  lamplight(@hue) * (steady + flare * 2) + white * (flare * 0.5)
}

// A dimmed lamp is fainter than any that shines. Even in a hush it's brighter than dark glass, and
// keeps its hue in the glow of the chosen family.
fn Pane.night_light(self, dusk: Dusk) -> Rgb { lamplight(@hue) * (0.16 - dusk.hush * 0.1) }

// The hole in the wall, made larger by `extra` all round.
fn Pane.opening(self, local: Vec2, extra: F32, pixel: F32) -> F32 {
  drop = @arch * 0.16 * min(abs(local.x) / (0.3 + extra), 1).powi(3)
  box(local - vec2(0, drop / 2), 0.3 + extra, 0.38 + extra - drop / 2, pixel)
}

// How brightly a point of the room shines: there's a bulb on the ceiling, and curtains are tied
// back at each side.
fn Pane.furnishings(self, local: Vec2, pixel: F32) -> F32 {
  bulb = exp((local - vec2(fract(@quirk * 7) * 0.2 - 0.1, -0.27)).length() * -9)
  gap = 0.1 + fract(@quirk * 13) * 0.2 + smoothstep(-0.4, 0.15, local.y) * 0.12
  curtain = (1 - stripe(local.x, gap, pixel)) * smoothstep(0.2, 0.05, pixel)
  (0.85 + bulb * 2.5 * smoothstep(0.3, 0.05, pixel))
    * (1 - curtain * (0.5 + sin(local.x * 90) * 0.1 * smoothstep(0.04, 0.01, pixel)))
}
