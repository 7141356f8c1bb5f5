import shading { Vec2, vec2 }
import test_tabs { BrowserTab, TestColor, css, wait }
import ./camera { Camera }
import ./city { City }
import ./genealogy { branch_of }
import ./looking {
  brightness, city_in_clearing, color_at, hue_error, look, open_city, seek,
  start_goldfish_from_afar,
}
import ./network { Home }
import ./paint/fixtures
import ./pointing { drag_canvas }
import ./samples { baker, default_screen, whole_city, window_of }
import ./tree { row_showing }

with test_tabs

// Zooms in about a window until it's eight pixels wide, in the part of the screen that the tree
// leaves, and returns the camera.
fn zoom_in_on(tab: BrowserTab, home: Home) -> Camera {
  for _ in 0..2 { tab.click("Zoom in") }
  wait(8s)
  var camera = Camera { ..whole_city(), zoom: 8 }
  for _ in 0..4 {
    way = (vec2(250, 250) - camera.to_screen(window_of(home), default_screen)).max(vec2(-400, -200))
      .min(vec2(400, 200))
    if way.length() < 10 { break }

    drag_canvas(tab, default_screen / 2, [way])
    camera.center -= way / 8
  }

  camera
}

// The colour of each of these windows, beside its tenant's head.
fn colors(tab: BrowserTab, camera: Camera, homes: [Home]) -> List<TestColor> {
  tab.hover(css(".tally"))
  look(tab)
  homes.map(home => color_at(tab, camera, window_of(home) + vec2(0, -0.2)))
}

fn vividness(color: TestColor) -> Int { brightness(color) - min(color.r, min(color.g, color.b)) }

// Near the baker, a dark window, and one of each hue from inside the family and from outside it.
// No ring, marker, spark or string of bunting is in front of them.
fn specimens(timeline: Timeline, outsiders: [Bool], now: Int) -> List<Home> {
  (city, bakers) = (City(1), window_of(baker))
  sparks = timeline.tellings()
    .filter(it => it.begins <= now < it.ends)
    .flat_map(it => [window_of(it.teller), window_of(it.listener)])
  strings = fixtures.of(city)
    .filter(it => it.means == :tin_can)
    .flat_map(it => List.filled_by(41, k => it.point_at(F32(k) / 40)))

  var found = Map<(Int, Bool)?, Home>()
  for home in 0..40_000 {
    at = window_center(city.address(home))
    if not (5 < (at - bakers).length() < 24) { continue }
    if (sparks + strings + [window_of(34_037)]).any(it => (at - it).length() < 3) { continue }

    kind = timeline.latest_heard(home, now)
      .map(it => (Int(timeline.tellings()[it].hue), outsiders[timeline.genealogy.branch_of[it]]))
    found[kind] = home
  }

  found.values()
}

test "a dimmed window keeps its hue, isn't dark, and shines again when the tree is closed" {
  set_time_limit(16m)
  tab = open_city()
  timeline = start_goldfish_from_afar(tab)
  now = each(60_000, 700_000)
  seek(tab, now)
  camera = zoom_in_on(tab, baker)

  outsiders = family.outsiders(branch_of(34_037, 60_000, timeline), timeline)
  homes = specimens(timeline, outsiders, now)
  usual = colors(tab, camera, homes)
  tab.click("Family tree")
  tab.click(row_showing("is hiding a second"))

  // In the race, the family should look as it does with the tree open just beforehand. Tenants sway
  // in front of their lamps, so this goes back by just ten sways.
  seek(tab, min(now, 595_280))
  unhushed = if now > 595_280 { colors(tab, camera, homes) } else { usual }
  seek(tab, now)
  chosen = colors(tab, camera, homes)
  tab.click("Close")
  wait(8s)
  closed = colors(tab, camera, homes)

  var (dimmed, shining) = (0, 0)
  for k, home in homes {
    expect (brightness(closed[k]) - brightness(usual[k])).abs() <= 3
    position = timeline.latest_heard(home, now) else {
      expect vividness(chosen[k]) < 40
      continue
    }

    hue = timeline.tellings()[position].hue
    if outsiders[branch_of(home, now, timeline)] {
      dimmed += 1
      expect brightness(chosen[k]) < brightness(usual[k]) - 10
      expect hue_error(chosen[k], hue) < 20 and vividness(chosen[k]) > 40
      expect (hue_error(chosen[k], 40) < 20) == (hue == 40)
    } else {
      shining += 1
      expect (brightness(chosen[k]) - brightness(unhushed[k])).abs() <= 8
    }
  }

  expect dimmed >= 6 and shining >= 2
}

// Whether the marker's four sides are round this window, in this hue.
fn is_marked(tab: BrowserTab, home: Home, hue: Int) -> Bool {
  camera = city_in_clearing(default_screen)
  tab.hover(css(".tally"))
  look(tab)
  [vec2(6.5, 6.5), vec2(6.5, -6.5), vec2(-6.5, 6.5), vec2(-6.5, -6.5)].all(offset => {
    color = color_at(tab, camera, window_of(home) + offset / camera.zoom)
    brightness(color) > 200 and vividness(color) > 100 and hue_error(color, hue) < 20
  })
}

test "a marker shows the birthplace, once there has been a birth" {
  set_time_limit(16m)
  tab = open_city()
  timeline = start_goldfish_from_afar(tab)
  tab.click("Family tree")
  tab.click("Show all")
  seek(tab, 1499)
  expect not is_marked(tab, 19_999, 40)
  seek(tab, 1500)
  expect is_marked(tab, 19_999, 40)

  seek(tab, 60_000)
  tab.click(row_showing("is hiding a second"))
  hue = timeline.birth_of(branch_of(34_037, 60_000, timeline)).hue
  expect is_marked(tab, 34_037, hue) and not is_marked(tab, 19_999, 40)
}

test "in the race, the chosen family is as bright as it was before, until the tree is closed" {
  set_time_limit(16m)
  (tab, city) = (open_city(), City(1))
  timeline = start_goldfish_from_afar(tab)
  outsiders = family.outsiders(branch_of(34_037, 60_000, timeline), timeline)
  members = List
    .filled_by(40_000, home => home)
    .filter(home => timeline.branch_at(home, 700_000) is some(branch) and not outsiders[branch])
  expect members.size == 661

  seek(tab, 700_000)
  tab.click("Family tree")
  tab.click(row_showing("is hiding a second"))
  tab.click("Show all")
  expect tree.chosen_row(tab) == "… is hiding a second goldfish. 346 / 661"

  some_members = members.chunks(12).map(it => window_center(city.address(it[0])))
  seek(tab, 600_000)
  before_race = median_brightness(tab, city_in_clearing(default_screen), some_members)
  seek(tab, 700_000)
  in_race = median_brightness(tab, city_in_clearing(default_screen), some_members)
  expect (in_race - before_race).abs() <= 8

  tab.click("Close")
  tab.click("Show all")
  wait(8s)
  expect median_brightness(tab, whole_city(), some_members) < before_race - 40
}

// The median leaves out the few windows that are behind a spark, a thread or a marker.
fn median_brightness(tab: BrowserTab, camera: Camera, windows: [Vec2]) -> Int {
  tab.hover(css(".tally"))
  look(tab)
  windows.map(at => brightness(color_at(tab, camera, at))).sorted()[windows.size / 2]
}
