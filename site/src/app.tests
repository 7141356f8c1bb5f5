import shading { vec2 }
import test_tabs { becomes_true, css, open_tab, wait }
import ./camera { Camera, window_center }
import ./city { City }
import ./looking {
  brightness, color_at, hue_error, look, open_city, seek, start_goldfish_from_afar,
}
import ./paint/harbour
import ./pointing { city_point, click_at }
import ./samples { baker, default_screen, laptop, whole_city, window_of }
import ./vocabulary

with test_tabs

test "the first screen has a sunset, a moon, a dark city and their reflections" {
  set_time_limit(16m)
  (tab, camera) = (open_city(), whole_city())
  look(tab)

  (sunset, zenith) = (color_at(tab, camera, vec2(-10, -40)), color_at(tab, camera, vec2(20, -215)))
  expect sunset.r > 200 and sunset.r > sunset.b and zenith.b > zenith.r
  expect color_at(tab, camera, vec2(346.5, -181)).g > 220
  expect 20 < brightness(color_at(tab, camera, vec2(200, -40))) < 120

  (under_sky, under_city) =
    (color_at(tab, camera, vec2(-14, 25)), color_at(tab, camera, vec2(200, 25)))
  expect sunset.r > under_sky.r > under_city.r + 50

  boat = harbour.drifters(0.8)[5]
  expect color_at(tab, camera, boat.center - vec2(-1.8, 4)).r > under_city.r + 60
}

test "README.md's first rumour goes as it says" {
  set_time_limit(16m)
  tab = open_city(size: laptop)
  tab.click("Choose one for me")
  tab.click("Let it slip")
  expect tab.texts(css(".lineage q"))
    == ["The baker on the ninth floor has bought a second goldfish."]
  expect tab.is_visible("Next door has noticed.")

  for words in [
    "39,999 of 40,000 homes",
    "The baker is scandalised, and simply has to tell the neighbours.",
    "And this is how it got there.",
  ] {
    expect becomes_true(3m, () => tab.is_visible(words))
  }

  wait(20s)
  expect tab.count(css(".mishearings dd")) >= 5
}

test "a browser with no GPU is told so" {
  tab = open_tab("/")
  wait(1s)
  expect tab.is_visible("This page needs WebGPU.")
}

test "a window is dark until it has heard, and is then the colour of its version" {
  set_time_limit(16m)
  (tab, camera) = (open_city(), whole_city())
  tellings = start_goldfish_from_afar(tab).rumour.ledger.tellings
  seek(tab, 250_000)
  look(tab)

  for position in 500..39_999 by 1000 {
    telling = tellings[position]
    color = color_at(tab, camera, window_of(telling.listener))
    if telling.ends < 240_000 {
      expect brightness(color) > 110 and hue_error(color, telling.hue) < 20
    }

    if telling.ends > 250_000 { expect brightness(color) < 90 }
  }

  expect brightness(color_at(tab, camera, window_of(baker))) < 100
}

test "the page narrates the rumour, and counts those who've heard" {
  set_time_limit(16m)
  tab = open_city()
  expect tab.is_visible("Choose a window, and give its tenant a small secret.")

  timeline = start_goldfish_from_afar(tab)
  seek(tab, 1500)
  expect tab.is_visible("Next door has noticed.")
  expect tab.texts(css(".tally span")) == ["1 of 40,000 homes", "1 version"]

  seek(tab, timeline.rumour.race_begins)
  expect tab.is_visible("Only one window is still dark. Somebody really ought to tell the baker.")
  expect tab.is_visible("39,999 of 40,000 homes")

  seek(tab, timeline.arrival().ends)
  expect tab.is_visible("The baker is scandalised, and simply has to tell the neighbours.")
  expect tab.is_visible("40,000 of 40,000 homes")
}

test "a new secret puts the lights out" {
  set_time_limit(16m)
  tab = open_city()
  seek(tab, start_goldfish_from_afar(tab).rumour.race_begins - 1)
  tab.click("New secret")
  wait(8s)
  look(tab)
  for home in 1000..20_000 by 1000 {
    expect brightness(color_at(tab, whole_city(), window_of(home))) < 110
  }
}

test "another city is brought back by its address" {
  set_time_limit(16m)
  tab = open_city()
  tab.click("Another city")
  seed = u32.of(tab.address().strip_prefix("/?city=")?.to_int() else panic("no seed"))
    else panic("a bad seed")
  tab.reload()
  wait(1s)

  city = City(seed)
  camera = Camera.whole_city(city.height(), default_screen)
  for home in [9000, 39_000] {
    click_at(tab, city_point(window_center(city.address(home)), camera: camera))
    expect tab.is_visible("on the {vocabulary.floor_name(city.floor_of(home))} floor")
    tab.click("Another window")
  }
}

test "the rumour carries on after the GPU has been lost" {
  set_time_limit(16m)
  tab = open_city()
  tellings = start_goldfish_from_afar(tab).rumour.ledger.tellings
  seek(tab, 250_000)
  tab.lose_gpu()
  wait(10s)
  look(tab)
  expect brightness(color_at(tab, whole_city(), window_of(tellings[3500].listener))) > 110
}

test "left alone, the rumour plays to its end, and can be watched again" {
  set_time_limit(16m)
  tab = open_city()
  _ = start_goldfish_from_afar(tab)
  tab.click("Follow the story")
  tab.click("Play")
  wait(30s)
  expect tab.is_visible("Word gets about. Nobody will say it to the baker’s face.")

  wait(150s)
  expect tab.is_visible("And this is how it got there.")
  tab.click("Watch again")
  expect tab.is_visible("0 of 40,000 homes")
}

test "during the race, the runners have tails and the subject has a ring" {
  set_time_limit(16m)
  (tab, camera) = (open_city(), whole_city())
  timeline = start_goldfish_from_afar(tab)
  now = timeline.rumour.race_begins + 40_000
  seek(tab, now)
  look(tab)

  walks = timeline.race_tails(now).filter(it => (it.teller - it.listener).abs() == 4)
  for walk in walks[..3] {
    expect brightness(
      color_at(tab, camera, window_of(walk.teller).mix(window_of(walk.listener), 0.5))
    ) > 210
  }

  expect color_at(tab, camera, window_of(baker) + vec2(11 / camera.zoom, 0)).b > 170
  expect brightness(color_at(tab, camera, window_of(baker))) < 70
}
