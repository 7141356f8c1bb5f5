import shading { vec2 }
import test_tabs { css, open_tab, wait }
import ./looking {
  baker, brightness, color_at, hue_error, look, open_city, start_rumour, whole_city, window_of,
}

with test_tabs

test "the first screen has a sunset, a moon, a dark city and their reflections" {
  set_time_limit(2m)
  (tab, camera) = (open_city(), whole_city())
  look(tab)

  (sunset, zenith) = (color_at(tab, camera, vec2(-10, -40)), color_at(tab, camera, vec2(20, -215)))
  expect sunset.r > 200 and sunset.r > sunset.b and zenith.b > zenith.r
  expect color_at(tab, camera, vec2(346.5, -181)).g > 220
  expect 20 < brightness(color_at(tab, camera, vec2(200, -40))) < 120

  (under_sky, under_city) =
    (color_at(tab, camera, vec2(-14, 25)), color_at(tab, camera, vec2(200, 25)))
  expect sunset.r > under_sky.r > under_city.r + 50
}

test "a browser with no GPU is told so" {
  tab = open_tab("/")
  wait(1s)
  expect tab.is_visible("This page needs WebGPU.")
}

test "a window is dark until it has heard, and is then the colour of its version" {
  set_time_limit(2m)
  (tab, camera) = (open_city(), whole_city())
  tellings = start_rumour(tab).rumour.ledger.tellings
  wait(30s)
  look(tab)

  for position in 500..39_999 by 1000 {
    telling = tellings[position]
    color = color_at(tab, camera, window_of(telling.listener))
    if telling.ends < 280_000 {
      expect brightness(color) > 110 and hue_error(color, telling.hue) < 20
    }

    if telling.ends > 310_000 { expect brightness(color) < 90 }
  }

  expect brightness(color_at(tab, camera, window_of(baker))) < 100
}
