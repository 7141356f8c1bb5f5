import test_tabs { css }
import ./city { City }
import ./looking {
  baker, brightness, color_at, hue_error, look, open_city, seek, start_rumour, whole_city,
  window_of,
}

with test_tabs

test "the camera closes in on the subject, whose window is dark until the story arrives" {
  set_time_limit(16m)
  (tab, close) = (open_city(), director.close_up(baker, City(1), looking.screen))
  timeline = start_rumour(tab)
  (arrival, lampshade) = (timeline.arrival(), vec2(0.2, -0.15))
  tab.click("Follow the story")

  seek(tab, 2500)
  look(tab)
  next_door = color_at(tab, close, window_of(timeline.tellings()[0].listener) + lampshade)
  expect brightness(next_door) > 150 and hue_error(next_door, 40) < 20

  seek(tab, arrival.ends - 1)
  look(tab)
  expect brightness(color_at(tab, close, window_of(baker) + lampshade)) < 70

  seek(tab, arrival.ends + 11_000)
  look(tab)
  lit = color_at(tab, close, window_of(baker) + lampshade)
  expect brightness(lit) > 150 and hue_error(lit, arrival.hue) < 20
}

test "the wheel zooms, and a drag moves the city without choosing a window" {
  set_time_limit(16m)
  tab = open_city()
  moon = whole_city().to_screen(vec2(346.5, -181), looking.screen)

  // A test's wheel turns over the middle of the canvas, and this much zooms by 1.35.
  tab.scroll_by(css("canvas"), 0.0, -300.0)
  (x, y) = (436.0 + F64(moon.x - 436) * 1.35, 280.0 + F64(moon.y - 280) * 1.35)
  look(tab)
  expect tab.color_at(css("canvas"), x, y).g > 220

  tab.point_at(css("canvas"), x, y)
  tab.pointer_down()
  tab.point_at(css("canvas"), x - 40.0, y + 30.0)
  tab.pointer_up()
  look(tab)
  expect tab.color_at(css("canvas"), x - 40.0, y + 30.0).g
    > 220
    > tab.color_at(css("canvas"), x, y).g

  tab.point_at(css("canvas"), 400.0, 400.0)
  tab.pointer_down()
  tab.point_at(css("canvas"), 430.0, 400.0)
  tab.pointer_up()
  expect tab.is_visible("Choose a window, and give its tenant a small secret.")
}
