import test_tabs { BoundingBox, BrowserTab, css, wait }
import ./camera { nearest_home, window_center }
import ./city { City }
import ./looking {
  brightness, city_in_clearing, clearing_on, color_at, ending, follow_goldfish_resized_to, grown,
  hue_error, is_within, look, open_city, resize_to, seek, speck, start_goldfish_from_afar, style_of,
}
import ./network { Home }
import ./pointing {
  canvas_pixel, click_at, drag_canvas, home_window, hover_at, screen_pixel, tap_at,
}
import ./samples {
  baker, default_screen, laptop, sentence, sideways_phone, supported_screens, upright_phone,
  whole_city, window_of,
}
import ./story { Story }
import ./timeline { Timeline }
import ./tree { chosen_row, row_showing }

with test_tabs

test "the camera closes in on the subject, whose window is dark until the story arrives" {
  set_time_limit(16m)
  (tab, close) = (open_city(), director.close_up(baker, City(1), default_screen))
  timeline = start_goldfish_from_afar(tab)
  (arrival, lampshade) = (timeline.arrival(), vec2(0.2, -0.15))
  tab.click("Follow the story")

  seek(tab, 2500)
  look(tab)
  next_door = color_at(tab, close, window_of(timeline.tellings()[0].listener) + lampshade)
  expect brightness(next_door) > 150 and hue_error(next_door, 40) < 20

  seek(tab, arrival.ends - 1)
  look(tab)
  expect brightness(color_at(tab, close, window_of(baker) + lampshade)) < 70

  seek(tab, arrival.ends + 11_000)
  look(tab)
  lit = color_at(tab, close, window_of(baker) + lampshade)
  expect brightness(lit) > 150 and hue_error(lit, arrival.hue) < 20
}

test "the wheel zooms, and a drag moves the city without choosing a window" {
  set_time_limit(16m)
  tab = open_city()
  moon = whole_city().to_screen(vec2(346.5, -181), default_screen)

  // A test's wheel turns over the middle of the canvas, and this much zooms by 1.35.
  tab.scroll_by(css("canvas"), 0.0, -300.0)
  (x, y) = (436.0 + F64(moon.x - 436) * 1.35, 280.0 + F64(moon.y - 280) * 1.35)
  look(tab)
  expect tab.color_at(css("canvas"), x, y).g > 220

  drag_canvas(tab, vec2(F32(x), F32(y)), [vec2(-40, 30)])
  look(tab)
  expect tab.color_at(css("canvas"), x - 40.0, y + 30.0).g
    > 220
    > tab.color_at(css("canvas"), x, y).g

  drag_canvas(tab, vec2(400, 400), [vec2(30, 0)])
  expect tab.is_visible("Choose a window, and give its tenant a small secret.")
}

// Expects the window in the middle of the clearing to read so, and to be large and clear of the
// tree.
fn expect_close_up(tab: BrowserTab, size: Vec2, words: Str) {
  window = clearing_on(size).middle()
  for corner in [vec2(-18, -18), vec2(18, 18)] {
    hover_at(tab, canvas_pixel(window + corner))
    expect tab.has_text(css("#reading"), words)
  }

  panel = tab.bounding_box(css(".narration"))
  expect not grown(speck(window), 100).overlaps(panel)
  for bubble in tab.bounding_boxes(css(".bubble")) { expect not bubble.overlaps(panel) }
}

test "on any screen, close-ups keep clear of the tree" {
  set_time_limit(16m)
  (first, second) =
    each((sideways_phone, upright_phone), (upright_phone, laptop), (laptop, sideways_phone))
  (tab, _) = follow_goldfish_resized_to(first)
  tab.click("Family tree")
  seek(tab, 2000)
  expect_close_up(tab, first, "The baker suspects nothing.")

  seek(tab, 60_000)
  tab.click(row_showing("is hiding a second"))
  tab.click("Play")
  tab.click("Go to its birth")
  wait(8s)
  expect tab.value("Time") == "35474" and tab.is_visible("Play")
  expect chosen_row(tab) == "… is hiding a second goldfish. 1 / 1" and tab.count(css(".child")) == 0
  expect_close_up(tab, first, "is hiding a second goldfish")

  // The screen is turned round, and the keys then zoom in on the same window.
  resize_to(tab, second)
  wait(8s)
  expect_close_up(tab, second, "is hiding a second goldfish")
  tab.press_in(css("canvas"), "+")
  wait(8s)
  expect tab.has_text(css("#reading"), "is hiding a second goldfish")
  expect ending(tab) == 911_540
}

test "on any screen, Show all fits the whole city clear of the tree" {
  set_time_limit(16m)
  (size, city) = (each(supported_screens), City(1))
  ((tab, timeline), all) = (follow_goldfish_resized_to(size), city_in_clearing(size))
  for now in [911_540, 883_040] {
    seek(tab, now)
    tab.click("Family tree")
    wait(8s)
    tab.click("Show all")
    wait(8s)

    (panel, canvas) = (tab.bounding_box(css(".narration")), tab.bounding_box(css("canvas")))
    windows = city.plan.addresses.map(it => all.to_screen(window_center(it), size))
    expect windows
      .map(it => grown(speck(it), 4))
      .all(it => is_within(it, canvas) and not it.overlaps(panel))

    // The page's camera is that one, since it has the windows at either end in the same places.
    for home in [0, baker, city.home_at(399, 0) else panic("the waterfront is full")] {
      hover_at(tab, canvas_pixel(windows[home]))
      position = timeline.latest_heard(home, now) else panic("everybody has heard")
      expect tab.texts(css("#reading q")) == [sentence(timeline.tellings()[position].story, 13)]
      expect tab.has_text(
        css("#reading small"),
        " {timeline.rumour.ledger.chain_to(position).size - 1} retellings",
      )
    }

    tab.click("Close")
    tab.click("Follow the story")
  }
}

// One of the numbers that place the quote's tail, in pixels or radians.
fn tail_number(tab: BrowserTab, name: Str) -> F32? {
  value = style_of(tab, css("#overheard + .tail"), name)
  F32(try value.replace("px", "").replace("rad", "").to_float())
}

// The tail of the subject's outburst ends at their window's frame. Time is put back before the
// camera has had a frame in which to move.
fn find_subject(tab: BrowserTab, timeline: Timeline, zoom: F32) -> Vec2? {
  now = tab.value("Time")
  tab.type("Time", "{timeline.arrival().ends}")
  root = vec2(try tail_number(tab, "left"), try tail_number(tab, "top"))
  (length, angle) = (try tail_number(tab, "border-top-width"), try tail_number(tab, "rotate"))
  tab.type("Time", now)

  root + vec2(-angle.sin(), angle.cos()) * (length + 0.7 * zoom + 4)
}

fn words_on(tab: BrowserTab) -> List<BoundingBox> {
  tab.bounding_boxes(css(".narration, .controls, .zoom-corner button"))
}

// Expects the subject's window to be on the screen and clear of the words, and says where it is.
fn expect_in_sight(tab: BrowserTab, timeline: Timeline, size: Vec2, words: [BoundingBox]) -> Vec2 {
  (city, now) = (City(1), tab.value("Time").to_int() else panic("Time is a number"))
  share = if tab.count(css(".docked")) > 0 { clearing_on(size).frame() } else { size }
  zoom = Camera.whole_city(city.height(), share)
    .limit_zoom(director.shot(timeline, now, city, share).zoom)
  point = find_subject(tab, timeline, zoom) else panic("the outburst has a tail")

  // From afar, it's the ring round the window that has to be seen.
  window = grown(speck(point), max(zoom / 2, 11))
  expect is_within(window, tab.bounding_box(css("canvas")))
  expect words.filter(it => it.overlaps(window)) == []
  point
}

test "on a short screen, a subject at the summit or on the quay stays in sight" {
  set_time_limit(16m)
  (point, has_touch_screen, now, ends) = each(
    (vec2(435, 100), false, 520_000, 734_095),
    (vec2(450, 100), false, 300_000, 726_415),
    (vec2(600, 319), true, 500_000, 811_526),
  )
  (tab, city) = (open_city(has_touch_screen: has_touch_screen, size: sideways_phone), City(1))
  first = Camera.whole_city(city.height(), sideways_phone)
  subject = nearest_home(city, first.to_city(point, sideways_phone), first.reach())
    else panic("a window is there")
  spot = screen_pixel(point)
  if has_touch_screen { tap_at(tab, spot) } else { click_at(tab, spot) }
  tab.click("Let it slip")
  tab.click("Pause")
  seek(tab, now)
  expect ending(tab) == ends
  timeline = Timeline(city, subject, Story {}, 0)
  hover_at(tab, canvas_pixel(expect_in_sight(tab, timeline, sideways_phone, words_on(tab))))
  expect tab.texts(css("#reading")) == ["The baker suspects nothing."]
}

// The lowest or the highest home in a column of city 1.
fn end_of_column(column: Int, is_top: Bool) -> Home {
  city = City(1)
  homes = List.filled_by(city.height(), row => row).filter_map(row => city.home_at(column, row))
  (if is_top { homes.last() } else { homes.first() }) else panic("the column has homes")
}

test "whoever the subject is, the camera never settles with the words over their window" {
  set_time_limit(16m)
  (column, is_top, has_touch_screen, first_screen) = each(
    (190, true, true, sideways_phone),
    (230, true, false, sideways_phone),
    (200, false, true, upright_phone),
    (0, false, false, upright_phone),
    (399, true, true, sideways_phone),
  )
  (tab, subject) = (open_city(has_touch_screen: has_touch_screen), end_of_column(column, is_top))
  click_at(tab, home_window(subject))

  // The longest secret makes the form and the narration their largest.
  secret = Story { who: 11, deed: 10, amount: 22, thing: 6 }
  timeline = Timeline(City(1), subject, secret, 0)
  tab.type("Who", "lighthouse keeper")
  tab.type("Did what", "has invited round")
  tab.type("How many", "a second-hand")
  tab.type("Of what", "armadillo")
  resize_to(tab, first_screen)
  wait(8s)
  form = words_on(tab)
  tab.click("Let it slip")
  tab.click("Pause")
  _ = expect_in_sight(tab, timeline, first_screen, form)

  for size in supported_screens {
    resize_to(tab, size)
    for now in [200_000, timeline.arrival().ends, timeline.rumour.race_begins] {
      seek(tab, now)
      _ = expect_in_sight(tab, timeline, size, words_on(tab))
    }

    tab.press_in("Family tree", "enter")
    wait(8s)
    _ = expect_in_sight(tab, timeline, size, words_on(tab))
    tab.press_in("Close", "enter")
  }
}

test "the city doesn't jump when the viewer takes over, and then settles within its usual bounds" {
  set_time_limit(16m)
  (tab, city) = (open_city(size: sideways_phone), City(1))
  (subject, all) = (end_of_column(210, true), Camera.whole_city(city.height(), sideways_phone))
  (timeline, usual) =
    (Timeline(city, subject, Story {}, 0), all.to_screen(window_of(subject), sideways_phone))
  click_at(tab, screen_pixel(usual))
  tab.click("Let it slip")
  tab.click("Pause")
  seek(tab, timeline.rumour.race_begins - 1)
  followed = expect_in_sight(tab, timeline, sideways_phone, words_on(tab))

  drag_canvas(tab, vec2(700, 200), [vec2(20, 0)])
  expect tab.is_visible("Follow the story") and (followed - usual).length() > 30
  expect find_subject(tab, timeline, all.zoom) is some(point) and (point - followed).length() < 1

  wait(8s)
  expect find_subject(tab, timeline, all.zoom) is some(point) and (point - usual).length() < 1
}
