import shading { Vec2, vec2 }
import test_tabs { BoundingBox, BrowserTab, TestColor, css }
import ./camera { Camera, nearest_home }
import ./city { City }
import ./director
import ./looking {
  city_in_clearing, clearing_on, color_at, follow_goldfish_on_laptop, follow_goldfish_resized_to,
  grown, hue_error, look, open_city, seek, show_whole_city, speck, start_goldfish_from_afar,
  style_of,
}
import ./pointing { canvas_pixel, city_point, drag_canvas, home_window, hover_at, window_from_afar }
import ./samples {
  baker, bakers_floor, default_screen, laptop, sentence, sideways_phone, supported_screens,
  whole_city, window_of,
}
import ./story

with test_tabs

test "pointing at a window reads its version" {
  set_time_limit(16m)
  tab = open_city()
  tellings = start_goldfish_from_afar(tab).rumour.ledger.tellings
  seek(tab, tellings[20_000].ends + 10_000)

  for position in [0, 1, 9000, 20_000] {
    hover_at(tab, home_window(tellings[position].listener))
    expect tab.texts(css("#reading q")) == [sentence(tellings[position].story, bakers_floor())]
  }

  hover_at(tab, home_window(tellings[0].listener))
  expect tab.texts(css("#reading small")) == ["Saw it with their own eyes."]
  hover_at(tab, home_window(tellings[1].listener))
  expect tab.texts(css("#reading small"))
    == ["Heard over the balcony, 1 retelling from the start. True details: 5 of 5."]
  hover_at(tab, home_window(tellings[39_000].listener))
  expect tab.has_text(css("#reading"), "Hasn’t heard a thing.")
  hover_at(tab, home_window(baker))
  expect tab.texts(css("#reading")) == ["The baker suspects nothing."]
  hover_at(tab, city_point(vec2(380, -170)))
  expect tab.count(css("#reading")) == 0
}

test "a bubble says how its home heard, after how many retellings, and how much is true" {
  set_time_limit(16m)
  tab = follow_goldfish_on_laptop(60_000)
  show_whole_city(tab)
  for (home, words) in [
    (20_020, "Heard by a banging on the pipes, 6 retellings from the start. True details: 5 of 5."),
    (
      20_014,
      "Heard from someone on the walkway, 6 retellings from the start. True details: 5 of 5.",
    ),
    (25_830, "Heard down a tin-can telephone, 10 retellings from the start. True details: 4 of 5."),
  ] {
    hover_at(tab, window_from_afar(home, laptop))
    expect tab.texts(css("#reading small")) == [words]
  }
}

test "a window in the top row of the close-up can be read" {
  set_time_limit(16m)
  (tab, close) = (open_city(), director.close_up(baker, City(1), default_screen))
  _ = start_goldfish_from_afar(tab)
  tab.click("Follow the story")
  seek(tab, 2000)

  hover_at(tab, city_point(window_of(baker) + vec2(-2, -3), camera: close))
  expect tab.texts(css("#reading span")) == ["Hasn’t heard a thing."]
}

// Points all round the picture, just inside its edges.
fn rim() -> List<Vec2> {
  (across, down) = (default_screen.x - 4, default_screen.y - 4)
  List
    .filled_by(7, k => F32(k) / 6)
    .flat_map(way => [vec2(way, 0), vec2(way, 1), vec2(0, way), vec2(1, way)])
    .map(place => place * vec2(across, down) + 2)
}

test "however little of a window is in sight, its version can be read, and doesn't hide it" {
  set_time_limit(16m)
  (tab, city) = (open_city(), City(1))
  timeline = start_goldfish_from_afar(tab)
  (now, screen) = (timeline.arrival().ends, default_screen)
  var close = director.close_up(baker, city, screen)
  tab.click("Follow the story")
  seek(tab, now)

  // Each drag cuts the windows at the edges in a different place.
  for _ in 0..3 {
    for point in rim() {
      home = nearest_home(city, close.to_city(point, screen), 0.6) else continue
      heard = timeline.latest_heard(home, now) else panic("everybody has heard")
      hover_at(tab, canvas_pixel(point))
      expect tab.texts(css("#reading q"))
        == [sentence(timeline.tellings()[heard].story, city.floor_of(baker))]

      (box, middle) = (
        tab.bounding_box(css("#reading")),
        close.to_screen(window_center(city.address(home)), screen),
      )
      expect box.x >= 0.0 and box.x + box.width <= F64(screen.x)
      expect box.y >= 0.0 and box.y + box.height <= F64(screen.y)
      expect not box.overlaps(speck(middle))
    }

    drag_canvas(tab, vec2(400, 300), [vec2(26, 26)])
    close.center -= vec2(26, 26) / close.zoom
  }
}

test "a window reads out a version only once it has heard it to the end" {
  set_time_limit(16m)
  tab = open_city()
  rumour = start_goldfish_from_afar(tab).rumour
  tellings = rumour.ledger.tellings
  again = tellings[rumour.arrival + 1]
  own = tellings
    .filter(it => it.listener == again.listener and it.ends < again.ends)
    .sorted_by(it => it.ends)
  (first, previous) = (own[0], own[own.size - 1])
  expect previous.story != again.story

  hover_at(tab, home_window(again.listener))
  seek(tab, first.ends - 1)
  expect tab.has_text(css("#reading"), "Hasn’t heard a thing.")
  for (now, telling) in [(first.ends, first), (again.ends - 1, previous), (again.ends, again)] {
    seek(tab, now)
    expect tab.texts(css("#reading q")) == [sentence(telling.story, bakers_floor())]
  }
}

test "the first whisper, the last telling and the subject's outburst are overheard" {
  set_time_limit(16m)
  tab = open_city()
  arrival = start_goldfish_from_afar(tab).arrival()
  seek(tab, 2000)
  expect tab.texts(css("#overheard")) == [sentence(story.Story {}, bakers_floor())]

  seek(tab, arrival.ends - 1)
  heard = sentence(arrival.story, bakers_floor())
  expect tab.texts(css("#overheard > *")) == ["“Have you heard about upstairs?”", heard]

  seek(tab, arrival.ends)
  expect tab.texts(css("#overheard")) == [outburst(arrival.story)]
  expect tab.texts(css(".lineage q")).last() == heard

  (bubble, window) =
    (tab.bounding_box(css("#overheard")), whole_city().to_screen(window_of(baker), default_screen))
  tail = tab.bounding_box(css("#overheard + .tail"))
  expect (tail.x + tail.width / 2.0 - F64(window.x)).abs() < 2.0
  expect bubble.x < tail.x < bubble.x + bubble.width
  expect 0.0 < F64(window.y) - bubble.y - bubble.height < 20.0
}

// Reads a colour such as "rgb(136, 252, 221)".
fn color_in(text: Str) -> TestColor? {
  levels = try text.strip_prefix("rgb(")?.strip_suffix(")")
  [r, g, b] = levels.split(',').list().filter_map(it => it.trim().to_int()) else return none
  TestColor { r, g, b }
}

test "a false story is gold in neither its lamp nor its words" {
  set_time_limit(16m)
  tab = open_city()
  _ = start_goldfish_from_afar(tab)
  for (home, now) in [(11_915, 58_286), (18_936, 499_281)] {
    // The pointer is kept in the sky, so that its thread doesn't cover the lamp.
    hover_at(tab, city_point(vec2(380, -170)))
    seek(tab, now)
    look(tab)
    expect hue_error(color_at(tab, whole_city(), window_of(home)), 40) >= 20

    hover_at(tab, home_window(home))
    expect color_in(style_of(tab, css("#reading q"), "color")) is some(color)
      and hue_error(color, 40) >= 20
  }
}

fn expect_no_overlap(tab: BrowserTab) {
  boxes = tab.bounding_boxes(css(".narration, .bubble"))
  for k, box in boxes {
    for other in boxes[..k] { expect not box.overlaps(other) }
  }
}

test "the first quote keeps clear of the baker's bubble" {
  set_time_limit(16m)
  (tab, _) = follow_goldfish_resized_to(laptop)
  seek(tab, 0)
  hover_at(tab, canvas_pixel(vec2(640, 380)))
  seek(tab, 2000)
  expect tab.texts(css("#reading")) == ["The baker suspects nothing."]
  expect tab.is_visible(css("#overheard"))
  expect_no_overlap(tab)
}

test "on a short screen, the quotes keep clear of the narration" {
  set_time_limit(16m)
  (tab, timeline) = follow_goldfish_resized_to(sideways_phone)
  for (now, words) in [
    (2000, "a second goldfish"),
    (883_039, "“Have you heard about upstairs?”"),
    (883_040, outburst(timeline.arrival().story)[..]),
  ] {
    seek(tab, now)
    expect tab.texts(css(".bubble")) is [quote] and quote.contains(words)
    expect_no_overlap(tab)
  }
}

// The bubble is wholly on the screen and off its window, and its tail leads from it to the window.
fn expect_pointing(tab: BrowserTab, id: Str, window: Vec2, camera: Camera, size: Vec2) {
  (box, tail) = (tab.bounding_box(css("#{id}")), tab.bounding_box(css("#{id} + .tail")))
  middle = speck(camera.to_screen(window, size))
  expect box.x >= 0.0 and box.x + box.width <= F64(size.x)
  expect box.y >= 0.0 and box.y + box.height <= F64(size.y)
  expect not box.overlaps(middle)
  expect grown(tail, 1).overlaps(box) and grown(tail, 0.7 * camera.zoom + 8).overlaps(middle)
}

// On a short screen, the scandal's narration would reach the baker's window, which slides down to
// leave six pixels between them.
fn below_narration(shot: Camera, narration: BoundingBox, size: Vec2) -> Camera {
  window = grown(speck(shot.to_screen(window_of(baker), size)), shot.zoom / 2)
  if not grown(narration, 6).overlaps(window) { return shot }

  down = (narration.y + narration.height).ceil() + 6.0 - window.y.floor()
  Camera { ..shot, center: shot.center - vec2(0, F32(down)) / shot.zoom }
}

test "on any screen, wherever the pointer is, bubbles keep apart and point to their windows" {
  set_time_limit(16m)
  (size, city) = (each(supported_screens), City(1))
  ((tab, timeline), is_tree_open) = (follow_goldfish_resized_to(size), each(false, true))
  if is_tree_open { tab.click("Family tree") }
  arrival = timeline.arrival()
  spreading = timeline.highlight_at(60_000) else panic("nothing is quoted")

  moments: List<(Int, Home?)> = [
    (2000, some(timeline.tellings()[0].listener)),
    (60_000, some(spreading.listener)),
    (arrival.ends - 1, some(baker)),  // The teller isn't next door.
    (arrival.ends, some(baker)),
    (timeline.ends, none),
  ]

  for (now, quoted_home) in moments {
    quoted = quoted_home.map(home => window_center(city.address(home)))
    seek(tab, now)
    camera = if is_tree_open {
      clearing = clearing_on(size)
      director.shot(timeline, now, city, clearing.frame())
        .shifted_to(clearing.middle(), size)
        .kept_within(city_in_clearing(size), size)
    } else if now == timeline.ends {
      city_in_clearing(size)
    } else {
      shot = director.shot(timeline, now, city, size)
        .kept_within(Camera.whole_city(city.height(), size), size)
      below_narration(shot, tab.bounding_box(css(".narration")), size)
    }

    out_of_reach = tab.bounding_boxes(
      css(".controls, .zoom-corner > *, .lineage, #tree-button, .narration:has(.family)")
    )

    for k in 0..25 {
      point = (vec2(F32(k % 5), F32(k / 5)) * 0.24 + 0.02) * size
      if out_of_reach.any(box => box.overlaps(grown(speck(point), 2))) { continue }
      home = nearest_home(city, camera.to_city(point, size), 0.45) else continue

      hover_at(tab, canvas_pixel(point))
      expect_no_overlap(tab)
      expect_pointing(tab, "reading", window_center(city.address(home)), camera, size)
      if quoted is some(window) and camera.has_in_sight(window, size) {
        expect_pointing(tab, "overheard", window, camera, size)
      }
    }
  }
}
