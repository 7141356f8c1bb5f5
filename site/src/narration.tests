import shading { vec2 }
import test_tabs { css, wait }
import ./camera { window_center }
import ./city { City }
import ./looking {
  city_in_clearing, follow_goldfish_resized_to, grown, is_within, open_city, seek, speck,
  start_goldfish_from_afar,
}
import ./pointing { canvas_pixel, drag_canvas, hover_at }
import ./samples { baker, laptop, sentence, supported_screens, window_of }

with test_tabs

test "the reveal keeps its Truth line in sight, and its list off the winning chain" {
  set_time_limit(16m)
  (size, city) = (each(supported_screens), City(1))
  ((tab, timeline), camera) = (follow_goldfish_resized_to(size), city_in_clearing(size))
  seek(tab, 911_540)

  narration = tab.bounding_box(css(".narration"))
  (truth, list) = (tab.bounding_boxes(css(".lineage dd"))[0], tab.bounding_box(css(".mishearings")))
  expect tab.texts(css(".lineage dt"))[0] == "Truth"
  expect is_within(truth, narration) and is_within(list, narration) and not truth.overlaps(list)
  expect tab.bounding_boxes(css(".mishearings dd")).last() is some(last)
    and is_within(last, grown(list, 1))
  for other in tab.bounding_boxes(css(".controls, .zoom-corner > *")) {
    expect not narration.overlaps(other)
  }

  for telling in timeline.winning_chain {
    point = camera.to_screen(window_center(city.address(telling.listener)), size)
    expect not grown(speck(point), 12).overlaps(narration)
  }

  // The page's camera is the one that was tried, since the baker is found where that one has him.
  bakers = camera.to_screen(window_of(baker), size)
  hover_at(tab, canvas_pixel(bakers))
  expect tab.texts(css("#reading q")) == [sentence(timeline.arrival().story, 13)]
}

test "the city stays put if it's dragged during the reveal" {
  set_time_limit(16m)
  (tab, _) = follow_goldfish_resized_to(laptop)
  seek(tab, 911_540)
  before = tab.bounding_boxes(css(".pin"))
  drag_canvas(tab, vec2(300, 100), [vec2(20, 0), vec2(20, 0)], pause: 2s)
  expect tab.is_visible("Follow the story") and before.size == 11
  for k, pin in tab.bounding_boxes(css(".pin")) { expect is_within(pin, grown(before[k], 1)) }
}

test "every pin's number can be read, and each is on its window or has a line to it" {
  set_time_limit(16m)
  (size, city) = (each(supported_screens), City(1))
  ((tab, timeline), camera) = (follow_goldfish_resized_to(size), city_in_clearing(size))
  seek(tab, 911_540)
  expect tab.texts(css(".pin")) == List.filled_by(11, k => "{k + 1}")

  pins = tab.bounding_boxes(css(".pin"))
  words = tab.bounding_boxes(css(".narration, .controls, .zoom-corner > *"))
  var leaders = tab.bounding_boxes(css(".leader"))
  expect leaders.size >= 2
  for k, (_, telling) in timeline.turning_points(timeline.winning_chain.size) {
    expect is_within(pins[k], tab.bounding_box(css("canvas")))
    for other in words + pins[..k] { expect not pins[k].overlaps(other) }

    window = speck(camera.to_screen(window_center(city.address(telling.listener)), size))
    if grown(pins[k], -8).overlaps(window) { continue }

    leader = grown(leaders.remove(0), 1)
    expect leader.overlaps(window) and leader.overlaps(grown(pins[k], -8))
    expect pins.all(pin => not pin.overlaps(window))
  }

  expect leaders.is_empty()
}

test "the list stays short if the viewer has kept the camera, and still shows the truth" {
  set_time_limit(16m)
  tab = open_city()
  _ = start_goldfish_from_afar(tab)
  seek(tab, 911_540)
  list = tab.bounding_box(css(".lineage"))
  expect list.height <= 168.0 and tab.count(css(".mishearings dd")) == 11
  expect is_within(tab.bounding_boxes(css(".lineage dd"))[0], grown(list, 1))
}
