import shading { vec2 }
import test_tabs { css, wait }
import ./camera { Camera, nearest_home, window_center }
import ./city { City }
import ./looking {
  city_in_clearing, follow_goldfish_on_laptop, follow_goldfish_resized_to, grown, is_within,
  open_city, seek, speck, start_goldfish_from_afar,
}
import ./pointing { canvas_pixel, click_at, drag_canvas, hover_at }
import ./samples { baker, laptop, sentence, supported_screens, window_of }

with test_tabs

test "the caption changes at just the moment that each of the last acts begins" {
  set_time_limit(16m)
  tab = follow_goldfish_on_laptop(0)
  for (now, caption) in [
    (874_039, "Only one window is still dark. Somebody really ought to tell the baker."),
    (874_040, "Here comes someone now."),
    (883_039, "Here comes someone now."),
    (895_039, "The baker is scandalised, and simply has to tell the neighbours."),
    (895_040, "And this is how it got there."),
  ] {
    seek(tab, now)
    expect tab.texts(css(".narration [role=status]")) == [caption]
  }
}

test "the narration keeps to the other half of town from the subject" {
  set_time_limit(16m)
  (pixel, home, column, is_on_right) =
    each((vec2(640, 380), 20_110, 199, true), (vec2(640, 450), 16_688, 200, false))
  (tab, city) = (open_city(size: laptop), City(1))
  first = Camera.whole_city(city.height(), laptop)
  expect nearest_home(city, first.to_city(pixel, laptop), first.reach()) == home
  expect city.address(home).column == column

  click_at(tab, canvas_pixel(pixel))
  box = tab.bounding_box(css(".narration"))
  expect box.y == 16.0
  expect if is_on_right { box.x + box.width == 1264.0 } else { box.x == 16.0 }
}

test "the reveal keeps its Truth line in sight, and its list off the winning chain" {
  set_time_limit(16m)
  (size, city) = (each(supported_screens), City(1))
  ((tab, timeline), camera) = (follow_goldfish_resized_to(size), city_in_clearing(size))
  seek(tab, 911_540)

  narration = tab.bounding_box(css(".narration"))
  (truth, list) = (tab.bounding_boxes(css(".lineage dd"))[0], tab.bounding_box(css(".mishearings")))
  expect tab.texts(css(".lineage dt"))[0] == "Truth"
  expect is_within(truth, narration) and is_within(list, narration) and not truth.overlaps(list)
  expect tab.bounding_boxes(css(".mishearings dd")).last() is some(last)
    and is_within(last, grown(list, 1))
  for other in tab.bounding_boxes(css(".controls, .zoom-corner > *")) {
    expect not narration.overlaps(other)
  }

  for telling in timeline.winning_chain {
    point = camera.to_screen(window_center(city.address(telling.listener)), size)
    expect not grown(speck(point), 12).overlaps(narration)
  }

  // The page's camera is the one that was tried, since the baker is found where that one has him.
  bakers = camera.to_screen(window_of(baker), size)
  hover_at(tab, canvas_pixel(bakers))
  expect tab.texts(css("#reading q")) == [sentence(timeline.arrival().story, 13)]
}

test "the city stays put if it's dragged during the reveal" {
  set_time_limit(16m)
  (tab, _) = follow_goldfish_resized_to(laptop)
  seek(tab, 911_540)
  before = tab.bounding_boxes(css(".pin"))
  drag_canvas(tab, vec2(300, 100), [vec2(20, 0), vec2(20, 0)], pause: 2s)
  expect tab.is_visible("Follow the story") and before.size == 11
  for k, pin in tab.bounding_boxes(css(".pin")) { expect is_within(pin, grown(before[k], 1)) }
}

test "the list stays short if the viewer has kept the camera, and still shows the truth" {
  set_time_limit(16m)
  tab = open_city()
  _ = start_goldfish_from_afar(tab)
  seek(tab, 911_540)
  list = tab.bounding_box(css(".lineage"))
  expect list.height <= 168.0 and tab.count(css(".mishearings dd")) == 11
  expect is_within(tab.bounding_boxes(css(".lineage dd"))[0], grown(list, 1))
}
