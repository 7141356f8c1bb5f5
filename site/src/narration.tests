import shading { vec2 }
import test_tabs { css, wait }
import ./camera { window_center }
import ./city { City }
import ./looking { city_in_clearing, follow_on, grown, is_within, screens, seek, speck }

with test_tabs

test "the reveal keeps its Truth line in sight, and its list off the winning chain" {
  set_time_limit(16m)
  (size, city) = (screens[each(0..3)], City(1))
  ((tab, timeline), camera) = (follow_on(size), city_in_clearing(size))
  seek(tab, 911_540)

  narration = tab.bounding_box(css(".narration"))
  (truth, list) = (tab.bounding_boxes(css(".lineage dd"))[0], tab.bounding_box(css(".mishearings")))
  expect tab.texts(css(".lineage dt"))[0] == "Truth"
  expect is_within(truth, narration) and is_within(list, narration) and not truth.overlaps(list)
  expect tab.bounding_boxes(css(".mishearings dd")).last() is some(last)
    and is_within(last, grown(list, 1))
  for other in tab.bounding_boxes(css(".controls, .zoom-corner > *")) {
    expect not narration.overlaps(other)
  }

  for telling in timeline.winning_chain {
    point = camera.to_screen(window_center(city.address(telling.listener)), size)
    expect not grown(speck(point), 12).overlaps(narration)
  }

  // The page's camera is the one that was tried, since the baker is found where that one has him.
  bakers = camera.to_screen(looking.window_of(looking.baker), size)
  tab.point_at(css("canvas"), F64(bakers.x), F64(bakers.y))
  expect tab.texts(css("#reading q")) == [looking.sentence(timeline.arrival().story, 13)]
}

test "the city stays put if it's dragged during the reveal" {
  set_time_limit(16m)
  (tab, _) = follow_on(vec2(1280, 760))
  seek(tab, 911_540)
  before = tab.bounding_boxes(css(".pin"))
  tab.point_at(css("canvas"), 300.0, 100.0)
  tab.pointer_down()
  for x in [320.0, 340.0] {
    tab.point_at(css("canvas"), x, 100.0)
    wait(2s)
  }

  tab.pointer_up()
  expect tab.is_visible("Follow the story") and before.size == 11
  for k, pin in tab.bounding_boxes(css(".pin")) { expect is_within(pin, grown(before[k], 1)) }
}
