import shading { vec2 }
import test_tabs { css }
import ./camera { window_center }
import ./city { City }
import ./looking {
  center_of, city_in_clearing, follow_goldfish_on_laptop, follow_goldfish_resized_to, grown,
  is_within, seek, speck, style_of,
}
import ./samples { supported_screens }

with test_tabs

test "every pin's number can be read, and each is on its window or has a line to it" {
  set_time_limit(16m)
  (size, city) = (each(supported_screens), City(1))
  ((tab, timeline), camera) = (follow_goldfish_resized_to(size), city_in_clearing(size))
  seek(tab, 911_540)
  expect tab.texts(css(".pin")) == List.filled_by(11, k => "{k + 1}")

  pins = tab.bounding_boxes(css(".pin"))
  words = tab.bounding_boxes(css(".narration, .controls, .zoom-corner > *"))
  var leaders = tab.bounding_boxes(css(".leader"))
  expect leaders.size >= 2
  for k, (_, telling) in timeline.turning_points(timeline.winning_chain.size) {
    expect is_within(pins[k], tab.bounding_box(css("canvas")))
    for other in words + pins[..k] { expect not pins[k].overlaps(other) }

    window = speck(camera.to_screen(window_center(city.address(telling.listener)), size))
    if grown(pins[k], -8).overlaps(window) { continue }

    leader = grown(leaders.remove(0), 1)
    expect leader.overlaps(window) and leader.overlaps(grown(pins[k], -8))
    expect pins.all(pin => not pin.overlaps(window))
  }

  expect leaders.is_empty()
}

test "pins keep their places, and each is the colour of the mishearing that has its number" {
  set_time_limit(16m)
  tab = follow_goldfish_on_laptop(911_540)
  middles = tab.bounding_boxes(css(".pin")).map(center_of)
  expect [1, 5, 11].map(number => middles[number - 1])
    == [vec2(135, 435), vec2(310, 314), vec2(540, 205)]

  expect style_of(tab, css(".pin", text: "1"), "background-color") == "rgb(252, 163, 136)"
  for number in 1..=11 {
    color = style_of(tab, css(".pin", text: "{number}"), "background-color")
    expect color == style_of(tab, css(".mishearings dd:nth-of-type({number}) q"), "color")
  }
}
