import random { Rng }
import shading { Vec2, vec2 }
import test_tabs { BrowserTab, css, role, wait }
import ./looking {
  center_of, ending, follow_goldfish_on_laptop, follow_goldfish_resized_to, grown, open_city, seek,
  speck, start_goldfish_from_afar,
}
import ./pointing { click_at, home_window, hover_at, screen_pixel, tap_at }
import ./samples { laptop, sideways_phone, supported_screens, upright_phone }
import ./tree { chosen_row }

with test_tabs

// The page gets enough frames for its camera to move in the gap.
fn click_again(tab: BrowserTab, gap: Duration) {
  tab.set_frame_rate(25)
  wait(gap)
  tab.pointer_down()
  tab.pointer_up()
  tab.set_frame_rate(5)
}

fn double_click(tab: BrowserTab, point: Vec2, gap: Duration) {
  click_at(tab, screen_pixel(point))
  click_again(tab, gap)
}

test "a double click on a row chooses its branch, and starts no tuba behind it" {
  set_time_limit(16m)
  tab = follow_goldfish_on_laptop(60_000)
  tab.click("Family tree")
  wait(8s)
  double_click(tab, vec2(952, 424), each(80ms, 300ms))
  expect chosen_row(tab) == "… has borrowed a second goldfish. 37 / 37"
  expect ending(tab) == 911_540 and tab.is_focused("Branches")

  seek(tab, 911_540)
  expect tab.texts(css(".tally span")) == ["40,000 of 40,000 homes", "329 versions"]
}

test "a double click chooses the window that it began on, and one on New secret chooses none" {
  set_time_limit(16m)
  (tab, gap) = (open_city(size: laptop), each(80ms, 300ms))
  double_click(tab, vec2(195, 482), gap)
  expect tab.texts(css(".composer span")) == ["on the thirteenth floor"]

  tab.click("Let it slip")
  wait(2s)
  double_click(tab, center_of(tab.bounding_box("New secret")), gap)
  expect tab.is_visible("Choose a window, and give its tenant a small secret.")
  expect tab.count(css(".composer")) == 0
}

test "a double click starts one tuba though the camera moves, and a click elsewhere starts another" {
  set_time_limit(16m)
  tab = follow_goldfish_on_laptop(60_000)
  tab.click("Play")
  wait(2s)
  hover_at(tab, screen_pixel(vec2(1000, 500)))
  expect tab.has_text(css("#reading"), "Click to start")
  click_at(tab, screen_pixel(vec2(1000, 500)))
  with_one = ending(tab)
  expect tab.texts(css("#reading")) == ["Hasn’t heard a thing."] and with_one != 911_540

  click_again(tab, each(80ms, 300ms))
  expect ending(tab) == with_one

  hover_at(tab, screen_pixel(vec2(1000, 450)))
  expect tab.has_text(css("#reading"), "Click to start")
  click_at(tab, screen_pixel(vec2(1000, 450)))
  expect tab.texts(css("#reading")) == ["Hasn’t heard a thing."] and ending(tab) != with_one
}

// All that a press could change, except for the camera.
fn state_of(tab: BrowserTab) -> List<Text> {
  var state = tab.texts(css(".narration, .controls, [aria-selected=true]"))
  for selector in ["select:open", "select:focus", "input:focus", "button:focus", "canvas:focus"] {
    if tab.count(css(selector)) > 0 { state.push(selector) }
  }

  if tab.is_visible("Time") {
    state += [tab.value("Time"), "{ending(tab) else 0}", tab.name_of(css(".controls .icon"))]
  }

  state
}

// Most of these are on a button or a row, and the others are anywhere.
fn any_point(tab: BrowserTab, size: Vec2, edit rng: Rng) -> Vec2 {
  selector = if rng.below(3) == 0 { "canvas" } else { "button, [role=treeitem]" }
  boxes = tab.bounding_boxes(css(selector))
  box = boxes[rng.below(boxes.size)]
  point = vec2(F32(box.x + box.width * rng.float()), F32(box.y + box.height * rng.float()))
  point.max(vec2(1, 1)).min(size - 1)
}

fn counts_every_press(tab: BrowserTab, point: Vec2) -> Bool {
  buttons = ["Zoom in", "Zoom out", "Another secret", "Another city", "Play", "Pause"]
  (buttons.map(name => role(:button, name)) + [css("select, input")])
    .filter(target => tab.is_visible(target))
    .flat_map(target => tab.bounding_boxes(target))
    .any(box => box.overlaps(grown(speck(point), 1)))
}

test "wherever a double click falls, its second click changes nothing" {
  set_time_limit(16m)
  seed = each(0..3)
  size = supported_screens[seed]
  tab = open_city(size: size)
  var rng = random.new(seed), shown = Set<Str>()
  for _ in 0..70 {
    point = any_point(tab, size, edit rng)
    if counts_every_press(tab, point) { continue }

    click_at(tab, screen_pixel(point))
    wait([80ms, 300ms, 480ms][rng.below(3)])
    before = state_of(tab)
    click_at(tab, screen_pixel(point))
    expect state_of(tab) == before

    for part in [".composer", ".lineage", ".family", "h1:not(.small)"] {
      if tab.count(css(part)) > 0 { shown.add(part) }
    }

    if tab.is_visible("Time") and ending(tab) is some(ends) {
      tab.type("Time", "{rng.below(ends)}")
    }

    wait(600ms)
  }

  // The walk has been through the form, a rumour, its tree and the first screen.
  expect shown.size == 4
}

test "a double click on a row doesn't choose the row that takes its place" {
  set_time_limit(16m)
  (tab, _) = follow_goldfish_resized_to(sideways_phone)
  seek(tab, 609_061)
  tab.click("Family tree")
  for _ in 0..6 {
    wait(1s)
    click_at(tab, screen_pixel(center_of(tab.bounding_box("Branches")) + vec2(0, 70)))
    wait(300ms)
    chosen = chosen_row(tab)
    click_again(tab, 80ms)
    expect chosen_row(tab) == chosen
  }

  // The first clicks have led down to a grandchild of the truth.
  expect tab.count(css("[role=treeitem]:not(.child)")) == 3
}

test "a double click on Family tree opens it, and one on Watch again plays" {
  set_time_limit(16m)
  tab = follow_goldfish_on_laptop(60_000)
  double_click(tab, center_of(tab.bounding_box("Family tree")) + vec2(30, 0), 150ms)
  expect tree.is_open(tab)

  seek(tab, 911_540)
  double_click(tab, center_of(tab.bounding_box("Watch again")), 150ms)
  expect tab.is_visible("Pause")
}

test "buttons that are pressed again and again count every press" {
  set_time_limit(16m)
  tab = open_city(size: laptop)

  // Seven presses take the camera from the whole city to its closest, and six don't.
  for (presses, can_zoom_in) in [(6, true), (7, false)] {
    for _ in 0..presses { tab.click("Zoom in") }
    wait(8s)
    expect tab.is_enabled("Zoom in") == can_zoom_in
    tab.click("Show all")
  }

  for (button, next) in [("Another city", "Choose one for me"), ("Another secret", "Let it slip")] {
    var offers = Set<Text>()
    hover_at(tab, screen_pixel(center_of(tab.bounding_box(button))))
    for _ in 0..3 {
      click_again(tab, 80ms)
      offers.add(tab.address() + tab.texts(css(".controls"))[0])
    }

    expect offers.size == 3
    tab.click(next)
  }

  double_click(tab, center_of(tab.bounding_box("Pause")), 80ms)
  expect tab.is_visible("Pause")
}

test "a click is a new one after half a second, or once the mouse has done more than tremble" {
  set_time_limit(16m)
  tab = open_city(size: laptop)
  cases: List<(List<F32>, Duration, Bool)> = [
    ([], 490ms, false),
    ([], 510ms, true),
    ([2], 100ms, false),
    ([6], 100ms, true),
    ([20, 0], 100ms, true),
  ]

  for (moves, gap, is_new) in cases {
    tab.press_in("Choose one for me", "enter")
    point = center_of(tab.bounding_box("Another window"))
    wait(8s)
    click_at(tab, screen_pixel(point))
    for across in moves { hover_at(tab, screen_pixel(point + vec2(across, 0))) }
    click_again(tab, gap)
    expect (moves, gap, tab.count(css(".composer")) == 1) == (moves, gap, is_new)
    if is_new { tab.press_in("Another window", "enter") }
  }
}

test "a click acts on the window that it came down on, though the camera moves before it's let go" {
  set_time_limit(16m)
  tab = open_city(size: laptop)
  tab.click("Zoom in")
  hover_at(tab, screen_pixel(vec2(195, 482)))
  tab.pointer_down()
  wait(400ms)
  tab.pointer_up()
  expect tab.texts(css(".composer span")) == ["on the thirteenth floor"]
}

test "the tap that chooses a window leaves the form waiting, and the next tap lets it slip" {
  set_time_limit(16m)
  (point, floor) =
    each((vec2(600, 319), "second"), (vec2(250, 319), "second"), (vec2(192, 247), "thirteenth"))
  tab = open_city(has_touch_screen: true, size: sideways_phone)
  tap_at(tab, screen_pixel(point))
  expect tab.texts(css(".composer span")) == ["on the {floor} floor"]
  expect tab.count(css("select:open, select:focus")) == 0

  // The first of those points is on the button, and the finger needn't move.
  button = tab.bounding_box("Let it slip")
  tap_at(tab, screen_pixel(if button.overlaps(speck(point)) { point } else { center_of(button) }))
  expect tab.texts(css(".lineage q"))
    == ["The baker on the {floor} floor has bought a second goldfish."]
}

test "wherever the form will appear, a tap there does just what a click does" {
  set_time_limit(16m)
  size = each(sideways_phone, upright_phone)
  (clicked, tapped) =
    (open_city(has_touch_screen: true, size: size), open_city(has_touch_screen: true, size: size))
  buttons = tapped.bounding_box(css(".controls"))
  tapped.tap("Choose one for me")
  parts = tapped.bounding_boxes(css(".composer :is(select, button)"))
  tapped.press_in("Another window", "enter")
  wait(10s)

  var count = 0
  for part in parts {
    for corner in [vec2(3, 3), vec2(F32(part.width) - 3, 3)] {
      point = vec2(F32(part.x), F32(part.y)) + corner
      if grown(buttons, 12).overlaps(speck(point)) { continue }

      click_at(clicked, screen_pixel(point))
      tap_at(tapped, screen_pixel(point))
      expect tapped.texts(css(".narration, .composer span"))
        == clicked.texts(css(".narration, .composer span"))
      expect tapped.count(css("select:open, select:focus")) == 0
      if tapped.count(css(".composer")) == 0 { continue }

      expect tapped.value("Who") == tapped.value("Of what") == "0"
      count += 1
      for tab in [clicked, tapped] { tab.press_in("Another window", "enter") }
    }
  }

  expect count >= 4
}

test "a tap never chooses a row that has moved under the finger" {
  set_time_limit(16m)
  tab = open_city(has_touch_screen: true)
  _ = start_goldfish_from_afar(tab)
  seek(tab, 60_000)
  tab.tap("Family tree")
  tab.finger_down(tree.row_showing("is hiding a second"), 100.0, 12.0)
  tab.type("Time", "609061")
  expect tree.rows(tab)[1].starts_with("… has borrowed a second goldfish.")
  tab.finger_up()
  expect not chosen_row(tab).contains("has borrowed")
}

test "two taps on a dark window start its tuba, however quick or slow" {
  set_time_limit(16m)
  tab = open_city(has_touch_screen: true)
  _ = start_goldfish_from_afar(tab)
  seek(tab, 60_000)
  for k, gap in [0ms, 80ms, 300ms, 600ms, 5s] {
    window = home_window(21_000 + 1000 * k)
    tap_at(tab, window)
    expect tab.has_text(css("#reading"), "Tap again to start")
    wait(gap)
    tap_at(tab, window)
    expect tab.texts(css("#reading")) == ["Hasn’t heard a thing."]
  }
}
