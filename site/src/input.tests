// What the mouse, a finger and Enter do. Clicks come first, then Enter, taps and double clicks.
import random { Rng }
import shading { Vec2, vec2 }
import test_tabs { BrowserTab, css, role, wait }
import ./city { City }
import ./director
import ./genealogy
import ./looking {
  center_of, city_in_clearing, ending, follow_goldfish_on_laptop, follow_goldfish_resized_to, grown,
  is_within, open_city, seek, show_whole_city, speck, start_goldfish_from_afar,
}
import ./network { Home }
import ./pointing {
  canvas_pixel, city_point, click_at, home_window, hover_at, screen_pixel, tap_at,
}
import ./samples {
  baker, default_screen, laptop, sideways_phone, supported_screens, upright_phone, whole_city,
  window_of,
}
import ./timeline { Timeline }
import ./tree { chosen_row, is_open, row_showing, rows }
import ./tuba { Tuba }

with test_tabs

// Two homes that are still dark at 60,000. A tuba at either changes when the rumour ends.
const one_home: Home = 21_000
const another_home: Home = 15_000

// A home that's alone in its branch at 60,000.
const hundred: Home = 11_915

fn ending_with_tuba(quiet: Timeline, home: Home, begins: Int) -> Int {
  ends = quiet.with_tuba(Tuba { player: home, begins }, City(1)).ends
  expect ends != quiet.ends
  ends
}

// Clicks

test "one tap chooses the subject, and a click or Enter starts a tuba at once" {
  set_time_limit(16m)
  tab = open_city(has_touch_screen: true)
  tap_at(tab, home_window(baker))
  tab.tap("Let it slip")
  tab.tap("Pause")
  tab.press_in(css("canvas"), "0")
  seek(tab, 60_000)
  expect ending(tab) == 911_540

  expect tab.has_text(css("#reading"), "tuba")
  tab.press_in(css("canvas"), "enter")
  expect tab.texts(css("#reading")) == ["Hasn’t heard a thing."]

  hover_at(tab, home_window(one_home))
  expect tab.has_text(css("#reading"), "Click to start")
  click_at(tab, home_window(one_home))
  expect tab.texts(css("#reading")) == ["Hasn’t heard a thing."]
}

test "a click or Enter on a lit window opens its branch, as its bubble says" {
  set_time_limit(16m)
  tab = open_city()
  _ = start_goldfish_from_afar(tab)
  seek(tab, 60_000)
  for is_by_key in [false, true] {
    hover_at(tab, home_window(hundred))
    if is_by_key {
      tab.focus(css("canvas"))
      expect tab.texts(css("#reading .hint")) == ["Click or press Enter to open its family tree."]
      tab.press("enter")
    } else {
      expect tab.texts(css("#reading .hint")) == ["Click to open its family tree."]
      click_at(tab, home_window(hundred))
    }

    expect rows(tab) == [
      "… has bought a second goldfish. 262 / 738",
      "… is hiding a second goldfish. 133 / 150",
      "… is hiding a hundred goldfish. 1 / 1",
    ]
    expect chosen_row(tab) == rows(tab)[2]
    expect tab.texts(css("[aria-selected=true] mark")) == ["a hundred"]
    tab.click("Close")
  }

  expect ending(tab) == 911_540
}

test "the subject's window opens nothing until they've heard" {
  set_time_limit(16m)
  tab = open_city()
  _ = start_goldfish_from_afar(tab)
  seek(tab, 883_039)
  click_at(tab, home_window(baker))
  expect not is_open(tab) and ending(tab) == 911_540

  seek(tab, 883_040)
  click_at(tab, home_window(baker))
  words = "The barber in the revolving door is juggling a haughty armchair."
  expect rows(tab).size == 12 and rows(tab)[11] == chosen_row(tab) == "{words} 209 / 209"
  wait(1s)
  expect is_within(
    tab.bounding_box(css("[aria-selected=true]")),
    grown(tab.bounding_box("Branches"), 1),
  )

  seek(tab, 911_540)
  expect chosen_row(tab) == "{words} 290 / 322"
  expect tab.texts(css(".child .counts b")) == ["24", "7", "1"]
}

test "a click acts on the window that it came down on, though the camera moves before it's let go" {
  set_time_limit(16m)
  tab = open_city(size: laptop)
  tab.click("Zoom in")
  hover_at(tab, screen_pixel(vec2(195, 482)))
  tab.pointer_down()
  wait(400ms)
  tab.pointer_up()
  expect tab.texts(css(".composer span")) == ["on the thirteenth floor"]
}

test "a right click on a dark window starts no tuba, and a left click does" {
  set_time_limit(16m)
  tab = follow_goldfish_on_laptop(60_000)
  show_whole_city(tab)
  hover_at(tab, canvas_pixel(vec2(640, 380)))
  tab.right_click(css("canvas"))
  expect ending(tab) == 911_540

  click_at(tab, canvas_pixel(vec2(640, 380)))
  expect ending(tab) == 915_215
}

test "the window that opened the tree stays pointed at until the mouse has moved four pixels" {
  set_time_limit(16m)
  tab = follow_goldfish_on_laptop(60_000)
  click_at(tab, canvas_pixel(vec2(720, 380)))
  wait(8s)
  hover_at(tab, canvas_pixel(vec2(723, 380)))
  expect tab.texts(css("#reading q"))
    == ["The baker on the thirteenth floor has bought seven goldfish."]

  hover_at(tab, canvas_pixel(vec2(724, 380)))
  expect tab.texts(css("#reading span")) == ["Hasn’t heard a thing."]
}

test "with the tree closed, a click on the title or the caption reaches the window behind it" {
  set_time_limit(16m)
  tab = follow_goldfish_on_laptop(60_000)
  words = tab.bounding_box(css(each(".narration h1", ".narration [role=status]")))
  click_at(tab, screen_pixel(center_of(words)))
  expect tab.texts(css("#reading")) == ["Hasn’t heard a thing."] and ending(tab) != 911_540
}

// Enter

test "a bubble doesn't offer Enter while a button has it, and does once the picture has" {
  set_time_limit(16m)
  tab = follow_goldfish_on_laptop(60_000)
  tab.click("Family tree")
  tab.click("Close")
  wait(8s)
  hover_at(tab, screen_pixel(vec2(720, 380)))
  expect tab.texts(css("#reading q"))
    == ["The baker on the thirteenth floor has bought seven goldfish."]
  expect tab.texts(css("#reading .hint")) == ["Click to open its family tree."]

  tab.focus(css("canvas"))
  expect tab.texts(css("#reading .hint")) == ["Click or press Enter to open its family tree."]
  tab.press("enter")
  expect chosen_row(tab) == "… has bought seven goldfish. 51 / 51"
}

test "a bubble doesn't offer Enter when the rumour has just been started with the mouse" {
  set_time_limit(16m)
  tab = open_city()
  click_at(tab, home_window(baker))
  tab.click("Let it slip")
  wait(5s)
  hover_at(tab, home_window(19_999, camera: director.close_up(baker, City(1), default_screen)))
  expect tab.texts(css("#reading .hint")) == ["Click to open its family tree."]
}

// Expects that the bubble offers Enter just if Enter opens that window's branch.
fn expect_honest_hint(tab: BrowserTab) {
  (hint, words) = (tab.texts(css("#reading .hint")), tab.texts(css("#reading q")))
  tab.press("enter")
  expect hint
    == if tab.texts(css("[aria-selected=true] q")) == words {
      ["Click or press Enter to open its family tree."]
    } else {
      ["Click to open its family tree."]
    }
}

test "wherever the focus is, a bubble offers Enter just if Enter opens its branch" {
  set_time_limit(16m)
  tab = open_city()
  _ = start_goldfish_from_afar(tab)
  seek(tab, 60_000)

  targets: List<Text> = [
    css("canvas"), "Close", "Go to its birth", "Branches", "Time", "Zoom in", "Play",
  ]
  for target in targets {
    if not is_open(tab) { tab.press_in("Family tree", "enter") }
    tab.press_in("Branches", "home")
    tab.press("enter")
    tab.press_in(css("canvas"), "0")
    seek(tab, 60_000)
    hover_at(tab, home_window(hundred, camera: city_in_clearing(default_screen)))
    expect tab.has_text(css("#reading q"), "is hiding")

    // The focus goes there by way of the picture, while the bubble is showing.
    tab.focus(css("canvas"))
    tab.focus(target)
    expect_honest_hint(tab)
  }

  // The last of those was a button, and Enter worked it.
  expect tab.is_visible("Pause")
}

test "a lit window that the arrow keys bring to the middle offers Enter, which opens its branch" {
  set_time_limit(16m)
  tab = follow_goldfish_on_laptop(60_000)
  tab.press_in(css("canvas"), "right")
  wait(8s)
  expect tab.texts(css("#reading .hint")) == ["Click or press Enter to open its family tree."]
  expect_honest_hint(tab)
}

// Taps

test "a finger's first tap reads a dark window, and its second starts the tuba" {
  set_time_limit(16m)
  tab = open_city(has_touch_screen: true)
  quiet = start_goldfish_from_afar(tab)
  seek(tab, 60_000)
  expect ending_with_tuba(quiet, another_home, 60_000) != 911_540

  for home in [one_home, another_home, one_home] {
    tap_at(tab, home_window(home))
    expect ending(tab) == 911_540
    expect tab.texts(css("#reading span")) == ["Hasn’t heard a thing."]
    expect tab.texts(css("#reading small")) == [
      "Tap again to start their tuba practice. They’ll be too busy to gossip, and one in three nearby will mishear.",
    ]
  }

  tap_at(tab, home_window(one_home))
  expect ending(tab) == ending_with_tuba(quiet, one_home, 60_000)
  expect tab.texts(css("#reading")) == ["Hasn’t heard a thing."]
}

test "two taps on a dark window start its tuba, however quick or slow" {
  set_time_limit(16m)
  tab = open_city(has_touch_screen: true)
  _ = start_goldfish_from_afar(tab)
  seek(tab, 60_000)
  for k, gap in [0ms, 80ms, 300ms, 600ms, 5s] {
    window = home_window(21_000 + 1000 * k)
    tap_at(tab, window)
    expect tab.has_text(css("#reading"), "Tap again to start")
    wait(gap)
    tap_at(tab, window)
    expect tab.texts(css("#reading")) == ["Hasn’t heard a thing."]
  }
}

test "a finger opens a branch with its second tap, and a tuba leaves the tree there" {
  set_time_limit(16m)
  tab = open_city(has_touch_screen: true)
  _ = start_goldfish_from_afar(tab)
  seek(tab, 60_000)
  tap_at(tab, home_window(hundred))
  expect not is_open(tab)
  expect tab.texts(css("#reading .hint")) == ["Tap again to open its family tree."]
  tap_at(tab, home_window(hundred))
  expect chosen_row(tab) == "… is hiding a hundred goldfish. 1 / 1"

  for _ in 0..2 { tap_at(tab, home_window(18_936)) }
  expect tab.texts(css("#reading")) == ["Hasn’t heard a thing."]
  expect chosen_row(tab) == "… is hiding a hundred goldfish. 1 / 1"
  expect rows(tab)[0] == "… has bought a second goldfish. 262 / 738"

  tab.tap(row_showing("is hiding a second"))
  expect chosen_row(tab) == "… is hiding a second goldfish. 133 / 150"
}

// What may come between two taps on one window.
type Interruption =
  | dark_window
  | lit_window
  | sky
  | controls
  | narration
  | mouse_click
  | drag
  | pinch
  | two_fingers
  | phone_call

// None of these moves the camera, which is already as far back as it can go.
fn interrupt(tab: BrowserTab, interruption: Interruption) {
  (canvas, pixel) = (css("canvas"), home_window(one_home).pixel)
  (x, y) = (F64(pixel.x), F64(pixel.y))
  match interruption {
    :dark_window => tap_at(tab, home_window(another_home))
    :lit_window => tap_at(tab, home_window(baker + 1))
    :sky => tap_at(tab, city_point(vec2(20, -170)))
    :controls => tab.tap(css(".tally"))
    :narration => tab.tap(css(".lineage"))
    :mouse_click => click_at(tab, city_point(vec2(20, -170)))
    :drag => {
      tab.finger_down(canvas, x, y)
      tab.finger_move(canvas, x + 40.0, y)
      tab.finger_move(canvas, x, y)
      tab.finger_up()
    }
    :pinch | :two_fingers => {
      tab.finger_down(canvas, x, y)
      tab.finger_down(canvas, x + 80.0, y, finger: 2)
      if interruption == :pinch { tab.finger_move(canvas, x + 40.0, y, finger: 2) }
      tab.finger_up(finger: 2)
      tab.finger_up()
    }
    :phone_call => {
      tab.finger_down(canvas, x, y)
      tab.cancel_touch()
    }
  }
}

test "whatever comes between two taps, the later one only reads" {
  set_time_limit(16m)
  tab = open_city(has_touch_screen: true)
  quiet = start_goldfish_from_afar(tab)
  seek(tab, 60_000)
  tap_at(tab, home_window(one_home))

  for interruption in Interruption.all {
    interrupt(tab, interruption)
    offers_again = tab.has_text(css("main"), "Tap again to start")
    expect (interruption, offers_again) == (interruption, interruption == :dark_window)

    tap_at(tab, home_window(one_home))
    expect (interruption, ending(tab)) == (interruption, some(quiet.ends))
    expect tab.has_text(css("#reading"), "Tap again")
  }
}

test "a turn of the wheel makes the next tap a first one, even if it moves nothing" {
  set_time_limit(16m)
  tab = follow_goldfish_on_laptop(60_000, has_touch_screen: true)
  show_whole_city(tab)
  window = canvas_pixel(vec2(900, 500))
  tap_at(tab, window)
  expect tab.has_text(css("#reading"), "Tap again")

  tab.scroll_by(css("canvas"), 0.0, 300.0)
  expect tab.has_text(css("#reading"), "Tap twice")
  tap_at(tab, window)
  expect tab.has_text(css("#reading"), "Tap again") and ending(tab) == 911_540
  tap_at(tab, window)
  expect ending(tab) == 907_508
}

test "a first tap doesn't carry over to the next rumour, even if only keys are used in between" {
  set_time_limit(16m)
  tab = open_city(has_touch_screen: true)
  _ = start_goldfish_from_afar(tab)
  seek(tab, 0)
  tap_at(tab, home_window(one_home))
  expect tab.has_text(css("#reading"), "Tap again to start")

  for button in ["New secret", "Choose one for me", "Let it slip", "Pause"] {
    tab.press_in(button, "enter")
  }

  tab.press_in(css("canvas"), "0")
  seek(tab, 0)
  tap_at(tab, home_window(one_home))
  expect tab.has_text(css("#reading"), "Tap again to start")
}

test "a second tap counts however long after, and wherever the camera has taken the window" {
  set_time_limit(16m)
  (tab, city) = (open_city(has_touch_screen: true), City(1))
  quiet = start_goldfish_from_afar(tab)
  player =
    quiet.tellings().first_where(it => it.begins > 65_000)?.listener else panic("nobody is left")
  seek(tab, 60_000)
  tap_at(tab, home_window(player))

  tab.press_in("Follow the story", "enter")
  wait(1m)
  expect tab.has_text(css("#reading"), "Tap again")

  closer = director.shot(quiet, 60_000, city, default_screen)
  tap_at(tab, home_window(player, camera: closer.kept_within(whole_city(), default_screen)))
  expect ending(tab) == ending_with_tuba(quiet, player, 60_000)
}

test "a tap on a lit window isn't the first of two, even if a rewind then darkens it" {
  set_time_limit(16m)
  tab = open_city(has_touch_screen: true)
  quiet = start_goldfish_from_afar(tab)
  seek(tab, quiet.rumour.race_begins)
  tap_at(tab, home_window(one_home))

  seek(tab, 60_000)
  expect tab.has_text(css("#reading"), "Tap twice")
  tap_at(tab, home_window(one_home))
  expect ending(tab) == quiet.ends
}

test "a tap on a dark window isn't the first of two, once the window has lit" {
  set_time_limit(16m)
  tab = open_city(has_touch_screen: true)
  _ = start_goldfish_from_afar(tab)
  seek(tab, 58_000)
  tap_at(tab, home_window(hundred))
  tab.press_in("Time", "right")
  expect tab.has_text(css("#reading"), "Tap twice to open")
  tap_at(tab, home_window(hundred))
  expect not is_open(tab)
}

test "a window that's tapped where the tree opens slides out from under it" {
  set_time_limit(16m)
  tab = open_city(has_touch_screen: true)
  _ = start_goldfish_from_afar(tab)
  seek(tab, 609_061)
  for _ in 0..5 { tab.click("Zoom in") }
  wait(8s)
  for _ in 0..2 { tap_at(tab, canvas_pixel(vec2(760, 300))) }
  wait(8s)

  // Its bubble is straight above it.
  (panel, tail) = (tab.bounding_box(css(".narration")), tab.bounding_box(css("#reading + .tail")))
  expect is_open(tab) and panel.x - 150.0 < tail.x and tail.x + tail.width < panel.x
}

test "the tap that opens the tree doesn't also choose the row that appears under it" {
  set_time_limit(16m)
  tab = open_city(has_touch_screen: true)
  timeline = start_goldfish_from_afar(tab)
  seek(tab, 609_061)
  home = City(1).home_at(290, 110) else panic("no window is there")
  tap_at(tab, home_window(home))
  wait(3s)
  tap_at(tab, home_window(home))

  finger = speck(home_window(home).pixel)
  expect tab.bounding_boxes(css("[aria-selected=false]")).any(row => row.overlaps(finger))
  expect chosen_row(tab)
    .starts_with(genealogy.words_of(genealogy.branch_of(home, 609_061, timeline), timeline))
}

test "the tap that chooses a window leaves the form waiting, and the next tap lets it slip" {
  set_time_limit(16m)
  (point, floor) =
    each((vec2(600, 319), "second"), (vec2(250, 319), "second"), (vec2(192, 247), "thirteenth"))
  tab = open_city(has_touch_screen: true, size: sideways_phone)
  tap_at(tab, screen_pixel(point))
  expect tab.texts(css(".composer span")) == ["on the {floor} floor"]
  expect tab.count(css("select:open, select:focus")) == 0

  // The first of those points is on the button, and the finger needn't move.
  button = tab.bounding_box("Let it slip")
  tap_at(tab, screen_pixel(if button.overlaps(speck(point)) { point } else { center_of(button) }))
  expect tab.texts(css(".lineage q"))
    == ["The baker on the {floor} floor has bought a second goldfish."]
}

test "wherever the form will appear, a tap there does just what a click does" {
  set_time_limit(16m)
  size = each(sideways_phone, upright_phone)
  (clicked, tapped) =
    (open_city(has_touch_screen: true, size: size), open_city(has_touch_screen: true, size: size))
  buttons = tapped.bounding_box(css(".controls"))
  tapped.tap("Choose one for me")
  parts = tapped.bounding_boxes(css(".composer :is(select, button)"))
  tapped.press_in("Another window", "enter")
  wait(10s)

  var count = 0
  for part in parts {
    for corner in [vec2(3, 3), vec2(F32(part.width) - 3, 3)] {
      point = vec2(F32(part.x), F32(part.y)) + corner
      if grown(buttons, 12).overlaps(speck(point)) { continue }

      click_at(clicked, screen_pixel(point))
      tap_at(tapped, screen_pixel(point))
      expect tapped.texts(css(".narration, .composer span"))
        == clicked.texts(css(".narration, .composer span"))
      expect tapped.count(css("select:open, select:focus")) == 0
      if tapped.count(css(".composer")) == 0 { continue }

      expect tapped.value("Who") == tapped.value("Of what") == "0"
      count += 1
      for tab in [clicked, tapped] { tab.press_in("Another window", "enter") }
    }
  }

  expect count >= 4
}

test "a tap never chooses a row that has moved under the finger" {
  set_time_limit(16m)
  tab = open_city(has_touch_screen: true)
  _ = start_goldfish_from_afar(tab)
  seek(tab, 60_000)
  tab.tap("Family tree")
  tab.finger_down(row_showing("is hiding a second"), 100.0, 12.0)
  tab.type("Time", "609061")
  expect rows(tab)[1].starts_with("… has borrowed a second goldfish.")
  tab.finger_up()
  expect not chosen_row(tab).contains("has borrowed")
}

// Double clicks

// The page gets enough frames for its camera to move in the gap.
fn click_again(tab: BrowserTab, gap: Duration) {
  tab.set_frame_rate(25)
  wait(gap)
  tab.pointer_down()
  tab.pointer_up()
  tab.set_frame_rate(5)
}

fn double_click(tab: BrowserTab, point: Vec2, gap: Duration) {
  click_at(tab, screen_pixel(point))
  click_again(tab, gap)
}

test "a double click on a row chooses its branch, and starts no tuba behind it" {
  set_time_limit(16m)
  tab = follow_goldfish_on_laptop(60_000)
  tab.click("Family tree")
  wait(8s)
  double_click(tab, vec2(952, 424), each(80ms, 300ms))
  expect chosen_row(tab) == "… has borrowed a second goldfish. 37 / 37"
  expect ending(tab) == 911_540 and tab.is_focused("Branches")

  seek(tab, 911_540)
  expect tab.texts(css(".tally span")) == ["40,000 of 40,000 homes", "329 versions"]
}

test "a double click chooses the window that it began on, and one on New secret chooses none" {
  set_time_limit(16m)
  (tab, gap) = (open_city(size: laptop), each(80ms, 300ms))
  double_click(tab, vec2(195, 482), gap)
  expect tab.texts(css(".composer span")) == ["on the thirteenth floor"]

  tab.click("Let it slip")
  wait(2s)
  double_click(tab, center_of(tab.bounding_box("New secret")), gap)
  expect tab.is_visible("Choose a window, and give its tenant a small secret.")
  expect tab.count(css(".composer")) == 0
}

test "a double click starts one tuba though the camera moves, and a click elsewhere starts another" {
  set_time_limit(16m)
  tab = follow_goldfish_on_laptop(60_000)
  tab.click("Play")
  wait(2s)
  hover_at(tab, screen_pixel(vec2(1000, 500)))
  expect tab.has_text(css("#reading"), "Click to start")
  click_at(tab, screen_pixel(vec2(1000, 500)))
  with_one = ending(tab)
  expect tab.texts(css("#reading")) == ["Hasn’t heard a thing."] and with_one != 911_540

  click_again(tab, each(80ms, 300ms))
  expect ending(tab) == with_one

  hover_at(tab, screen_pixel(vec2(1000, 450)))
  expect tab.has_text(css("#reading"), "Click to start")
  click_at(tab, screen_pixel(vec2(1000, 450)))
  expect tab.texts(css("#reading")) == ["Hasn’t heard a thing."] and ending(tab) != with_one
}

// All that a press could change, except for the camera.
fn state_of(tab: BrowserTab) -> List<Text> {
  var state = tab.texts(css(".narration, .controls, [aria-selected=true]"))
  for selector in ["select:open", "select:focus", "input:focus", "button:focus", "canvas:focus"] {
    if tab.count(css(selector)) > 0 { state.push(selector) }
  }

  if tab.is_visible("Time") {
    state += [tab.value("Time"), "{ending(tab) else 0}", tab.name_of(css(".controls .icon"))]
  }

  state
}

// Most of these are on a button or a row, and the others are anywhere.
fn any_point(tab: BrowserTab, size: Vec2, edit rng: Rng) -> Vec2 {
  selector = if rng.below(3) == 0 { "canvas" } else { "button, [role=treeitem]" }
  boxes = tab.bounding_boxes(css(selector))
  box = boxes[rng.below(boxes.size)]
  point = vec2(F32(box.x + box.width * rng.float()), F32(box.y + box.height * rng.float()))
  point.max(vec2(1, 1)).min(size - 1)
}

fn counts_every_press(tab: BrowserTab, point: Vec2) -> Bool {
  buttons = ["Zoom in", "Zoom out", "Another secret", "Another city", "Play", "Pause"]
  (buttons.map(name => role(:button, name)) + [css("select, input")])
    .filter(target => tab.is_visible(target))
    .flat_map(target => tab.bounding_boxes(target))
    .any(box => box.overlaps(grown(speck(point), 1)))
}

test "wherever a double click falls, its second click changes nothing" {
  set_time_limit(16m)
  seed = each(0..3)
  size = supported_screens[seed]
  tab = open_city(size: size)
  var rng = random.new(seed), shown = Set<Str>()
  for _ in 0..70 {
    point = any_point(tab, size, edit rng)
    if counts_every_press(tab, point) { continue }

    click_at(tab, screen_pixel(point))
    wait([80ms, 300ms, 480ms][rng.below(3)])
    before = state_of(tab)
    click_at(tab, screen_pixel(point))
    expect state_of(tab) == before

    for part in [".composer", ".lineage", ".family", "h1:not(.small)"] {
      if tab.count(css(part)) > 0 { shown.add(part) }
    }

    if tab.is_visible("Time") and ending(tab) is some(ends) {
      tab.type("Time", "{rng.below(ends)}")
    }

    wait(600ms)
  }

  // The walk has been through the form, a rumour, its tree and the first screen.
  expect shown.size == 4
}

test "a double click on a row doesn't choose the row that takes its place" {
  set_time_limit(16m)
  (tab, _) = follow_goldfish_resized_to(sideways_phone)
  seek(tab, 609_061)
  tab.click("Family tree")
  for _ in 0..6 {
    wait(1s)
    click_at(tab, screen_pixel(center_of(tab.bounding_box("Branches")) + vec2(0, 70)))
    wait(300ms)
    chosen = chosen_row(tab)
    click_again(tab, 80ms)
    expect chosen_row(tab) == chosen
  }

  // The first clicks have led down to a grandchild of the truth.
  expect tab.count(css("[role=treeitem]:not(.child)")) == 3
}

test "a double click on Family tree opens it, and one on Watch again plays" {
  set_time_limit(16m)
  tab = follow_goldfish_on_laptop(60_000)
  double_click(tab, center_of(tab.bounding_box("Family tree")) + vec2(30, 0), 150ms)
  expect is_open(tab)

  seek(tab, 911_540)
  double_click(tab, center_of(tab.bounding_box("Watch again")), 150ms)
  expect tab.is_visible("Pause")
}

test "buttons that are pressed again and again count every press" {
  set_time_limit(16m)
  tab = open_city(size: laptop)

  // Seven presses take the camera from the whole city to its closest, and six don't.
  for (presses, can_zoom_in) in [(6, true), (7, false)] {
    for _ in 0..presses { tab.click("Zoom in") }
    wait(8s)
    expect tab.is_enabled("Zoom in") == can_zoom_in
    tab.click("Show all")
  }

  for (button, next) in [("Another city", "Choose one for me"), ("Another secret", "Let it slip")] {
    var offers = Set<Text>()
    hover_at(tab, screen_pixel(center_of(tab.bounding_box(button))))
    for _ in 0..3 {
      click_again(tab, 80ms)
      offers.add(tab.address() + tab.texts(css(".controls"))[0])
    }

    expect offers.size == 3
    tab.click(next)
  }

  double_click(tab, center_of(tab.bounding_box("Pause")), 80ms)
  expect tab.is_visible("Pause")
}

test "a click is a new one after half a second, or once the mouse has done more than tremble" {
  set_time_limit(16m)
  tab = open_city(size: laptop)
  cases: List<(List<F32>, Duration, Bool)> = [
    ([], 490ms, false),
    ([], 510ms, true),
    ([2], 100ms, false),
    ([6], 100ms, true),
    ([20, 0], 100ms, true),
  ]

  for (moves, gap, is_new) in cases {
    tab.press_in("Choose one for me", "enter")
    point = center_of(tab.bounding_box("Another window"))
    wait(8s)
    click_at(tab, screen_pixel(point))
    for across in moves { hover_at(tab, screen_pixel(point + vec2(across, 0))) }
    click_again(tab, gap)
    expect (moves, gap, tab.count(css(".composer")) == 1) == (moves, gap, is_new)
    if is_new { tab.press_in("Another window", "enter") }
  }
}

test "a double click on a lit window starts no tuba, though the camera moves in between" {
  set_time_limit(16m)
  (tab, timeline) = follow_goldfish_resized_to(laptop)
  seek(tab, 2000)
  close = director.close_up(baker, City(1), laptop)
  hover_at(tab, canvas_pixel(close.to_screen(window_of(19_999), laptop)))
  for _ in 0..3 {
    tab.pointer_down()
    tab.pointer_up()
    wait(400ms)
  }

  expect is_open(tab) and ending(tab) == timeline.ends
  expect tab.texts(css("#reading small")) == ["Saw it with their own eyes."]
}
