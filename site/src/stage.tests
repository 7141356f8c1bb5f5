import shading { vec2 }
import test_tabs { BrowserTab, css, wait }
import ./city { City }
import ./director
import ./genealogy
import ./looking {
  city_in_clearing, ending, follow_goldfish_on_laptop, grown, is_within, open_city, seek, speck,
  start_goldfish_from_afar,
}
import ./luck { Tuba }
import ./network { Home }
import ./pointing { city_point, click_at, home_window, hover_at, screen_pixel, tap_at }
import ./samples { baker, default_screen, whole_city }
import ./timeline { Timeline }
import ./tree { chosen_row, is_open, rows }

with test_tabs

// Two homes that are still dark at 60,000. A tuba at either changes when the rumour ends.
const one_home: Home = 21_000
const another_home: Home = 15_000

fn ending_with_tuba(quiet: Timeline, home: Home, begins: Int) -> Int {
  ends = quiet.with_tuba(Tuba { player: home, begins }, City(1)).ends
  expect ends != quiet.ends
  ends
}

test "a finger's first tap reads a dark window, and its second starts the tuba" {
  set_time_limit(16m)
  tab = open_city(has_touch_screen: true)
  quiet = start_goldfish_from_afar(tab)
  seek(tab, 60_000)
  expect ending_with_tuba(quiet, another_home, 60_000) != 911_540

  for home in [one_home, another_home, one_home] {
    tap_at(tab, home_window(home))
    expect ending(tab) == 911_540
    expect tab.texts(css("#reading span")) == ["Hasn’t heard a thing."]
    expect tab.texts(css("#reading small")) == [
      "Tap again to start their tuba practice. They’ll be too busy to gossip, and one in three nearby will mishear.",
    ]
  }

  tap_at(tab, home_window(one_home))
  expect ending(tab) == ending_with_tuba(quiet, one_home, 60_000)
  expect tab.texts(css("#reading")) == ["Hasn’t heard a thing."]
}

// What may come between two taps on one window.
type Interruption =
  | dark_window
  | lit_window
  | sky
  | controls
  | narration
  | mouse_click
  | drag
  | pinch
  | two_fingers
  | phone_call

// None of these moves the camera, which is already as far back as it can go.
fn interrupt(tab: BrowserTab, interruption: Interruption) {
  (canvas, pixel) = (css("canvas"), home_window(one_home).pixel)
  (x, y) = (F64(pixel.x), F64(pixel.y))
  match interruption {
    :dark_window => tap_at(tab, home_window(another_home))
    :lit_window => tap_at(tab, home_window(baker + 1))
    :sky => tap_at(tab, city_point(vec2(20, -170)))
    :controls => tab.tap(css(".tally"))
    :narration => tab.tap(css(".lineage"))
    :mouse_click => click_at(tab, city_point(vec2(20, -170)))
    :drag => {
      tab.finger_down(canvas, x, y)
      tab.finger_move(canvas, x + 40.0, y)
      tab.finger_move(canvas, x, y)
      tab.finger_up()
    }
    :pinch | :two_fingers => {
      tab.finger_down(canvas, x, y)
      tab.finger_down(canvas, x + 80.0, y, finger: 2)
      if interruption == :pinch { tab.finger_move(canvas, x + 40.0, y, finger: 2) }
      tab.finger_up(finger: 2)
      tab.finger_up()
    }
    :phone_call => {
      tab.finger_down(canvas, x, y)
      tab.cancel_touch()
    }
  }
}

test "whatever comes between two taps, the later one only reads" {
  set_time_limit(16m)
  tab = open_city(has_touch_screen: true)
  quiet = start_goldfish_from_afar(tab)
  seek(tab, 60_000)
  tap_at(tab, home_window(one_home))

  for interruption in Interruption.all {
    interrupt(tab, interruption)
    offers_again = tab.has_text(css("main"), "Tap again to start")
    expect (interruption, offers_again) == (interruption, interruption == :dark_window)

    tap_at(tab, home_window(one_home))
    expect (interruption, ending(tab)) == (interruption, some(quiet.ends))
    expect tab.has_text(css("#reading"), "Tap again")
  }
}

test "a second tap counts however long after, and wherever the camera has taken the window" {
  set_time_limit(16m)
  (tab, city) = (open_city(has_touch_screen: true), City(1))
  quiet = start_goldfish_from_afar(tab)
  player =
    quiet.tellings().first_where(it => it.begins > 65_000)?.listener else panic("nobody is left")
  seek(tab, 60_000)
  tap_at(tab, home_window(player))

  tab.press_in("Follow the story", "enter")
  wait(1m)
  expect tab.has_text(css("#reading"), "Tap again")

  closer = director.shot(quiet, 60_000, city, default_screen)
  tap_at(tab, home_window(player, camera: closer.kept_within(whole_city(), default_screen)))
  expect ending(tab) == ending_with_tuba(quiet, player, 60_000)
}

test "a tap on a lit window isn't the first of two, even if a rewind then darkens it" {
  set_time_limit(16m)
  tab = open_city(has_touch_screen: true)
  quiet = start_goldfish_from_afar(tab)
  seek(tab, quiet.rumour.race_begins)
  tap_at(tab, home_window(one_home))

  seek(tab, 60_000)
  expect tab.has_text(css("#reading"), "Tap twice")
  tap_at(tab, home_window(one_home))
  expect ending(tab) == quiet.ends
}

test "one tap chooses the subject, and a click or Enter starts a tuba at once" {
  set_time_limit(16m)
  tab = open_city(has_touch_screen: true)
  tap_at(tab, home_window(baker))
  tab.tap("Let it slip")
  tab.tap("Pause")
  tab.press_in(css("canvas"), "0")
  seek(tab, 60_000)
  expect ending(tab) == 911_540

  expect tab.has_text(css("#reading"), "tuba")
  tab.press_in(css("canvas"), "enter")
  expect tab.texts(css("#reading")) == ["Hasn’t heard a thing."]

  hover_at(tab, home_window(one_home))
  expect tab.has_text(css("#reading"), "Click to start")
  click_at(tab, home_window(one_home))
  expect tab.texts(css("#reading")) == ["Hasn’t heard a thing."]
}

const hundred: Home = 11_915

test "a click or Enter on a lit window opens its branch, as its bubble says" {
  set_time_limit(16m)
  tab = open_city()
  _ = start_goldfish_from_afar(tab)
  seek(tab, 60_000)
  for is_by_key in [false, true] {
    hover_at(tab, home_window(hundred))
    if is_by_key {
      tab.focus(css("canvas"))
      expect tab.texts(css("#reading .hint")) == ["Click or press Enter to open its family tree."]
      tab.press("enter")
    } else {
      expect tab.texts(css("#reading .hint")) == ["Click to open its family tree."]
      click_at(tab, home_window(hundred))
    }

    expect rows(tab) == [
      "… has bought a second goldfish. 262 / 738",
      "… is hiding a second goldfish. 133 / 150",
      "… is hiding a hundred goldfish. 1 / 1",
    ]
    expect chosen_row(tab) == rows(tab)[2]
    expect tab.texts(css("[aria-selected=true] mark")) == ["a hundred"]
    tab.click("Close")
  }

  expect ending(tab) == 911_540
}

test "a branch that no home has any longer stays chosen" {
  set_time_limit(16m)
  tab = open_city()
  _ = start_goldfish_from_afar(tab)
  seek(tab, 609_061)
  click_at(tab, home_window(13_667))
  words = "The banker in the revolving door is serenading two goldfinches."
  expect chosen_row(tab) == "{words} 1 / 1"

  seek(tab, 911_540)
  expect chosen_row(tab) == "{words} 0 / 0"
  expect rows(tab)[0] == "… has bought a second goldfish. 473 / 40,000"
}

test "the subject's window opens nothing until they've heard" {
  set_time_limit(16m)
  tab = open_city()
  _ = start_goldfish_from_afar(tab)
  seek(tab, 883_039)
  click_at(tab, home_window(baker))
  expect not is_open(tab) and ending(tab) == 911_540

  seek(tab, 883_040)
  click_at(tab, home_window(baker))
  words = "The barber in the revolving door is juggling a haughty armchair."
  expect rows(tab).size == 12 and rows(tab)[11] == chosen_row(tab) == "{words} 209 / 209"
  wait(1s)
  expect is_within(
    tab.bounding_box(css("[aria-selected=true]")),
    grown(tab.bounding_box("Branches"), 1),
  )

  seek(tab, 911_540)
  expect chosen_row(tab) == "{words} 290 / 322"
  expect tab.texts(css(".child .counts b")) == ["24", "7", "1"]
}

test "a finger opens a branch with its second tap, and a tuba leaves the tree there" {
  set_time_limit(16m)
  tab = open_city(has_touch_screen: true)
  _ = start_goldfish_from_afar(tab)
  seek(tab, 60_000)
  tap_at(tab, home_window(hundred))
  expect not is_open(tab)
  expect tab.texts(css("#reading .hint")) == ["Tap again to open its family tree."]
  tap_at(tab, home_window(hundred))
  expect chosen_row(tab) == "… is hiding a hundred goldfish. 1 / 1"

  for _ in 0..2 { tap_at(tab, home_window(18_936)) }
  expect tab.texts(css("#reading")) == ["Hasn’t heard a thing."]
  expect chosen_row(tab) == "… is hiding a hundred goldfish. 1 / 1"
  expect rows(tab)[0] == "… has bought a second goldfish. 262 / 738"

  tab.tap(tree.row_showing("is hiding a second"))
  expect chosen_row(tab) == "… is hiding a second goldfish. 133 / 150"
}

test "a tap on a dark window isn't the first of two, once the window has lit" {
  set_time_limit(16m)
  tab = open_city(has_touch_screen: true)
  _ = start_goldfish_from_afar(tab)
  seek(tab, 58_000)
  tap_at(tab, home_window(hundred))
  tab.press_in("Time", "right")
  expect tab.has_text(css("#reading"), "Tap twice to open")
  tap_at(tab, home_window(hundred))
  expect not is_open(tab)
}

test "the tap that opens the tree doesn't also choose the row that appears under it" {
  set_time_limit(16m)
  tab = open_city(has_touch_screen: true)
  timeline = start_goldfish_from_afar(tab)
  seek(tab, 609_061)
  home = City(1).home_at(290, 110) else panic("no window is there")
  tap_at(tab, home_window(home))
  wait(3s)
  tap_at(tab, home_window(home))

  finger = speck(home_window(home).pixel)
  expect tab.bounding_boxes(css("[aria-selected=false]")).any(row => row.overlaps(finger))
  expect chosen_row(tab)
    .starts_with(genealogy.words_of(genealogy.branch_of(home, 609_061, timeline), timeline))
}

test "a bubble doesn't offer Enter while a button has it, and does once the picture has" {
  set_time_limit(16m)
  tab = follow_goldfish_on_laptop(60_000)
  tab.click("Family tree")
  tab.click("Close")
  wait(8s)
  hover_at(tab, screen_pixel(vec2(720, 380)))
  expect tab.texts(css("#reading q"))
    == ["The baker on the thirteenth floor has bought seven goldfish."]
  expect tab.texts(css("#reading .hint")) == ["Click to open its family tree."]

  tab.focus(css("canvas"))
  expect tab.texts(css("#reading .hint")) == ["Click or press Enter to open its family tree."]
  tab.press("enter")
  expect chosen_row(tab) == "… has bought seven goldfish. 51 / 51"
}

test "a bubble doesn't offer Enter when the rumour has just been started with the mouse" {
  set_time_limit(16m)
  tab = open_city()
  click_at(tab, home_window(baker))
  tab.click("Let it slip")
  wait(5s)
  hover_at(tab, home_window(19_999, camera: director.close_up(baker, City(1), default_screen)))
  expect tab.texts(css("#reading .hint")) == ["Click to open its family tree."]
}

// Expects that the bubble offers Enter just if Enter opens that window's branch.
fn expect_honest_hint(tab: BrowserTab) {
  (hint, words) = (tab.texts(css("#reading .hint")), tab.texts(css("#reading q")))
  tab.press("enter")
  expect hint
    == if tab.texts(css("[aria-selected=true] q")) == words {
      ["Click or press Enter to open its family tree."]
    } else {
      ["Click to open its family tree."]
    }
}

test "wherever the focus is, a bubble offers Enter just if Enter opens its branch" {
  set_time_limit(16m)
  tab = open_city()
  _ = start_goldfish_from_afar(tab)
  seek(tab, 60_000)

  targets: List<Text> = [
    css("canvas"), "Close", "Go to its birth", "Branches", "Time", "Zoom in", "Play",
  ]
  for target in targets {
    if not is_open(tab) { tab.press_in("Family tree", "enter") }
    tab.press_in("Branches", "home")
    tab.press("enter")
    tab.press_in(css("canvas"), "0")
    seek(tab, 60_000)
    hover_at(tab, home_window(hundred, camera: city_in_clearing(default_screen)))
    expect tab.has_text(css("#reading q"), "is hiding")

    // The focus goes there by way of the picture, while the bubble is showing.
    tab.focus(css("canvas"))
    tab.focus(target)
    expect_honest_hint(tab)
  }

  // The last of those was a button, and Enter worked it.
  expect tab.is_visible("Pause")
}

test "a lit window that the arrow keys bring to the middle offers Enter, which opens its branch" {
  set_time_limit(16m)
  tab = follow_goldfish_on_laptop(60_000)
  tab.press_in(css("canvas"), "right")
  wait(8s)
  expect tab.texts(css("#reading .hint")) == ["Click or press Enter to open its family tree."]
  expect_honest_hint(tab)
}
