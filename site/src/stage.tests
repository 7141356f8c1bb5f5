import shading { vec2 }
import test_tabs { BrowserTab, css, wait }
import ./city { City }
import ./director
import ./looking { open_city, seek, start_rumour, tap_at, whole_city, window_of }
import ./luck { Tuba }
import ./network { Home }
import ./timeline { Timeline }

with test_tabs

// Two homes that are still dark at 60,000.
const one_home: Home = 21_000
const another_home: Home = 15_000

// When the page's rumour ends, which a tuba at either of those homes changes.
fn ending(tab: BrowserTab) -> Int? { tab.attribute("Time", "max")?.to_int() }

fn ending_with_tuba(quiet: Timeline, home: Home, begins: Int) -> Int {
  ends = quiet.with_tuba(Tuba { at: City(1).address(home), begins }, City(1)).ends
  expect ends != quiet.ends
  ends
}

test "a finger's first tap reads a dark window, and its second starts the tuba" {
  set_time_limit(16m)
  tab = open_city(has_touch_screen: true)
  quiet = start_rumour(tab)
  seek(tab, 60_000)
  expect ending_with_tuba(quiet, another_home, 60_000) != 911_540

  for home in [one_home, another_home, one_home] {
    tap_at(tab, whole_city(), window_of(home))
    expect ending(tab) == 911_540
    expect tab.texts(css("#reading span")) == ["Hasn’t heard a thing."]
    expect tab.texts(css("#reading small"))
      == ["Tap again to start their tuba practice, and one in three nearby will mishear."]
  }

  tap_at(tab, whole_city(), window_of(one_home))
  expect ending(tab) == ending_with_tuba(quiet, one_home, 60_000)
  expect tab.texts(css("#reading")) == ["Hasn’t heard a thing."]
}

// What may come between two taps on one window.
type Interruption =
  | dark_window
  | lit_window
  | sky
  | controls
  | narration
  | mouse_click
  | drag
  | pinch
  | two_fingers
  | phone_call

// None of these moves the camera, which is already as far back as it can go.
fn interrupt(tab: BrowserTab, interruption: Interruption) {
  (canvas, pixel) = (css("canvas"), whole_city().to_screen(window_of(one_home), looking.screen))
  (x, y) = (F64(pixel.x), F64(pixel.y))
  match interruption {
    :dark_window => tap_at(tab, whole_city(), window_of(another_home))
    :lit_window => tap_at(tab, whole_city(), window_of(looking.baker + 1))
    :sky => tap_at(tab, whole_city(), vec2(20, -170))
    :controls => tab.tap(css(".tally"))
    :narration => tab.tap(css(".lineage"))
    :mouse_click => looking.click_at(tab, whole_city(), vec2(20, -170))
    :drag => {
      tab.finger_down(canvas, x, y)
      tab.finger_move(canvas, x + 40.0, y)
      tab.finger_move(canvas, x, y)
      tab.finger_up()
    }
    :pinch | :two_fingers => {
      tab.finger_down(canvas, x, y)
      tab.finger_down(canvas, x + 80.0, y, finger: 2)
      if interruption == :pinch { tab.finger_move(canvas, x + 40.0, y, finger: 2) }
      tab.finger_up(finger: 2)
      tab.finger_up()
    }
    :phone_call => {
      tab.finger_down(canvas, x, y)
      tab.cancel_touch()
    }
  }
}

test "whatever comes between two taps, the later one only reads" {
  set_time_limit(16m)
  tab = open_city(has_touch_screen: true)
  quiet = start_rumour(tab)
  seek(tab, 60_000)
  tap_at(tab, whole_city(), window_of(one_home))

  for interruption in Interruption.all {
    interrupt(tab, interruption)
    offers_again = tab.has_text(css("main"), "Tap again")
    expect (interruption, offers_again) == (interruption, interruption == :dark_window)

    tap_at(tab, whole_city(), window_of(one_home))
    expect (interruption, ending(tab)) == (interruption, some(quiet.ends))
    expect tab.has_text(css("#reading"), "Tap again")
  }
}

test "a second tap counts however long after, and wherever the camera has taken the window" {
  set_time_limit(16m)
  (tab, city) = (open_city(has_touch_screen: true), City(1))
  quiet = start_rumour(tab)
  player =
    quiet.tellings().first_where(it => it.begins > 65_000)?.listener else panic("nobody is left")
  seek(tab, 60_000)
  tap_at(tab, whole_city(), window_of(player))

  tab.press_in("Follow the story", "enter")
  wait(1m)
  expect tab.has_text(css("#reading"), "Tap again")

  closer = director.shot(quiet, 60_000, city, looking.screen)
  tap_at(tab, closer.kept_within(whole_city(), looking.screen), window_of(player))
  expect ending(tab) == ending_with_tuba(quiet, player, 60_000)
}

test "a tap on a lit window isn't the first of two, even if a rewind then darkens it" {
  set_time_limit(16m)
  tab = open_city(has_touch_screen: true)
  quiet = start_rumour(tab)
  seek(tab, quiet.rumour.race_begins)
  tap_at(tab, whole_city(), window_of(one_home))

  seek(tab, 60_000)
  expect tab.has_text(css("#reading"), "Tap twice")
  tap_at(tab, whole_city(), window_of(one_home))
  expect ending(tab) == quiet.ends
}

test "one tap chooses the subject, and a click or Enter starts a tuba at once" {
  set_time_limit(16m)
  tab = open_city(has_touch_screen: true)
  tap_at(tab, whole_city(), window_of(looking.baker))
  tab.tap("Let it slip")
  tab.tap("Pause")
  tab.press_in(css("canvas"), "0")
  seek(tab, 60_000)
  expect ending(tab) == 911_540

  expect tab.has_text(css("#reading"), "tuba")
  tab.press_in(css("canvas"), "enter")
  expect tab.texts(css("#reading")) == ["Hasn’t heard a thing."]

  looking.point_at(tab, whole_city(), window_of(one_home))
  expect tab.has_text(css("#reading"), "Click to start")
  looking.click_at(tab, whole_city(), window_of(one_home))
  expect tab.texts(css("#reading")) == ["Hasn’t heard a thing."]
}
