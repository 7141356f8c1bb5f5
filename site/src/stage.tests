import test_tabs { BrowserTab, css }
import ./city { City }
import ./looking { open_city, seek, start_rumour, tap_at, whole_city, window_of }
import ./luck { Tuba }
import ./network { Home }
import ./timeline { Timeline }

with test_tabs

// Two homes that are still dark at 60,000.
const one_home: Home = 21_000
const another_home: Home = 15_000

// When the page's rumour ends, which a tuba at either of those homes changes.
fn ending(tab: BrowserTab) -> Int? { tab.attribute("Time", "max")?.to_int() }

fn ending_with_tuba(quiet: Timeline, home: Home, begins: Int) -> Int {
  ends = quiet.with_tuba(Tuba { at: City(1).address(home), begins }, City(1)).ends
  expect ends != quiet.ends
  ends
}

test "a finger's first tap reads a dark window, and its second starts the tuba" {
  set_time_limit(16m)
  tab = open_city(has_touch_screen: true)
  quiet = start_rumour(tab)
  seek(tab, 60_000)
  expect ending_with_tuba(quiet, another_home, 60_000) != 911_540

  for home in [one_home, another_home, one_home] {
    tap_at(tab, whole_city(), window_of(home))
    expect ending(tab) == 911_540
    expect tab.texts(css("#reading span")) == ["Hasn’t heard a thing."]
    expect tab.has_text(css("#reading small"), "Tap again")
  }

  tap_at(tab, whole_city(), window_of(one_home))
  expect ending(tab) == ending_with_tuba(quiet, one_home, 60_000)
  expect tab.texts(css("#reading")) == ["Hasn’t heard a thing."]
}
