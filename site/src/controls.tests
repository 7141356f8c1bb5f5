import test_tabs
import ./looking { open_city, start_rumour }

with test_tabs

test "an arrow key moves Time by five seconds, and stops at either end" {
  set_time_limit(16m)
  tab = open_city()
  _ = start_rumour(tab)
  for (from, key, to) in [
    ("100000", "right", "105000"),
    ("105000", "left", "100000"),
    ("3000", "left", "0"),
    ("910000", "right", "911540"),
  ] {
    tab.type("Time", from)
    tab.press_in("Time", key)
    expect tab.value("Time") == to
  }
}
