import test_tabs { css, wait }
import ./looking {
  follow_goldfish_on_laptop, grown, open_city, resize_to, seek, start_goldfish_from_afar,
}
import ./samples { supported_screens }

with test_tabs

test "an arrow key moves Time by five seconds, and stops at either end" {
  set_time_limit(16m)
  tab = open_city()
  _ = start_goldfish_from_afar(tab)
  for (from, key, to) in [
    ("100000", "right", "105000"),
    ("105000", "left", "100000"),
    ("3000", "left", "0"),
    ("910000", "right", "911540"),
  ] {
    tab.type("Time", from)
    tab.press_in("Time", key)
    expect tab.value("Time") == to
  }
}

test "every arrow does so from any moment, even held down, and a drag is finer" {
  set_time_limit(16m)
  tab = open_city()
  ends = start_goldfish_from_afar(tab).ends
  for (key, way) in [("right", 1), ("up", 1), ("left", -1), ("down", -1)] {
    for from in [1, 7777, 456_789, ends - 5001] {
      tab.type("Time", "{from}")
      tab.focus("Time")
      tab.key_down(key)
      expect tab.value("Time") == "{(from + way * 5000).clamp(0, ends)}"
      tab.key_repeat(key)
      tab.key_up(key)
      expect tab.value("Time") == "{(from + way * 10_000).clamp(0, ends)}"
    }
  }

  tab.point_at("Time", 60.0, 8.0)
  tab.pointer_down()
  before = tab.value("Time").to_int() else panic("Time is a number")
  tab.point_at("Time", 60.5, 8.0)
  tab.pointer_up()
  expect tab.value("Time").to_int() is some(after) and 0 < after - before < 5000
}

test "holding Time's thumb doesn't pause" {
  set_time_limit(16m)
  tab = follow_goldfish_on_laptop(60_000)
  tab.click("Play")
  tab.point_at("Time", 30.0, 8.0)
  tab.pointer_down()
  held = tab.texts(css(".tally span"))
  wait(2s)
  expect tab.is_visible("Pause") and tab.texts(css(".tally span")) != held
  tab.pointer_up()
}

test "on a touch screen, neither the controls nor the narration covers a zoom button" {
  set_time_limit(16m)
  (tab, size) = (open_city(has_touch_screen: true), each(supported_screens))
  _ = start_goldfish_from_afar(tab)
  resize_to(tab, size)
  for is_following in [false, true] {
    if is_following { tab.tap("Follow the story") }
    expect tab.is_visible("Follow the story") == not is_following

    for now in [60_000, 911_540] {
      seek(tab, now)
      for _ in 0..2 {
        for button in ["Zoom in", "Zoom out", "Show all"] {
          box = tab.bounding_box(button)
          expect not tab.bounding_box(css(".controls")).overlaps(grown(box, 2))
          expect not tab.bounding_box(css(".narration")).overlaps(box)
        }

        tab.tap(css("#tree-button"))
      }
    }
  }
}
