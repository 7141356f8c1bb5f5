import shading { Vec2, vec2 }
import test_tabs { BrowserTab, css, wait }
import ./looking { center_of, click_on, ending, goldfish_rumour, move_to, open_city, screens, seek }
import ./tree { chosen_row }

with test_tabs

// The page gets enough frames for its camera to move in the gap.
fn click_again(tab: BrowserTab, gap: Duration) {
  tab.set_frame_rate(25)
  wait(gap)
  tab.pointer_down()
  tab.pointer_up()
  tab.set_frame_rate(5)
}

fn double_click_on(tab: BrowserTab, point: Vec2, gap: Duration) {
  click_on(tab, point)
  click_again(tab, gap)
}

test "a double click on a row chooses its branch, and starts no tuba behind it" {
  set_time_limit(16m)
  tab = goldfish_rumour()
  tab.click("Family tree")
  wait(8s)
  double_click_on(tab, vec2(952, 424), each(80ms, 300ms))
  expect chosen_row(tab) == "… has borrowed a second goldfish. 37 / 37"
  expect ending(tab) == 911_540 and tab.is_focused("Branches")

  seek(tab, 911_540)
  expect tab.texts(css(".tally span")) == ["40,000 of 40,000 homes", "329 versions"]
}

test "a double click chooses the window that it began on, and one on New secret chooses none" {
  set_time_limit(16m)
  (tab, gap) = (open_city(size: screens[2]), each(80ms, 300ms))
  double_click_on(tab, vec2(195, 482), gap)
  expect tab.texts(css(".composer span")) == ["on the thirteenth floor"]

  tab.click("Let it slip")
  wait(2s)
  double_click_on(tab, center_of(tab.bounding_box("New secret")), gap)
  expect tab.is_visible("Choose a window, and give its tenant a small secret.")
  expect tab.count(css(".composer")) == 0
}

test "a double click starts one tuba though the camera moves, and a click elsewhere starts another" {
  set_time_limit(16m)
  tab = goldfish_rumour()
  tab.click("Play")
  wait(2s)
  move_to(tab, vec2(1000, 500))
  expect tab.has_text(css("#reading"), "Click to start")
  click_on(tab, vec2(1000, 500))
  with_one = ending(tab)
  expect tab.texts(css("#reading")) == ["Hasn’t heard a thing."] and with_one != 911_540

  click_again(tab, each(80ms, 300ms))
  expect ending(tab) == with_one

  move_to(tab, vec2(1000, 450))
  expect tab.has_text(css("#reading"), "Click to start")
  click_on(tab, vec2(1000, 450))
  expect tab.texts(css("#reading")) == ["Hasn’t heard a thing."] and ending(tab) != with_one
}
