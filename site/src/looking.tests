// Helpers for tests that open the page and look at it.
//
// Each such test begins with `set_time_limit(16m)`. The page works out whole rumours and its GPU is
// drawn in software, so many take about the usual limit of 30 seconds, and a few take minutes. The
// rest is for a slow or busy machine. Stet only takes that call as a line of the test itself, with
// a literal, so no helper or constant can stand in for it.
import shading { Vec2, vec2 }
import test_tabs { BoundingBox, BrowserTab, TestColor, css, open_blank_tab, wait }
import ./camera { Camera, window_center }
import ./city { City }
import ./geometry { Box, whole }
import ./pointing { canvas_pixel, click_at, hover_at, window_from_afar }
import ./samples { baker, default_screen, goldfish, laptop }
import ./sharing { Shares }
import ./timeline { Timeline }

// The software GPU is slow, so nothing is drawn until `look` is called.
pub fn open_city(
  address: Str = "/",
  has_touch_screen: Bool = false,
  size: Vec2 = default_screen,
) -> BrowserTab {
  tab = open_blank_tab()
  if has_touch_screen { tab.add_touch_screen() }
  tab.add_gpu()
  resize_to(tab, size)
  tab.set_frame_rate(5)
  tab.set_gpu_drawing(false)
  tab.visit(address)
  wait(600ms)
  tab
}

pub fn resize_to(tab: BrowserTab, size: Vec2) { tab.resize(whole(size.x), whole(size.y)) }

// Draws a frame, for `color_at` to read.
pub fn look(tab: BrowserTab) {
  tab.set_gpu_drawing(true)
  wait(200ms)
  tab.set_gpu_drawing(false)
}

// The colour of a point of the city, when it's seen through this camera.
pub fn color_at(tab: BrowserTab, camera: Camera, at: Vec2) -> TestColor {
  pixel = camera.to_screen(at, default_screen)
  tab.color_at(css("canvas"), F64(pixel.x), F64(pixel.y))
}

pub fn brightness(color: TestColor) -> Int { max(color.r, max(color.g, color.b)) }

// How many degrees round the colour wheel a colour is from a hue.
pub fn hue_error(color: TestColor, hue: Int) -> Int {
  (r, g, b) = (F64(color.r), F64(color.g), F64(color.b))
  seen = ((1.732 * (g - b)).atan2(2.0 * r - g - b) * 57.3).to_int_clamped(-180, 180)
  ((seen - hue + 180).floor_mod(360) - 180).abs()
}

// When the page's rumour ends, which a tuba changes.
pub fn ending(tab: BrowserTab) -> Int? { tab.attribute("Time", "max")?.to_int() }

// Gives the baker his secret on a fresh page of this size, and pauses at once. The camera follows
// the story.
fn start_goldfish(tab: BrowserTab, size: Vec2) {
  click_at(tab, window_from_afar(baker, size))
  tab.click("Let it slip")
  tab.click("Pause")
}

// Starts it with the camera held on the whole city, and returns what the page should then play.
pub fn start_goldfish_from_afar(tab: BrowserTab) -> Timeline {
  start_goldfish(tab, default_screen)
  tab.press_in(css("canvas"), "0")
  goldfish()
}

// Opens it on a laptop, with the camera following the story.
pub fn follow_goldfish_on_laptop(paused_at: Int, has_touch_screen: Bool = false) -> BrowserTab {
  tab = open_city(has_touch_screen: has_touch_screen, size: laptop)
  start_goldfish(tab, laptop)
  seek(tab, paused_at)
  tab
}

// Opens it at its start, with the camera following the story, and then changes the screen's size.
// The mouse is left pointing at no window.
pub fn follow_goldfish_resized_to(size: Vec2) -> (BrowserTab, Timeline) {
  tab = open_city()
  timeline = start_goldfish_from_afar(tab)
  tab.click("Follow the story")
  resize_to(tab, size)
  hover_at(tab, canvas_pixel(vec2(2, 2)))
  tab.hover(css(".tally"))
  (tab, timeline)
}

pub fn show_whole_city(tab: BrowserTab) {
  tab.click("Show all")
  wait(8s)
}

// Drags the rumour to a moment, and lets the light and the camera settle.
pub fn seek(tab: BrowserTab, time: Int) {
  tab.type("Time", "{time}")
  wait(8s)
}

// The part of a screen that's left for the city beside a long list about the baker.
pub fn clearing_on(size: Vec2) -> Box { Shares(whole(size.x), whole(size.y), true).clearing }

// The whole city, in that clearing.
pub fn city_in_clearing(size: Vec2) -> Camera {
  Camera.whole_city(City(1).height(), clearing_on(size).frame())
    .shifted_to(clearing_on(size).middle(), size)
}

// Reads one value out of an element's style, such as "left: 12.5px; rotate: 3.1rad;".
pub fn style_of(tab: BrowserTab, target: Str, name: Str) -> Text {
  style = tab.attribute(target, "style") else panic("it has no style")
  values = style.split(';').list().filter_map(entry => entry.trim().strip_prefix("{name}: "))
  values.first() else panic("its style has no {name}")
}

pub fn grown(box: BoundingBox, by: F32) -> BoundingBox {
  more = F64(by)
  BoundingBox {
    x: box.x - more,
    y: box.y - more,
    width: box.width + 2.0 * more,
    height: box.height + 2.0 * more,
  }
}

pub fn speck(at: Vec2) -> BoundingBox {
  BoundingBox { x: F64(at.x), y: F64(at.y), width: 1.0, height: 1.0 }
}

pub fn center_of(box: BoundingBox) -> Vec2 {
  vec2(F32(box.x + box.width / 2.0), F32(box.y + box.height / 2.0))
}

pub fn is_within(inner: BoundingBox, outer: BoundingBox) -> Bool {
  outer.x <= inner.x
    and inner.x + inner.width <= outer.x + outer.width
    and outer.y <= inner.y
    and inner.y + inner.height <= outer.y + outer.height
}
