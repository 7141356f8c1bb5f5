// Helpers for tests that look at the page.
import shading { Vec2, vec2 }
import test_tabs { BoundingBox, BrowserTab, TestColor, css, open_blank_tab, wait }
import ./camera { Camera, window_center }
import ./city { City }
import ./layout { Box }
import ./measures { whole }
import ./room { Room, middle_of, size_of }
import ./samples { baker, default_screen, goldfish, laptop, window_of }
import ./timeline { Timeline }

// The software GPU is slow, so nothing is drawn until `look` is called.
pub fn open_city(
  address: Str = "/",
  has_touch_screen: Bool = false,
  size: Vec2 = default_screen,
) -> BrowserTab {
  tab = open_blank_tab()
  if has_touch_screen { tab.add_touch_screen() }
  tab.add_gpu()
  resize_to(tab, size)
  tab.set_frame_rate(5)
  tab.set_gpu_drawing(false)
  tab.visit(address)
  wait(600ms)
  tab
}

pub fn resize_to(tab: BrowserTab, size: Vec2) { tab.resize(whole(size.x), whole(size.y)) }

// Draws a frame, for `color_at` to read.
pub fn look(tab: BrowserTab) {
  tab.set_gpu_drawing(true)
  wait(200ms)
  tab.set_gpu_drawing(false)
}

pub fn whole_city() -> Camera { Camera.whole_city(City(1).height(), default_screen) }

// The colour of a point of the city, when it's seen through this camera.
pub fn color_at(tab: BrowserTab, camera: Camera, at: Vec2) -> TestColor {
  pixel = camera.to_screen(at, default_screen)
  tab.color_at(css("canvas"), F64(pixel.x), F64(pixel.y))
}

pub fn brightness(color: TestColor) -> Int { max(color.r, max(color.g, color.b)) }

// How many degrees round the colour wheel a colour is from a hue.
pub fn hue_error(color: TestColor, hue: Int) -> Int {
  (r, g, b) = (F64(color.r), F64(color.g), F64(color.b))
  seen = ((1.732 * (g - b)).atan2(2.0 * r - g - b) * 57.3).to_int_clamped(-180, 180)
  ((seen - hue + 180).floor_mod(360) - 180).abs()
}

pub fn point_at(tab: BrowserTab, camera: Camera, at: Vec2) {
  pixel = camera.to_screen(at, default_screen)
  tab.point_at(css("canvas"), F64(pixel.x), F64(pixel.y))
}

pub fn click_at(tab: BrowserTab, camera: Camera, at: Vec2) {
  point_at(tab, camera, at)
  tab.pointer_down()
  tab.pointer_up()
}

pub fn tap_at(tab: BrowserTab, camera: Camera, at: Vec2) {
  pixel = camera.to_screen(at, default_screen)
  tab.finger_down(css("canvas"), F64(pixel.x), F64(pixel.y))
  tab.finger_up()
}

// These take a point of the screen, whatever is there.
pub fn move_to(tab: BrowserTab, point: Vec2) {
  tab.point_at(css("body"), F64(point.x), F64(point.y))
}

pub fn click_on(tab: BrowserTab, point: Vec2) {
  move_to(tab, point)
  tab.pointer_down()
  tab.pointer_up()
}

pub fn tap_on(tab: BrowserTab, point: Vec2) {
  tab.finger_down(css("body"), F64(point.x), F64(point.y))
  tab.finger_up()
}

// When the page's rumour ends, which a tuba changes.
pub fn ending(tab: BrowserTab) -> Int? { tab.attribute("Time", "max")?.to_int() }

// Gives the baker his secret, pauses with the whole city in view, and returns the rumour that the
// page should then play.
pub fn start_rumour(tab: BrowserTab) -> Timeline {
  click_at(tab, whole_city(), window_of(baker))
  tab.click("Let it slip")
  tab.click("Pause")
  tab.press_in(css("canvas"), "0")
  goldfish()
}

// The baker's rumour on a laptop, paused at 60,000, with the camera following the story.
pub fn goldfish_rumour() -> BrowserTab {
  tab = open_city(size: laptop)
  click_on(tab, vec2(195, 482))
  tab.click("Let it slip")
  tab.click("Pause")
  seek(tab, 60_000)
  tab
}

// Drags the rumour to a moment, and lets the light and the camera settle.
pub fn seek(tab: BrowserTab, time: Int) {
  tab.type("Time", "{time}")
  wait(8s)
}

// Starts the baker's rumour, and follows it on a screen of this size, pointing at nothing.
pub fn follow_on(size: Vec2) -> (BrowserTab, Timeline) {
  tab = open_city()
  timeline = start_rumour(tab)
  tab.click("Follow the story")
  resize_to(tab, size)
  tab.point_at(css("canvas"), 2.0, 2.0)
  tab.hover(css(".tally"))
  (tab, timeline)
}

// The part of a screen that's left for the city beside a long list about the baker.
pub fn clearing_on(size: Vec2) -> Box { Room(whole(size.x), whole(size.y), true).clearing }

// The whole city, in that clearing.
pub fn city_in_clearing(size: Vec2) -> Camera {
  Camera.whole_city(City(1).height(), size_of(clearing_on(size)))
    .shifted_to(middle_of(clearing_on(size)), size)
}

pub fn grown(box: BoundingBox, by: F32) -> BoundingBox {
  more = F64(by)
  BoundingBox {
    x: box.x - more,
    y: box.y - more,
    width: box.width + 2.0 * more,
    height: box.height + 2.0 * more,
  }
}

pub fn speck(at: Vec2) -> BoundingBox {
  BoundingBox { x: F64(at.x), y: F64(at.y), width: 1.0, height: 1.0 }
}

pub fn center_of(box: BoundingBox) -> Vec2 {
  vec2(F32(box.x + box.width / 2.0), F32(box.y + box.height / 2.0))
}

pub fn is_within(inner: BoundingBox, outer: BoundingBox) -> Bool {
  outer.x <= inner.x
    and inner.x + inner.width <= outer.x + outer.width
    and outer.y <= inner.y
    and inner.y + inner.height <= outer.y + outer.height
}
