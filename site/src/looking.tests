// Helpers for tests that look at the picture.
import shading { Vec2, vec2 }
import test_tabs { BrowserTab, TestColor, css, open_blank_tab, wait }
import ./camera { Camera }
import ./city { City }

pub const screen = vec2(872, 560)

// Opens the first city. The software GPU is slow, so nothing is drawn until `look` is called.
pub fn open_city() -> BrowserTab {
  tab = open_blank_tab()
  tab.add_gpu()
  tab.resize(872, 560)
  tab.set_frame_rate(5)
  tab.set_gpu_drawing(false)
  tab.visit("/")
  wait(600ms)
  tab
}

// Draws a frame, for `color_at` to read.
pub fn look(tab: BrowserTab) {
  tab.set_gpu_drawing(true)
  wait(200ms)
  tab.set_gpu_drawing(false)
}

pub fn whole_city() -> Camera { Camera.whole_city(City(1).height(), screen) }

// The colour of a point of the city, when it's seen through this camera.
pub fn color_at(tab: BrowserTab, camera: Camera, at: Vec2) -> TestColor {
  pixel = (at - camera.center) * camera.zoom + screen / 2
  tab.color_at(css("canvas"), F64(pixel.x), F64(pixel.y))
}

pub fn brightness(color: TestColor) -> Int { max(color.r, max(color.g, color.b)) }
