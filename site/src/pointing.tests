// Helpers for tests that use the mouse or a finger, as in `click_at(tab, home_window(baker))`.
import shading { Vec2 }
import test_tabs { BrowserTab, css, wait }
import ./camera { Camera }
import ./city { City }
import ./network { Home }
import ./samples { default_screen, whole_city, window_of }

// Where to point. A step fails if something other than the `target` is at that pixel.
pub data Spot { target: Text, pixel: Vec2 }

// A pixel from the screen's top left, whatever is there.
pub fn screen_pixel(pixel: Vec2) -> Spot { Spot { target: css("body"), pixel } }

// The same, where no words are in the way of the picture.
pub fn canvas_pixel(pixel: Vec2) -> Spot { Spot { target: css("canvas"), pixel } }

// A point of the city, as this camera shows it on the default screen.
pub fn city_point(at: Vec2, camera: Camera = whole_city()) -> Spot {
  canvas_pixel(camera.to_screen(at, default_screen))
}

pub fn home_window(home: Home, camera: Camera = whole_city()) -> Spot {
  city_point(window_of(home), camera: camera)
}

// A home's window, on a screen of any size that shows the whole city.
pub fn window_from_afar(home: Home, size: Vec2) -> Spot {
  canvas_pixel(Camera.whole_city(City(1).height(), size).to_screen(window_of(home), size))
}

pub fn hover_at(tab: BrowserTab, spot: Spot) {
  tab.point_at(spot.target, F64(spot.pixel.x), F64(spot.pixel.y))
}

pub fn click_at(tab: BrowserTab, spot: Spot) {
  hover_at(tab, spot)
  tab.pointer_down()
  tab.pointer_up()
}

pub fn tap_at(tab: BrowserTab, spot: Spot) {
  tab.finger_down(spot.target, F64(spot.pixel.x), F64(spot.pixel.y))
  tab.finger_up()
}

// Presses the mouse at a pixel, makes each of these moves with a pause after it, and lets go.
pub fn drag_canvas(tab: BrowserTab, from: Vec2, moves: [Vec2], pause: Duration = 0s) {
  var pixel = from
  hover_at(tab, canvas_pixel(pixel))
  tab.pointer_down()
  for move in moves {
    pixel += move
    hover_at(tab, canvas_pixel(pixel))
    wait(pause)
  }

  tab.pointer_up()
}
