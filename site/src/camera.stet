// What part of the city the page shows. A window is one unit square, x runs right from the city's
// left edge, and y runs down from the quay, so every home has a negative y.
import shading { Camera2d, Vec2, vec2 }
import ./architecture { Address, columns }
import ./city { City }
import ./network { Home }

// `zoom` is the width of one window, in the page's pixels.
pub data Camera { center: Vec2, zoom: F32 }

pub fn window_center(address: Address) -> Vec2 {
  vec2(F32(address.column) + 0.5, -F32(address.row) - 0.5)
}

// Shows all of a city that's `height` rows high, with some sky and some harbour.
pub fn Camera.whole_city(height: Int, screen: Vec2) -> Camera {
  size = vec2(F32(columns) + 36, F32(height) + 62)
  Camera {
    center: vec2(F32(columns) / 2, 44 - size.y / 2),
    zoom: min(screen.x / size.x, screen.y / size.y),
  }
}

pub fn Camera.view(self, screen: Vec2) -> Camera2d {
  Camera2d { top_left: @center - screen / (2 * @zoom), size: screen / @zoom }
}

pub fn Camera.to_city(self, point: Vec2, screen: Vec2) -> Vec2 {
  @center + (point - screen / 2) / @zoom
}

pub fn Camera.to_screen(self, at: Vec2, screen: Vec2) -> Vec2 {
  (at - @center) * @zoom + screen / 2
}

// The home whose window is nearest to a point of the city, if there's one within reach.
pub fn nearest_home(city: City, at: Vec2, reach: F32) -> Home? {
  (column, row) =
    (at.x.floor().to_int_clamped(-9999, 9999), (-at.y).floor().to_int_clamped(-9999, 9999))
  span = reach.ceil().to_int_clamped(0, 20)
  var nearest: Home? = none, least = reach
  for up in -span..=span {
    for across in -span..=span {
      home = city.home_at(column + across, row + up) else continue
      distance = (window_center(city.address(home)) - at).length()
      if distance < least { (nearest, least) = (home, distance) }
    }
  }

  nearest
}
