// What part of the city the page shows. A window is one unit square, x runs right from the city's
// left edge, and y runs down from the quay, so every home has a negative y.
import shading { Camera2d, Vec2, vec2 }
import ./architecture { Address, columns }

// `zoom` is the width of one window, in the page's pixels.
pub data Camera { center: Vec2, zoom: F32 }

pub fn window_center(address: Address) -> Vec2 {
  vec2(F32(address.column) + 0.5, -F32(address.row) - 0.5)
}

// Shows all of a city that's `height` rows high, with some sky and some harbour.
pub fn Camera.whole_city(height: Int, screen: Vec2) -> Camera {
  size = vec2(F32(columns) + 36, F32(height) + 62)
  Camera {
    center: vec2(F32(columns) / 2, 44 - size.y / 2),
    zoom: min(screen.x / size.x, screen.y / size.y),
  }
}

pub fn Camera.view(self, screen: Vec2) -> Camera2d {
  Camera2d { top_left: @center - screen / (2 * @zoom), size: screen / @zoom }
}
