// What part of the city the page shows. A window is one unit square, x runs right from the city's
// left edge, and y runs down from the quay, so every home has a negative y.
import shading { Camera2d, Vec2, vec2 }
import ./architecture { Address, columns }
import ./city { City }
import ./network { Home }

pub const closest_zoom: F32 = 200

// `zoom` is the width of one window, in the page's pixels.
pub data Camera { center: Vec2, zoom: F32 }

pub fn window_center(address: Address) -> Vec2 {
  vec2(F32(address.column) + 0.5, -F32(address.row) - 0.5)
}

// Shows all of a city that's `height` rows high, with some sky and some harbour.
pub fn Camera.whole_city(height: Int, screen: Vec2) -> Camera {
  size = vec2(F32(columns) + 36, F32(height) + 62)
  zoom = min(screen.x / size.x, screen.y / size.y)

  // Most of a tall screen's spare height goes to the sky, where the narration is.
  spare = screen.y / zoom - size.y
  Camera { center: vec2(F32(columns) / 2, 44 - size.y / 2 - spare * 0.2), zoom }
}

pub fn Camera.around(center: Vec2, radius: F32, screen: Vec2) -> Camera {
  Camera { center, zoom: min(screen.x, screen.y) / (2 * radius) }
}

// Shifts the picture, so that what was in the middle of the screen is at this point of it.
pub fn Camera.shifted_to(self, point: Vec2, screen: Vec2) -> Camera {
  Camera { ..self, center: @center - (point - screen / 2) / @zoom }
}

// Keeps a zoom between this camera's and the closest that's allowed.
pub fn Camera.limit_zoom(self, zoom: F32) -> F32 { max(min(zoom, closest_zoom), @zoom) }

// The nearest camera to this one that shows nothing beyond what `widest` does.
pub fn Camera.kept_within(self, widest: Camera, screen: Vec2) -> Camera {
  zoom = widest.limit_zoom(@zoom)
  slack = screen * (0.5 / widest.zoom - 0.5 / zoom)
  Camera { center: @center.max(widest.center - slack).min(widest.center + slack), zoom }
}

// Moves part of the way to a goal. The center keeps step with the view's width, so that whatever
// is in both views stays in sight all the way.
pub fn Camera.toward(self, goal: Camera, fraction: F32) -> Camera {
  ratio = @zoom / goal.zoom
  widening = ratio.pow(fraction)
  progress = if (ratio - 1).abs() < 0.01 { fraction } else { (widening - 1) / (ratio - 1) }
  Camera { center: @center.mix(goal.center, progress), zoom: @zoom / widening }
}

pub fn Camera.view(self, screen: Vec2) -> Camera2d {
  Camera2d { top_left: @center - screen / (2 * @zoom), size: screen / @zoom }
}

pub fn Camera.to_city(self, point: Vec2, screen: Vec2) -> Vec2 {
  @center + (point - screen / 2) / @zoom
}

pub fn Camera.to_screen(self, at: Vec2, screen: Vec2) -> Vec2 {
  (at - @center) * @zoom + screen / 2
}

// How far the pointer can be from the middle of a window, and still pick it: as far as its corner,
// and a fingertip more.
pub fn Camera.reach(self) -> F32 { 0.71 + 6 / @zoom }

// A window is in sight if the pointer could pick it, even when its middle is off the screen.
pub fn Camera.has_in_sight(self, window: Vec2, screen: Vec2) -> Bool {
  beyond = (window - @center).abs() - screen / (2 * @zoom)
  max(beyond.x, beyond.y) <= @reach()
}

// The home whose window is nearest to a point of the city, if there's one within reach.
pub fn nearest_home(city: City, at: Vec2, reach: F32) -> Home? {
  (column, row) =
    (at.x.floor().to_int_clamped(-9999, 9999), (-at.y).floor().to_int_clamped(-9999, 9999))
  span = reach.ceil().to_int_clamped(0, 20)
  var nearest: Home? = none, least = reach
  for up in -span..=span {
    for across in -span..=span {
      home = city.home_at(column + across, row + up) else continue
      distance = (window_center(city.address(home)) - at).length()
      if distance < least { (nearest, least) = (home, distance) }
    }
  }

  nearest
}
