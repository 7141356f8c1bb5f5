// Where the camera is, and what the pointer does to it.
import shading { Vec2, exp, vec2 }
import ./camera { Camera, nearest_home }
import ./network { Home }
import ./playback

// The size of the canvas, in the page's pixels.
pub var screen = vec2(1280, 800)

pub live camera = Camera.whole_city(playback.city.height(), @screen)

pub fn resize(size: Vec2) { @screen = size }

// The window that's under a point of the canvas, or failing that, within a fingertip of it.
pub fn home_under(point: Vec2) -> Home? {
  nearest_home(playback.city.value, @camera.to_city(point, @screen), 0.71 + 6 / @camera.zoom)
}
