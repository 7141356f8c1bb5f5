// Where the camera is, and who's in charge of it.
import shading { Vec2, exp, vec2 }
import extra/gestures { Motion }
import ./architecture
import ./camera { Camera, window_center }
import ./director
import ./geometry { Box, whole }
import ./layout
import ./measures
import ./network { Home }
import ./paint/rings { beacon_radius }
import ./playback
import ./sharing { Shares }

// The size of the canvas, in the page's pixels.
pub var screen = vec2(F32(max(Window.size().0, 1)), F32(max(Window.size().1, 1)))
pub var camera = Camera.whole_city(playback.city.height(), @screen)

// A close-up keeps its window in the clearing, wherever that goes.
pub type Choice = fixed(Camera) | close_up(Home)

// Where the viewer has sent the camera, or none while it follows the story.
pub var chosen: Choice? = none

// The words keep to the other side of town from the subject.
pub live are_words_on_right =
  playback.subject is some(home) and playback.city.address(home).column < architecture.columns / 2

pub live shares = Shares(whole(@screen.x), whole(@screen.y), @are_words_on_right)

// The story moves the city clear of the reveal's list. That lasts if the viewer then takes over, so
// that the city doesn't jump under their finger.
var is_beside_reveal = false

pub live is_screen_shared = @is_beside_reveal or playback.chosen_branch is not none

// The part of the screen in which shots are framed.
live clearing = if @is_screen_shared {
  @shares.clearing
} else {
  Box { right: whole(@screen.x), bottom: whole(@screen.y) }
}

pub live middle = @clearing.middle()
pub live widest = framed(Camera.whole_city(playback.city.height(), @clearing.frame()))
pub live pace = playback.act.map(act => director.pace(act, @camera.zoom)) else 1

// Where the middle of a home's window is on the screen.
pub fn on_screen(home: Home) -> Vec2 { on_screen_in(@camera, home) }

fn on_screen_in(shot: Camera, home: Home) -> Vec2 {
  shot.to_screen(window_center(playback.city.address(home)), @screen)
}

pub fn resize(size: Vec2) { @screen = size }

fn framed(shot: Camera) -> Camera { shot.shifted_to(@middle, @screen) }

pub fn step(elapsed: F32) {
  @is_beside_reveal = playback.act == :reveal and (@chosen is none or @is_beside_reveal)
  goal = chosen_camera()?.kept_within(@widest, @screen)
    else showing_subject(directed().kept_within(@widest, @screen))
  @camera = @camera.toward(goal, 1 - exp(elapsed * -2))
}

fn close_up(home: Home) -> Camera {
  framed(director.close_up(home, playback.city.value, @clearing.frame()))
}

fn chosen_camera() -> Camera? {
  match try @chosen {
    :fixed(it) => it
    :close_up(home) => close_up(home)
  }
}

fn directed() -> Camera {
  if playback.timeline is some(timeline) {
    return framed(
      director.shot(timeline.value, playback.now, playback.city.value, @clearing.frame())
    )
  }

  if playback.subject is some(home) { close_up(home) } else { @widest }
}

// Slides a shot just enough to bring the subject's window out from under the words, even if that
// takes it beyond the widest view.
fn showing_subject(shot: Camera) -> Camera {
  home = playback.subject else return shot
  window = Box.around(on_screen_in(shot, home), max(shot.zoom / 2, beacon_radius))
  way = layout.place_window(window, measures.surroundings).middle() - window.middle()
  Camera { ..shot, center: shot.center - way / shot.zoom }
}

// A drag or a pinch has to stay under the fingers, so it isn't eased. If the story had taken the
// camera beyond the widest view, it eases back from there.
pub fn drag(motion: Motion) {
  within = @camera.kept_within(@widest, @screen)
  goal = moved(within, motion)
  @camera = Camera { ..goal, center: goal.center + (@camera.center - within.center) }
  @chosen = :fixed(goal)
}

// Keys and buttons zoom about the middle of the clearing.
pub fn glide(motion: Motion) {
  centered = Motion { ..motion, x: F64(@middle.x), y: F64(@middle.y) }
  @chosen = :fixed(moved(chosen_camera() else @camera, centered))
}

pub fn zoom_by(scale: F64) { glide(Motion { x: 0.0, y: 0.0, scale }) }

pub fn close_in_on(home: Home) { @chosen = :close_up(home) }

// If the tree would cover a window that the viewer has gone to, the camera slides just enough.
pub fn uncover(home: Home) {
  if @chosen is not some(:fixed(_)) { return }

  (point, reach) = (on_screen(home), @camera.zoom + 16)
  if Box.around(point, reach).is_clear_of(@shares.panel) { return }

  slack = (@clearing.frame() / 2 - reach).max(Vec2.zero())
  way = point.max(@middle - slack).min(@middle + slack) - point
  @chosen = :fixed(Camera { ..@camera, center: @camera.center - way / @camera.zoom })
}

pub fn follow_story() { @chosen = none }

task follow_each_new_subject {
  restart on playback.subject

  @chosen = none
}

fn moved(from: Camera, motion: Motion) -> Camera {
  point = vec2(F32(motion.x), F32(motion.y))
  held = from.to_city(point - vec2(F32(motion.dx), F32(motion.dy)), @screen)
  zoom = @widest.limit_zoom(from.zoom * F32(motion.scale))
  Camera { center: held - (point - @screen / 2) / zoom, zoom }.kept_within(@widest, @screen)
}
