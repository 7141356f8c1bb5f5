// What the mouse, a finger and the keys do to the picture, and which presses the page ignores.
//
// A click on a window takes three steps. The pointer picks a window (`follow_pointer`). The button
// comes down, which fixes what it may act on (`press_picture` and `aim_press`). And it's let go
// (`release_picture`), which leads to `click`.
import browser
import shading { Vec2, vec2 }
import extra/gestures
import ./camera { nearest_home }
import ./network { Home }
import ./playback
import ./viewpoint

// A pen counts as a finger, since not all of them can hover.
fn is_finger(event: PointerEvent) -> Bool { event.touch or event.pen }

// A mouse that goes fewer pixels than this hasn't been moved.
const tremble: F32 = 4

fn has_moved(from: Vec2, to: Vec2) -> Bool { (to - from).length() >= tremble }

fn pixel(x: F64, y: F64) -> Vec2 { vec2(F32(x), F32(y)) }

// Pointing at a window

var pointer: Vec2? = none
pub var is_by_finger = false

// A window that stays pointed at, wherever the camera takes it. It's the one that a finger last
// tapped, since a finger then leaves the screen, or one that opened the tree, until the mouse
// moves.
var held_home: Home? = none

// The window that's under the pointer, or failing that, within a fingertip of it.
pub live pointed_home = if @held_home is none and @pointer is some(point) {
  shot = viewpoint.camera
  nearest_home(playback.city.value, shot.to_city(point, viewpoint.screen), shot.reach())
} else {
  @held_home
}

fn point_at(point: Vec2?, is_by_finger: Bool = false) {
  (@pointer, @is_by_finger, @held_home) = (point, is_by_finger, none)
}

fn follow_pointer(event: PointerEvent) {
  point = pixel(event.x, event.y)
  is_mouse_still = not is_finger(event)
    and not @is_by_finger
    and @pointer is some(last)
    and not has_moved(last, point)
  if @held_home is none or not is_mouse_still { point_at(point, is_by_finger: is_finger(event)) }
}

// Clicking a window

// What a click on a window does during a rumour.
pub type Effect = start_tuba(Home) | open_branch(Home)

// Only somebody who hasn't heard yet has time for the tuba.
pub fn effect_of_click(home: Home) -> Effect? {
  timeline = try playback.timeline
  if timeline.latest_heard(home, playback.now) is not none { return :open_branch(home) }

  is_free = home != timeline.subject() and not playback.has_tuba_out(home)
  if is_free { :start_tuba(home) } else { none }
}

fn click(home: Home) {
  match effect_of_click(home) {
    some(:start_tuba(_)) => playback.start_tuba(home)
    some(:open_branch(_)) => {
      // The camera may move over for the tree.
      @held_home = home
      playback.open_branch(home)
      viewpoint.uncover(home)
    }
    none => if playback.timeline is none { playback.choose(home) }
  }
}

// The window that the latest press came down on. The camera may move before it's let go.
var pressed_home: Home? = none

// A finger has to tap a window to read it, so its first tap only offers what a click would do. This
// is what one more tap would do.
pub var offered: Effect? = none

fn press_picture(event: PointerEvent) {
  follow_pointer(event)
  @pressed_home = @pointed_home
}

// The end of a drag or a pinch does nothing but withdraw the offer.
fn release_picture(event: PointerEvent, is_click_or_tap: Bool) {
  last_offer = @offered
  @offered = none
  home = @pressed_home else return
  if not is_click_or_tap or not is_aimed_at(target_of(event)) { return }

  if is_finger(event) { @held_home = home }
  if is_finger(event) and effect_of_click(home) is some(effect) and last_offer != effect {
    @offered = effect
  } else {
    click(home)
  }
}

task withdraw_offer_at_any_other_press {
  loop {
    await Window.wait_for_press_outside("canvas")
    @offered = none
  }
}

task start_afresh_with_each_subject {
  restart on playback.subject

  point_at(none)
  @offered = none
}

// Enter only reaches the picture while this is true.
pub var has_focus = false

// With the keys, the middle of the clearing stands in for the pointer.
fn answer_key(event: KeyEvent) {
  if event.key == "Enter" {
    event.prevent_default()
    if @pointed_home is some(home) { click(home) }
  }

  if gestures.key(event, F64(viewpoint.screen.x), F64(viewpoint.screen.y)) is some(motion) {
    viewpoint.glide(motion)
    point_at(viewpoint.middle)
  }
}

// A canvas that answers the mouse, fingers and keys.
pub view Picture(...canvas) {
  var pointers = gestures.Pointers()

  <canvas
    ...
    tabindex="0"
    data-double-click="acts-once"
    on.focus={@has_focus = true}
    on.blur={@has_focus = false}
    on.keydown={answer_key(event)}
    on.pointerdown={
      press_picture(event)
      if event.button == 0 { @pointers.press(event) }
    }
    on.pointermove={
      follow_pointer(event)
      if @pointers.move(event) is some(motion) { viewpoint.drag(motion) }
    }
    on.pointerup={release_picture(event, @pointers.lift(event))}
    on.pointerleave={if not is_finger(event) { point_at(none) }}
    on.pointercancel={
      @pointers.cancel(event)
      @offered = none
    }
    on.wheel.prevent={
      viewpoint.drag(gestures.wheel(event, always_zooms: true))
      @offered = none
    }
  ></canvas>
}

// Ignoring stray presses, anywhere on the page
//
// A click moves the camera and the words, so the rest of a double click would otherwise go to
// whatever they had brought under the mouse.

// The most milliseconds between one click's end and the next one's start, in a double click. It's
// timed by the events, since the page may have stopped in between to work out a rumour.
const double_click_gap = 500.0

// Clicks of a mouse that hasn't moved. Those after the first may only press its control `again`,
// and not even that if it has `data-double-click="acts-once"`.
data Streak { point: Vec2, last_time: F64, again: Element? }

var streak: Streak? = none

// What the latest press may act on.
var aim: Element? = none

fn is_aimed_at(target: Element?) -> Bool { @aim?.contains(target) else false }

fn target_of(event: PointerEvent) -> Element {
  browser.event_of(event.handle)?.target_element else panic("a press is on something")
}

// These hear each event before the element that it's for does.
pub fn watch_for_stray_presses(page: HTMLElement) {
  page.on_pointermove(
    event => end_streak_if_moved(pixel(event.client_x, event.client_y)),
    capture: true,
  )
  page.on_mousedown(event => drop_if_stray(event), capture: true)
  page.on_click(event => drop_if_stray(event), capture: true)
}

pub fn aim_press(event: PointerEvent) {
  point = pixel(event.client_x, event.client_y)
  end_streak_if_moved(point)
  is_click = not is_finger(event) and event.button == 0
  if is_click and @streak is some(it) and event.time_stamp - it.last_time <= double_click_gap {
    @aim = it.again
    return
  }

  target = target_of(event)
  control: Element = target.closest("button, select, [role=treeitem]") else target
  again = if control.matches("[data-double-click=acts-once]") { none } else { some(control) }
  @aim = control
  @streak = if is_click { Streak { point, last_time: event.time_stamp, again } } else { none }
}

pub fn time_release(event: PointerEvent) {
  if edit @streak is some(it) { it.last_time = event.time_stamp }
}

fn end_streak_if_moved(point: Vec2) {
  if @streak is some(it) and has_moved(it.point, point) { @streak = none }
}

// A click that's made by a key has no `detail`, and is always meant.
fn drop_if_stray(event: MouseEvent) {
  if event.detail > 0 and not is_aimed_at(event.target_element) {
    event.prevent_default()
    event.stop_propagation()
  }
}
