// The canvas: it moves the rumour on, and draws the city on each frame.
import browser
import gpu
import graphics
import shading { exp, mix, smoothstep, vec2 }
import extra/gestures
import ./marks
import ./measures
import ./network { Home }
import ./paint/dusk { Dusk, seconds }
import ./paint/scene { Scene }
import ./playback
import ./presses
import ./viewpoint

var screen: HTMLCanvasElement? = none
pub var has_gpu: Bool? = none

// Enter only reaches the picture while this is true.
pub var has_focus = false

// A browser may take its GPU away, as after a long sleep, and then have none for a while.
task find_gpu {
  loop {
    @has_gpu = await gpu.start()
    if @has_gpu == true {
      await gpu.lost()
      @has_gpu = none
    }

    await sleep(2s)
  }
}

task play {
  run while @has_gpu == true and @screen is some(canvas)
  restart on playback.edition

  scene = Scene(playback.city.value, playback.timeline)
  var last_frame = await Window.next_frame()
  loop {
    frame_time = await Window.next_frame()

    // A hidden tab gets no frames, so the gap is limited.
    step(F32(min(frame_time - last_frame, 250.0) / 1000.0), canvas)
    last_frame = frame_time
    scene.draw(canvas, dusk_on(canvas, frame_time), marks.current())
  }
}

// These ease toward what the story calls for.
var night: F32 = 0
var hush: F32 = 0

fn step(elapsed: F32, canvas: HTMLCanvasElement) {
  graphics.resize_to_display(canvas)
  viewpoint.resize(vec2(F32(max(canvas.client_width, 1)), F32(max(canvas.client_height, 1))))
  playback.advance(elapsed * viewpoint.pace)
  viewpoint.step(elapsed)

  easing = 1 - exp(-elapsed * 1.5)
  @night = mix(@night, wanted_night(), easing)
  @hush = mix(@hush, wanted_hush(), easing)
}

fn wanted_night() -> F32 {
  if playback.timeline is none { 0 } else { smoothstep(-300, 150, seconds(playback.now)) }
}

fn wanted_hush() -> F32 {
  match playback.act {
    none | some(:glimpse | :spreading) => 0
    some(:race) => 1
    some(:doorstep | :scandal) => 0.7
    some(:reveal) => if playback.is_over { 0.6 } else { 1 }
  }
}

fn dusk_on(canvas: HTMLCanvasElement, frame_time: F64) -> Dusk {
  view = viewpoint.camera.view(viewpoint.screen)
  Dusk {
    view,
    zoom: viewpoint.camera.zoom,
    pixel: view.size.y / F32(canvas.height),
    time: F32(frame_time / 1000.0),
    now: seconds(playback.now),
    pace: viewpoint.pace,
    night: @night,
    hush: @hush,
  }
}

// A pen counts as a finger, since not all of them can hover.
fn is_finger(event: PointerEvent) -> Bool { event.touch or event.pen }

fn follow(event: PointerEvent) {
  point = vec2(F32(event.x), F32(event.y))
  if is_finger(event) or not viewpoint.is_resting_at(point) {
    viewpoint.point_at(point, is_by_finger: is_finger(event))
  }
}

fn click(home: Home) {
  match playback.effect_of_click(home) {
    some(:start_tuba(_)) => playback.start_tuba(home)
    some(:open_branch(_)) => {
      // The camera may move over for the tree.
      viewpoint.stay_on(home)
      playback.open_branch(home)
      viewpoint.uncover(home)
    }
    none => if playback.timeline is none { playback.choose(home) }
  }
}

// The window that the latest press came down on. The camera may move before it's let go.
var pressed_home: Home? = none

// A finger has to tap a window to read it, so its first tap only offers what a click would do.
fn lift(event: PointerEvent, is_tap: Bool) {
  offered = playback.offered
  playback.withdraw_offer()
  home = @pressed_home else return
  if not is_tap or not presses.is_aimed_at(@screen) { return }

  if is_finger(event) { viewpoint.stay_on(home) }
  if is_finger(event) and playback.effect_of_click(home) is some(effect) and offered != effect {
    playback.offer(effect)
  } else {
    click(home)
  }
}

task withdraw_offer_at_any_other_press {
  loop {
    await Window.wait_for_press_outside("canvas")
    playback.withdraw_offer()
  }
}

// With the keys, the middle of the clearing stands in for the pointer.
fn press(event: KeyEvent) {
  if event.key == "Enter" {
    event.prevent_default()
    if viewpoint.pointed_home is some(home) { click(home) }
  }

  if gestures.key(event, F64(viewpoint.screen.x), F64(viewpoint.screen.y)) is some(motion) {
    viewpoint.glide(motion)
    viewpoint.point_at(viewpoint.middle)
  }
}

pub view Stage() {
  var pointers = gestures.Pointers()

  <canvas
    class="once"
    role="img"
    aria-label="A cliff of forty thousand windows at dusk. Each lights up as a rumour reaches it, in the colour of the version that it hears."
    on.mount={
      @screen = element
      measures.watch(element)
    }
    tabindex="0"
    on.focus={@has_focus = true}
    on.blur={@has_focus = false}
    on.keydown={press(event)}
    on.pointerdown={
      follow(event)
      @pressed_home = viewpoint.pointed_home
      if event.button == 0 { @pointers.press(event) }
    }
    on.pointermove={
      follow(event)
      if @pointers.move(event) is some(motion) { viewpoint.drag(motion) }
    }
    on.pointerup={lift(event, @pointers.lift(event))}
    on.pointerleave={if not is_finger(event) { viewpoint.point_at(none) }}
    on.pointercancel={
      @pointers.cancel(event)
      playback.withdraw_offer()
    }
    on.wheel.prevent={
      viewpoint.drag(gestures.wheel(event, always_zooms: true))
      playback.withdraw_offer()
    }
  ></canvas>
}
