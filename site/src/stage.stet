// The canvas: it moves the rumour on, and draws the city on each frame.
import browser
import gpu
import graphics
import shading { exp, mix, smoothstep, vec2 }
import ./input { Picture }
import ./marks
import ./measures
import ./paint/dusk { Dusk, seconds }
import ./paint/scene { Scene }
import ./playback
import ./viewpoint

var screen: HTMLCanvasElement? = none
pub var has_gpu: Bool? = none

// A browser may take its GPU away, as after a long sleep, and then have none for a while.
task find_gpu {
  loop {
    @has_gpu = await gpu.start()
    if @has_gpu == true {
      await gpu.lost()
      @has_gpu = none
    }

    await sleep(2s)
  }
}

task play {
  run while @has_gpu == true and @screen is some(canvas)
  restart on playback.edition

  scene = Scene(playback.city.value, playback.timeline)
  var last_frame = await Window.next_frame()
  loop {
    frame_time = await Window.next_frame()

    // A hidden tab gets no frames, so the gap is limited.
    step(F32(min(frame_time - last_frame, 250.0) / 1000.0), canvas)
    last_frame = frame_time
    scene.draw(canvas, dusk_on(canvas, frame_time), marks.current())
  }
}

// These ease toward what the story calls for.
var night: F32 = 0
var hush: F32 = 0

fn step(elapsed: F32, canvas: HTMLCanvasElement) {
  graphics.resize_to_display(canvas)
  viewpoint.resize(vec2(F32(max(canvas.client_width, 1)), F32(max(canvas.client_height, 1))))
  playback.advance(elapsed * viewpoint.pace)
  viewpoint.step(elapsed)

  easing = 1 - exp(-elapsed * 1.5)
  @night = mix(@night, wanted_night(), easing)
  @hush = mix(@hush, wanted_hush(), easing)
}

fn wanted_night() -> F32 {
  if playback.timeline is none { 0 } else { smoothstep(-300, 150, seconds(playback.now)) }
}

fn wanted_hush() -> F32 {
  match playback.act {
    none | some(:glimpse | :spreading) => 0
    some(:race) => 1
    some(:doorstep | :scandal) => 0.7
    some(:reveal) => if playback.is_over { 0.6 } else { 1 }
  }
}

fn dusk_on(canvas: HTMLCanvasElement, frame_time: F64) -> Dusk {
  view = viewpoint.camera.view(viewpoint.screen)
  Dusk {
    view,
    zoom: viewpoint.camera.zoom,
    pixel: view.size.y / F32(canvas.height),
    time: F32(frame_time / 1000.0),
    now: seconds(playback.now),
    pace: viewpoint.pace,
    night: @night,
    hush: @hush,
  }
}

pub view Stage() {
  <Picture
    role="img"
    aria-label="A cliff of forty thousand windows at dusk. Each lights up as a rumour reaches it, in the colour of the version that it hears."
    on.mount={
      @screen = element
      measures.watch(element)
    }
  />
}
