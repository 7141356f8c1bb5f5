// The page: it finds a GPU, and draws the city on each frame.
import browser
import gpu
import graphics
import shading { vec2 }
import ./camera { Camera }
import ./city { City }
import ./paint/dusk { Dusk }
import ./paint/scene { Scene }

var screen: HTMLCanvasElement? = none
var has_gpu: Bool? = none

// A browser may take its GPU away, as after a long sleep, and then have none for a while.
task find_gpu {
  loop {
    @has_gpu = await gpu.start()
    if @has_gpu == true {
      await gpu.lost()
      @has_gpu = none
    }

    await sleep(2s)
  }
}

task play {
  run while @has_gpu == true and @screen is some(canvas)

  city = City(1)
  scene = Scene(city)
  loop {
    now = await Window.next_frame()
    graphics.resize_to_display(canvas)
    size = vec2(F32(canvas.width), F32(canvas.height))
    view = Camera.whole_city(city.height(), size).view(size)
    scene.draw(canvas, Dusk {
      view,
      pixel: view.size.y / size.y,
      time: F32(now / 1000.0),
      night: 0,
    })
  }
}

view Page() {
  <main>
    <canvas
      role="img"
      aria-label="A cliff of apartment blocks at dusk"
      on.mount={@screen = element}
    ></canvas>
    if @has_gpu == false { <p>"This page needs WebGPU."</p> }
  </main>
}
