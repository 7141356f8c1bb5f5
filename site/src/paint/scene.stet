// Draws a frame, from the sky forward.
import browser
import gpu
import graphics { Frame, RenderPass }
import shading { Quad, Rgb, black, exp, transparent }
import ../city { City }
import ./batch { draw_all }
import ./dusk { Dusk }
import ./facades { Facade }
import ./windows { Pane }

// All that's kept on the GPU.
pub type Scene { bedrock: gpu.Buffer<Quad>, facades: gpu.Buffer<Facade>, panes: gpu.Buffer<Pane> }

pub fn Scene.new(city: City) -> Scene {
  Scene {
    bedrock: gpu.Buffer.of(facades.bedrock(city.plan)),
    facades: gpu.Buffer.of(facades.of(city.plan)),
    panes: gpu.Buffer.of(windows.of(city)),
  }
}

pub fn Scene.draw(self, canvas: HTMLCanvasElement, dusk: Dusk) {
  var frame = Frame.new(canvas)
  city = frame.render_to_texture(
    frame.width,
    frame.height,
    transparent,
    (edit pass) => @draw_city(edit pass, dusk),
  )
  frame.render_to_screen(
    black,
    (edit pass) => pass.fill(pixel => developed(pixel.sample(city, pixel.uv).rgb())),
  )
}

fn Scene.draw_city(self, edit pass: RenderPass, dusk: Dusk) {
  pass.camera = dusk.view
  pass.fill(pixel => dusk.sky(pixel.position_2d()))
  draw_all(edit pass, @bedrock, quad => quad, (at, _) => (dusk.light(at) * 0.05).opaque())
  draw_all(edit pass, @facades, facade => facade.quad(), (at, facade) => facade.color_at(at, dusk))
  draw_all(edit pass, @panes, pane => pane.quad(dusk), (at, pane) => pane.color_at(at, dusk))
}

// Lets bright light level off gently, as it does on film.
fn developed(light: Rgb) -> Rgb { light.map(amount => 1 - exp(amount * -1.35)) }
