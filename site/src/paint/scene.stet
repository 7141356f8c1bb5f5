// Draws a frame: first all that's above the water, then its glow, and then both with their
// reflection.
import browser
import gpu
import graphics { Frame, RenderPass, Sampler, Texture }
import shading { Quad, Rgb, Vec2, black, direction, exp, transparent, vec2 }
import ../city { City }
import ../timeline { Timeline }
import ./batch { draw_all }
import ./birthplace { Birthplace }
import ./dusk { Dusk, sea_level }
import ./facades { Facade }
import ./fixtures { Fixture }
import ./harbour
import ./people { Part }
import ./rings { Ring }
import ./sparks { Spark }
import ./threads { Stitch }
import ./tubas
import ./windows { Pane }

const blurrable = Sampler { repeats: false, most_mipmaps: 5 }
const glow_samples = 24

// What changes from frame to frame, apart from the clock. Each tuba is the middle of its window,
// and `outsiders` says which branches are dimmed.
pub data Marks {
  rings: List<Ring>,
  stitches: List<Stitch>,
  tubas: List<Vec2>,
  birthplaces: List<Birthplace>,
  outsiders: List<Bool>,
}

// All that's kept on the GPU.
pub type Scene {
  bedrock: gpu.Buffer<Quad>,
  facades: gpu.Buffer<Facade>,
  panes: gpu.Buffer<Pane>,
  fixtures: gpu.Buffer<Fixture>,
  parts: gpu.Buffer<Part>,
  sparks: gpu.Buffer<Spark>,
}

pub fn Scene.new(city: City, timeline: Frozen<Timeline>?) -> Scene {
  panes = if timeline is some(playing) {
    windows.lit_by(playing.value, city)
  } else {
    windows.dark(city)
  }

  Scene {
    bedrock: gpu.Buffer.of(facades.bedrock(city.plan)),
    facades: gpu.Buffer.of(facades.of(city.plan)),
    panes: gpu.Buffer.of(panes),
    fixtures: gpu.Buffer.of(fixtures.of(city)),
    parts: gpu.Buffer.of(timeline.map(playing => people.of(playing.value, city)) else []),
    sparks: gpu.Buffer.of(timeline.map(playing => sparks.of(playing.value, city)) else []),
  }
}

pub fn Scene.draw(self, canvas: HTMLCanvasElement, dusk: Dusk, marks: Marks) {
  var frame = Frame.new(canvas)
  land = frame.render_to_texture(
    frame.width,
    frame.height,
    transparent,
    sampler: blurrable,
    (edit pass) => {
      @draw_land(edit pass, gpu.Buffer.of(marks.outsiders), dusk)
      draw_marks(edit pass, marks, dusk)
    },
  )
  glow = frame.render_to_texture(
    frame.width / 6 + 1,
    frame.height / 6 + 1,
    transparent,
    (edit pass) => pass.fill(pixel => glow_at(pixel.uv, land)),
  )
  frame.render_to_screen(black, (edit pass) => {
    pass.camera = dusk.view
    pass.fill(pixel => {
      at = pixel.position_2d()
      light = if at.y > sea_level {
        harbour.water_color(at, land, dusk)
      } else {
        land.sample(pixel.uv).rgb()
      }

      developed(light + glow.sample(pixel.uv).rgb() * (0.03 + dusk.night * 0.06))
    })

    draw_all(
      edit pass,
      gpu.Buffer.of(harbour.drifters(dusk.time)),
      drifter => drifter.quad(),
      (at, drifter) => drifter.color_at(at, dusk),
    )
  })
}

fn Scene.draw_land(self, edit pass: RenderPass, outsiders: gpu.Buffer<Bool>, dusk: Dusk) {
  pass.camera = dusk.view
  pass.fill(pixel => dusk.sky(pixel.position_2d()))
  draw_all(edit pass, @bedrock, quad => quad, (at, _) => (dusk.light(at) * 0.05).opaque())
  draw_all(edit pass, @facades, facade => facade.quad(), (at, facade) => facade.color_at(at, dusk))
  draw_all(
    edit pass,
    gpu.Buffer.of([harbour.quay]),
    quad => quad,
    (at, _) => harbour.quay_color(at, dusk),
  )
  draw_all(
    edit pass,
    @panes,
    pane => pane.quad(dusk),
    (at, pane) => pane.color_at(at, outsiders.items(), dusk),
  )
  draw_all(
    edit pass,
    @fixtures,
    fixture => fixture.quad(dusk),
    (at, fixture) => fixture.color_at(at, dusk),
  )
  if dusk.closeness() > 0 {
    draw_all(edit pass, @parts, part => part.quad(dusk), (at, part) => part.color_at(at, dusk))
  }

  draw_all(edit pass, @sparks, spark => spark.quad(dusk), (at, spark) => spark.color_at(at, dusk))
}

fn draw_marks(edit pass: RenderPass, marks: Marks, dusk: Dusk) {
  draw_all(
    edit pass,
    gpu.Buffer.of(marks.tubas),
    window => tubas.quad(window),
    (at, window) => tubas.color_at(at - window, dusk),
  )
  thread = gpu.Buffer.of(marks.stitches)
  draw_all(
    edit pass,
    thread,
    stitch => stitch.quad(dusk),
    (at, stitch) => stitch.shadow_at(at, dusk),
  )
  draw_all(
    edit pass,
    thread,
    stitch => stitch.quad(dusk),
    (at, stitch) => stitch.color_at(at, dusk),
  )
  draw_all(
    edit pass,
    gpu.Buffer.of(marks.rings),
    ring => ring.quad(dusk),
    (at, ring) => ring.color_at(at, dusk),
  )
  draw_all(
    edit pass,
    gpu.Buffer.of(marks.birthplaces),
    marker => marker.quad(dusk),
    (at, marker) => marker.color_at(at, dusk),
  )
}

// Averages the light round a point, on a spiral that turns by the golden angle.
fn glow_at(uv: Vec2, land: Texture) -> Rgb {
  reach = vec2(F32(land.height) / F32(land.width), 1) * 0.055
  var sum = black
  for k in 0..glow_samples {
    offset = direction(F32(k) * 2.4) * ((F32(k) + 0.5) / F32(glow_samples))
    sum += land.sample(uv + offset * reach, mip_level: 4.3).rgb()
  }

  sum / F32(glow_samples)
}

// Lets bright light level off gently, as it does on film.
fn developed(light: Rgb) -> Rgb { light.map(amount => 1 - exp(amount * -1.35)) }
