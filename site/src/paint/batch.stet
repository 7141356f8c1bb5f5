// Draws tens of thousands of small things at once.
import gpu
import graphics { RenderPass }
import shading { Quad, Rgba, Vec2 }

// This is like `draw_quads`, but sends all of the corners as one mesh, because a software GPU is
// very slow at instances. `place` returns none to leave an item out. `color` is given a point of
// the city, and returns a premultiplied colour, so one with no alpha just adds its light.
pub inline fn draw_all<Item: Plain>(
  edit pass: RenderPass,
  items: gpu.Buffer<Item>,
  place: pure fn(Item) -> Quad?,
  color: pure fn(Vec2, Item) -> Rgba,
) {
  camera = pass.camera
  pass.draw(
    :triangles,
    items.size * 6,
    1,
    :premultiplied,
    (vertex, _) => {
      index = u32.wrap(vertex) / 6
      at = corner(try place(try items.items().get(index)), u32.wrap(vertex) % 6)
      (camera.project(at), (at, index))
    },
    (_, (at, index), _) => color(at, try items.items().get(index)),
  )
}

// One of the six corners of the two triangles that make up a quad.
fn corner(quad: Quad, number: u32) -> Vec2 {
  across: F32 = if number % 2 == 0 { -1 } else { 1 }
  down: F32 = if 2 <= number <= 4 { 1 } else { -1 }
  quad.center + quad.across * across + quad.down * down
}
