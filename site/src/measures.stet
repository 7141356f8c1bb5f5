// How much of the screen the page's words take up, which only the browser knows.
import browser
import page
import shading { vec2 }
import ./geometry { Box, Extent }
import ./layout { Surroundings }

// Bubbles stay this far inside the screen.
const margin = 5

pub var surroundings = Surroundings { screen: Box {}, narration: Box {}, sights: [] }
pub var reading_extent = Extent {}
pub var quote_extent = Extent {}

// Measures everything again whenever this element changes size. The browser reports that before it
// paints, so a bubble is never seen in a place that was meant for other words.
pub fn watch(element: HTMLElement) { ResizeObserver(_ => measure()).observe(element) }

fn measure() {
  canvas = box_of("canvas") else return
  @surroundings = Surroundings {
    screen: Box {
      left: margin,
      top: margin,
      right: canvas.right - margin,
      bottom: canvas.bottom - margin,
    },
    narration: box_of(".narration") else return,
    sights: [".controls", ".zoom-corner > *"].filter_map(selector => box_of(selector)),
  }

  if box_of("#reading") is some(box) { @reading_extent = box.extent() }

  if box_of("#overheard") is some(box) { @quote_extent = box.extent() }
}

fn box_of(selector: Str) -> Box? {
  rect = try page.rect(selector)
  corner = vec2(F32(rect.x), F32(rect.y))
  Box.between(corner, corner + vec2(F32(rect.width), F32(rect.height)))
}
