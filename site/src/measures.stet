// How much room the page's words take up, which only the browser knows.
import browser
import page
import shading { Vec2, vec2 }
import ./layout { Box, Surroundings }

// Bubbles stay this far inside the screen.
const margin = 5

pub var surroundings = Surroundings { screen: Box {}, narration: Box {}, sights: [] }
pub var reading_size = (0, 0)
pub var quote_size = (0, 0)

// Measures everything again whenever this element changes size. The browser reports that before it
// paints, so a bubble is never seen in a place that was meant for other words.
pub fn watch(element: HTMLElement) { ResizeObserver(_ => measure()).observe(element) }

fn measure() {
  canvas = box_of("canvas") else return
  @surroundings = Surroundings {
    screen: Box {
      left: margin,
      top: margin,
      right: canvas.right - margin,
      bottom: canvas.bottom - margin,
    },
    narration: box_of(".narration") else return,
    sights: [".controls", ".zoom-corner > *"].filter_map(selector => box_of(selector)),
  }

  if box_of("#reading") is some(box) {
    @reading_size = (box.right - box.left, box.bottom - box.top)
  }

  if box_of("#overheard") is some(box) {
    @quote_size = (box.right - box.left, box.bottom - box.top)
  }
}

fn box_of(selector: Str) -> Box? {
  rect = try page.rect(selector)
  corner = vec2(F32(rect.x), F32(rect.y))
  box_between(corner, corner + vec2(F32(rect.width), F32(rect.height)))
}

// Rounds outward, to whole pixels.
pub fn box_between(top_left: Vec2, bottom_right: Vec2) -> Box {
  Box {
    left: whole(top_left.x.floor()),
    top: whole(top_left.y.floor()),
    right: whole(bottom_right.x.ceil()),
    bottom: whole(bottom_right.y.ceil()),
  }
}

pub fn whole(pixels: F32) -> Int {
  pixels.to_int() else panic("a place on the screen is a number")
}
