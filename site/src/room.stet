// Shares the screen between the city and a narration that has a long list in it.
import shading { Vec2, vec2 }
import ./layout { Box }

const margin = 16

// How much of the screen's foot the controls take, at a touch screen's size. They wrap onto a
// second line on a phone.
const one_line_of_controls = 76
const two_lines_of_controls = 128

// The narration keeps within the `panel`, and the camera frames its shots in the `clearing`.
pub data Room { panel: Box, clearing: Box }

// The panel is beside the city on a wide screen, and above it on a tall one. It also stops short of
// the middle, where a close-up's window is until the camera has moved over.
pub fn Room.new(width: Int, height: Int, is_on_right: Bool) -> Room {
  claim layout.are_apart(result.panel, result.clearing)
  claim if width >= 390 and height >= 760 or width >= 844 and height >= 390 {
    every box in [result.panel, result.clearing] {
      layout.is_inside(box, Box { right: width, bottom: height - one_line_of_controls })
        and box.right - box.left >= 300
        and box.bottom - box.top >= 250
    }
  }

  is_wide = width > height
  across = if is_wide { min(width * 2 / 5, 440) } else { min(width - 2 * margin, 496) }
  left = if is_on_right { width - margin - across } else { margin }
  panel = Box { left, top: margin, right: left + across }
  if not is_wide {
    bottom = height / 2 - width / 14
    return Room {
      panel: Box { ..panel, bottom },
      clearing: Box { top: bottom, right: width, bottom: height - two_lines_of_controls },
    }
  }

  above_controls = Box { right: width, bottom: height - one_line_of_controls }
  Room {
    panel: Box { ..panel, bottom: above_controls.bottom - margin / 2 },
    clearing: if is_on_right {
      Box { ..above_controls, right: panel.left }
    } else {
      Box { ..above_controls, left: panel.right }
    },
  }
}

pub fn middle_of(box: Box) -> Vec2 {
  vec2(F32(box.left + box.right), F32(box.top + box.bottom)) / 2
}

// A camera needs some room, even on a screen that the controls fill.
pub fn size_of(box: Box) -> Vec2 {
  vec2(F32(max(box.right - box.left, 1)), F32(max(box.bottom - box.top, 1)))
}
