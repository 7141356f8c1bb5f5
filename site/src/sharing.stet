// Shares the screen between the city and a narration that has a long list in it.
import ./geometry { Box, are_apart, is_inside }

const margin = 16

// How much of the screen's foot the controls take, at a touch screen's size. They wrap onto a
// second line on a phone. style.css lifts the zoom buttons above them, by the rems in
// `.zoom-corner`, so change both files together.
const one_line_of_controls = 76
const two_lines_of_controls = 128

// The narration keeps within the `panel`, and the camera frames its shots in the `clearing`.
pub data Shares { panel: Box, clearing: Box }

// The panel is beside the city on a wide screen, and above it on a tall one. It also stops short of
// the middle, where a close-up's window is until the camera has moved over.
pub fn Shares.new(width: Int, height: Int, is_on_right: Bool) -> Shares {
  claim are_apart(result.panel, result.clearing)
  claim if width >= 390 and height >= 760 or width >= 844 and height >= 390 {
    every box in [result.panel, result.clearing] {
      is_inside(box, Box { right: width, bottom: height - one_line_of_controls })
        and box.right - box.left >= 300
        and box.bottom - box.top >= 250
    }
  }

  // style.css leaves the same two fifths for the panel, when it moves the zoom buttons aside.
  is_wide = width > height
  across = if is_wide { min(width * 2 / 5, 440) } else { min(width - 2 * margin, 496) }
  left = if is_on_right { width - margin - across } else { margin }
  panel = Box { left, top: margin, right: left + across }
  if not is_wide {
    bottom = height / 2 - width / 14
    return Shares {
      panel: Box { ..panel, bottom },
      clearing: Box { top: bottom, right: width, bottom: height - two_lines_of_controls },
    }
  }

  above_controls = Box { right: width, bottom: height - one_line_of_controls }
  Shares {
    panel: Box { ..panel, bottom: above_controls.bottom - margin / 2 },
    clearing: if is_on_right {
      Box { ..above_controls, right: panel.left }
    } else {
      Box { ..above_controls, left: panel.right }
    },
  }
}
