// What each press may act on. A click moves the camera and the words, so the rest of a double click
// would otherwise go to whatever they had brought under the mouse.
import browser
import shading { Vec2, vec2 }

// The most milliseconds between one click's end and the next one's start, in a double click. It's
// timed by the events, since the page may have stopped in between to work out a rumour.
const double_click_gap = 500.0

// A mouse that goes fewer pixels than this hasn't been moved.
pub const tremble: F32 = 4

// Clicks of a mouse that hasn't moved. Those after the first may only press its control `again`,
// and not even that if it has the class "once".
data Streak { point: Vec2, last_time: F64, again: Element? }

var streak: Streak? = none

// What the latest press may act on.
var aim: Element? = none

pub fn is_aimed_at(target: Element?) -> Bool { @aim?.contains(target) else false }

// These hear each event before the element that it's for does.
pub fn watch(page: HTMLElement) {
  page.on_pointermove(event => follow(event.client_x, event.client_y), capture: true)
  page.on_mousedown(event => drop_if_stray(event), capture: true)
  page.on_click(event => drop_if_stray(event), capture: true)
}

pub fn press(event: PointerEvent) {
  follow(event.client_x, event.client_y)
  is_click = not event.touch and not event.pen and event.button == 0
  if is_click and @streak is some(it) and event.time_stamp - it.last_time <= double_click_gap {
    @aim = it.again
    return
  }

  target = browser.event_of(event.handle)?.target_element else panic("a press is on something")
  control: Element = target.closest("button, select, [role=treeitem]") else target
  first = Streak {
    point: vec2(F32(event.client_x), F32(event.client_y)),
    last_time: event.time_stamp,
    again: if control.matches(".once") { none } else { control },
  }

  @aim = control
  @streak = if is_click { first } else { none }
}

pub fn lift(event: PointerEvent) {
  if edit @streak is some(it) { it.last_time = event.time_stamp }
}

fn follow(x: F64, y: F64) {
  point = vec2(F32(x), F32(y))
  if @streak is some(it) and (point - it.point).length() >= tremble { @streak = none }
}

// A click that's made by a key has no `detail`, and is always meant.
fn drop_if_stray(event: MouseEvent) {
  if event.detail > 0 and not is_aimed_at(event.target_element) {
    event.prevent_default()
    event.stop_propagation()
  }
}
