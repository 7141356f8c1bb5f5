// The reveal's numbered pins. pins.stet finds their places.
import shading { Vec2 }
import ./geometry { Point }
import ./ledger { Hue }
import ./measures
import ./pins
import ./playback
import ./timeline { Timeline }
import ./version { version_tone }
import ./viewpoint

// Numbers the places where the winning chain was misheard, to match the narration's list.
pub view Pins(timeline: Frozen<Timeline>) {
  // They're all placed from the start, so that none has to move when the next appears.
  live mishearings = timeline.turning_points(timeline.winning_chain.size).map(((_, it)) => it)
  live windows = @mishearings.map(telling => viewpoint.on_screen(telling.listener))
  live places = pins.place(
    @windows.map(Point.nearest),
    measures.surroundings.screen,
    [measures.surroundings.narration] + measures.surroundings.sights,
  )

  for k in 0..playback.turning_points.size {
    <Pin
      number={k + 1}
      hue={@mishearings[k].hue}
      window={@windows[k]}
      middle={@places[k].map(place => place.middle()) else @windows[k]}
    />
  }
}

// One that has moved aside has a line to its window.
view Pin(number: Int, hue: Hue, window: Vec2, middle: Vec2) {
  way = middle - window

  <span
    class="pin"
    aria-hidden="true"
    style.left="{middle.x}px"
    style.top="{middle.y}px"
    style.width="{pins.pin_size}px"
    style.background-color="hsl({hue} {version_tone})"
  >
    "{number}"
  </span>
  if way.length() > 1 {
    <span
      class="leader"
      style.left="{window.x}px"
      style.top="{window.y}px"
      style.width="{way.length()}px"
      style.rotate="{way.y.atan2(way.x)}rad"
      style.color="hsl({hue} {version_tone})"
    ></span>
  }
}
