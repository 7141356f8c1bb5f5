// The words that float beside windows.
import shading { Vec2 }
import widgets/floating
import ./camera { window_center }
import ./ledger { Telling }
import ./means { Means }
import ./narration { Version }
import ./network { Home }
import ./playback
import ./timeline { Timeline }
import ./viewpoint
import ./vocabulary { outburst, phrase }

// Floats just above a home's window, or below if there's no room, for as long as that's in sight.
view Bubble(id: HtmlName, home: Home, children: view()) {
  window = window_center(playback.city.address(home))
  point = viewpoint.camera.to_screen(window, viewpoint.screen)
  to_lintel = 0.7 * viewpoint.camera.zoom

  // A panel only stays on the screen if its anchor does.
  anchor = point.max(Vec2.zero()).min(viewpoint.screen)
  clearance = (to_lintel - (point.y - anchor.y).abs()).to_int_clamped(0, 1000)

  if viewpoint.camera.has_in_sight(window, viewpoint.screen) {
    <floating.Panel
      id={id}
      anchor={:point(F64(anchor.x), F64(anchor.y))}
      placement={floating.Placement { side: :top, align: :center, gap: clearance + 14 }}
      popup_class="bubble"
    >
      children()
    </floating.Panel>

    // A panel slides aside to stay on the screen, so its tail is placed separately.
    <span class="tail" style.left="{point.x}px" style.top="{point.y - to_lintel}px"></span>
  }
}

// Whatever is most worth overhearing just now.
pub view Overheard(timeline: Frozen<Timeline>) {
  arrival = timeline.arrival()

  match timeline.act_at(playback.now) {
    :glimpse | :spreading => if timeline.highlight_at(playback.now) is some(telling) {
      <Bubble id="overheard" home={telling.listener}>
        <Version
          story={telling.story}
          before={timeline.tellings()[telling.source].story}
          hue={telling.hue}
        />
      </Bubble>
    }
    :doorstep => if playback.now >= arrival.begins {
      // A teller who isn't next door may be out of the picture.
      <Bubble
        id="overheard"
        home={if means_of(arrival) == :balcony { arrival.teller } else { arrival.listener }}
      >
        <span>"“Have you heard about upstairs?”"</span>
        <Version story={arrival.story} before={arrival.story} hue={arrival.hue}/>
      </Bubble>
    }
    :scandal => <Bubble id="overheard" home={timeline.subject()}>
      <span>{outburst(arrival.story)}</span>
    </Bubble>
    :race | :reveal => {}
  }
}

// What the window under the pointer has heard.
pub view Reading(timeline: Frozen<Timeline>, home: Home) {
  <Bubble id="reading" home={home}>
    if timeline.latest_heard(home, playback.now) is some(position) {
      telling = timeline.tellings()[position]
      <Version story={telling.story} before={timeline.secret()} hue={telling.hue}/>
      <small>{provenance(position, timeline.value)}</small>
    } else if home == timeline.subject() {
      <small>"The {phrase(timeline.secret(), :who, 0)} suspects nothing."</small>
    } else {
      <span>"Hasn’t heard a thing."</span>
      if playback.can_start_tuba(home) {
        <small>
          "{how_to_start_tuba(home)} to start their tuba practice, and one in three nearby will mishear."
        </small>
      }
    }
  </Bubble>
}

fn how_to_start_tuba(home: Home) -> Str {
  if not viewpoint.is_by_finger { return "Click" }

  if playback.offered_tuba == home { "Tap again" } else { "Tap twice" }
}

fn provenance(position: Size, timeline: Timeline) -> Text {
  if position == 0 { return "Saw it with their own eyes." }

  telling = timeline.tellings()[position]
  how = means_of(telling)
  retellings = timeline.rumour.ledger.chain_to(position).size - 1
  truth = telling.story.shared_with(timeline.secret())
  "Heard {how.phrase}, {retellings.with_noun("retelling", "retellings")} from the start. True details: {truth} of 5."
}

// Numbers the places where the winning chain was misheard, to match the narration's list.
pub view Pins() {
  for k, (_, telling) in playback.turning_points key k {
    point = viewpoint.camera.to_screen(
      window_center(playback.city.address(telling.listener)),
      viewpoint.screen,
    )
    <span
      class="pin"
      aria-hidden="true"
      style.left="{point.x}px"
      style.top="{point.y}px"
      style.background-color="hsl({telling.hue} 95% 76%)"
    >
      "{k + 1}"
    </span>
  }
}

fn means_of(telling: Telling) -> Means {
  Means.between(playback.city.address(telling.teller), playback.city.address(telling.listener))
}
