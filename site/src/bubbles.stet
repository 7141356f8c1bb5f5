// The words that float beside windows.
import browser
import shading { Vec2, vec2 }
import ./camera { window_center }
import ./geometry { Box, Extent }
import ./input { Effect }
import ./layout { Bubble, Surroundings }
import ./ledger { Telling, Time }
import ./means { Means }
import ./measures
import ./network { Home }
import ./playback
import ./timeline { Timeline }
import ./version { Version }
import ./viewpoint
import ./vocabulary { outburst, phrase }

// A bubble, and its tail. One that has no room is hidden, but stays in the page to be measured.
view Balloon(id: HtmlName, home: Home, place: Box?, children: view()) {
  <div
    id={id}
    class="bubble"
    class.left-out={place is none}
    style.left="{place?.left else 0}px"
    style.top="{place?.top else 0}px"
    on.mount={measures.watch(element)}
  >
    children()
  </div>
  if place is some(box) { <Tail box={box} window={viewpoint.on_screen(home)}/> }
}

// It starts from under the nearest part of the bubble, and stops at the window's frame.
view Tail(box: Box, window: Vec2) {
  root = window.max(vec2(F32(box.left), F32(box.top)) + 12)
    .min(vec2(F32(box.right), F32(box.bottom)) - 12)
  way = window - root

  <span
    class="tail"
    style.left="{root.x}px"
    style.top="{root.y}px"
    style.border-top-width="{max(way.length() - half_window() - 4, 0)}px"
    style.rotate="{(-way.x).atan2(way.y)}rad"
  ></span>
}

fn half_window() -> F32 { 0.7 * viewpoint.camera.zoom }

// This leaves room round the window for a tail.
fn window_box(home: Home) -> Box { Box.around(viewpoint.on_screen(home), half_window() + 8) }

// A home has a bubble only while its window is in sight.
fn bubble_for(home: Home, extent: Extent) -> Bubble? {
  window = window_center(playback.city.address(home))
  if not viewpoint.camera.has_in_sight(window, viewpoint.screen) { return none }

  Bubble { extent, window: window_box(home) }
}

// The home that's most worth overhearing just now.
fn speaker(timeline: Timeline, now: Time) -> Home? {
  arrival = timeline.arrival()
  match timeline.act_at(now) {
    :glimpse | :spreading => timeline.highlight_at(now)?.listener
    :doorstep if now >= arrival.begins => {
      // A teller who isn't next door may be out of the picture.
      if means_of(arrival) == :balcony { arrival.teller } else { arrival.listener }
    }
    :scandal => timeline.subject()
    :doorstep | :race | :reveal => none
  }
}

fn reading_place(around: Surroundings) -> Box? {
  layout.place_reading(try bubble_for(try input.pointed_home, measures.reading_extent), around)
}

pub view Bubbles(timeline: Frozen<Timeline>) {
  quoted_home = speaker(timeline.value, playback.now)
  windows =
    [playback.subject, quoted_home, input.pointed_home].filter_map(home => window_box(try home))
  around = Surroundings { ..measures.surroundings, sights: measures.surroundings.sights + windows }
  reading = reading_place(around)

  if quoted_home is some(home) and bubble_for(home, measures.quote_extent) is some(bubble) {
    is_climax = playback.act is some(:doorstep | :scandal)
    <Balloon
      id="overheard"
      home={home}
      place={layout.place_quote(bubble, around, reading, is_climax)}
    >
      <Overheard timeline={timeline}/>
    </Balloon>
  }
  if input.pointed_home is some(home) and reading is not none {
    <Balloon id="reading" home={home} place={reading}>
      <Reading timeline={timeline} home={home}/>
    </Balloon>
  }
}

// What the speaker has to say.
view Overheard(timeline: Frozen<Timeline>) {
  arrival = timeline.arrival()

  match timeline.act_at(playback.now) {
    :doorstep => {
      <span>"“Have you heard about upstairs?”"</span>
      <Version story={arrival.story} before={arrival.story} hue={arrival.hue}/>
    }
    :scandal => <span>{outburst(arrival.story)}</span>
    else => if timeline.highlight_at(playback.now) is some(telling) {
      <Version
        story={telling.story}
        before={timeline.tellings()[telling.source].story}
        hue={telling.hue}
      />
    }
  }
}

// What the window under the pointer has heard.
view Reading(timeline: Frozen<Timeline>, home: Home) {
  if timeline.latest_heard(home, playback.now) is some(position) {
    telling = timeline.tellings()[position]
    <Version story={telling.story} before={timeline.secret()} hue={telling.hue}/>
    <small>{provenance(position, timeline.value)}</small>
    if playback.has_tuba_out(home) { <small>"Too busy with the tuba to pass it on."</small> }
    <p class="hint">"{how_to(:open_branch(home))} to open its family tree."</p>
  } else if home == timeline.subject() {
    <small>"The {phrase(timeline.secret(), :who, 0)} suspects nothing."</small>
  } else {
    <span>"Hasn’t heard a thing."</span>
    if input.effect_of_click(home) is not none {
      <small>
        "{how_to(:start_tuba(home))} to start their tuba practice. They’ll be too busy to gossip, and one in three nearby will mishear."
      </small>
    }
  }
}

fn how_to(effect: Effect) -> Str {
  if input.is_by_finger {
    return if input.offered == effect { "Tap again" } else { "Tap twice" }
  }

  if effect is :open_branch(_) and input.has_focus { "Click or press Enter" } else { "Click" }
}

fn provenance(position: Size, timeline: Timeline) -> Text {
  if position == 0 { return "Saw it with their own eyes." }

  telling = timeline.tellings()[position]
  how = means_of(telling)
  retellings = timeline.rumour.ledger.chain_to(position).size - 1
  truth = telling.story.shared_with(timeline.secret())
  "Heard {how.phrase}, {retellings.with_noun("retelling", "retellings")} from the start. True details: {truth} of 5."
}

fn means_of(telling: Telling) -> Means {
  Means.between(playback.city.address(telling.teller), playback.city.address(telling.listener))
}
