// The bar along the bottom of the page.
import browser
import icons { Icon }
import extra/zoomable/buttons
import ./camera { closest_zoom }
import ./composer { Composer }
import ./measures
import ./playback
import ./timeline { Timeline }
import ./viewpoint

pub view Controls() {
  <footer class="controls" on.mount={measures.watch(element)}>
    if playback.timeline is some(timeline) {
      <Player timeline={timeline}/>
    } else if playback.subject is not none {
      <Composer/>
    } else {
      <button class="primary" on.click={playback.choose_for_viewer()}>"Choose one for me"</button>
      <button class="ghost" on.click={playback.visit_another_city()}>"Another city"</button>
    }
  </footer>
}

const arrow_step = 5000

// The slider's own steps are milliseconds, which suits a drag and not a key.
fn skip_by_arrow(event: KeyEvent) {
  // These make an arrow the browser's Back or Forward.
  if event.alt or event.meta { return }

  match event.key {
    "ArrowRight" | "ArrowUp" => playback.seek(playback.now + arrow_step)
    "ArrowLeft" | "ArrowDown" => playback.seek(playback.now - arrow_step)
    else => return
  }

  event.prevent_default()
}

view Player(timeline: Frozen<Timeline>) {
  <PlayButton/>
  <input
    type="range"
    aria-label="Time"
    min="0"
    max={timeline.ends}
    value={playback.now}
    on.input={playback.seek(value)}
    on.keydown={skip_by_arrow(event)}
  />
  <p class="tally">
    <span>"{timeline.lit_count(playback.now).with_commas()} of 40,000 homes"</span>
    <span>{timeline.version_count(playback.now).with_noun("version", "versions")}</span>
  </p>
  if viewpoint.chosen is not none {
    <button class="primary" on.click={viewpoint.follow_story()}>"Follow the story"</button>
  }
  <button on.click={playback.forget()}>"New secret"</button>
}

view PlayButton() {
  (label, icon) = if playback.is_over {
    ("Watch again", icons.rotate_ccw)
  } else if playback.is_paused {
    ("Play", icons.play)
  } else {
    ("Pause", icons.pause)
  }

  <button
    class="icon ghost"
    data-double-click={if playback.is_over { "acts-once" } else { none }}
    aria-label={label}
    on.click={if playback.is_over { playback.replay() } else { playback.toggle_pause() }}
  >
    <Icon name={icon}/>
  </button>
}

pub view ZoomButtons() {
  // Beside the tree, "Show all" is also the way to stop the story from closing in again.
  may_close_in = playback.chosen_branch is not none and viewpoint.chosen is none

  <div class="zoom-corner">
    <buttons.Buttons
      can_zoom_in={viewpoint.camera.zoom < closest_zoom * 0.99}
      can_zoom_out={may_close_in or viewpoint.camera.zoom > viewpoint.widest.zoom * 1.01}
      on.zoom={viewpoint.zoom_by(value)}
    />
  </div>
}
