// The page: the city fills it, and the words lie on top.
import browser
import ./bubbles { Bubbles }
import ./controls { Controls, ZoomButtons }
import ./input
import ./narration { Narration }
import ./pinboard { Pins }
import ./playback
import ./stage { Stage }
import ./tree

view Page() {
  <main
    class="dark"
    on.mount={input.watch_for_stray_presses(element)}
    on.pointerdown={input.aim_press(event)}
    on.pointerup={input.time_release(event)}
    on.keydown.escape={tree.close()}
  >
    <Stage/>
    if stage.has_gpu == false {
      <p class="apology">"This page needs WebGPU."</p>
    } else {
      if playback.timeline is some(timeline)
          and playback.act == :reveal
          and playback.chosen_branch is none {
        <Pins timeline={timeline}/>
      }
      <Narration/>
      <Controls/>
      <ZoomButtons/>
      if playback.timeline is some(timeline) { <Bubbles timeline={timeline}/> }
    }
  </main>
}
