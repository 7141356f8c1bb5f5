// The page: the city fills it, and the words lie on top.
import ./controls { Controls, ZoomButtons }
import ./narration { Narration }
import ./stage { Stage }

view Page() {
  <main class="dark">
    <Stage/>
    if stage.has_gpu == false {
      <p class="apology">"This page needs WebGPU."</p>
    } else {
      <Narration/>
      <Controls/>
      <ZoomButtons/>
    }
  </main>
}
