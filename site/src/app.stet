// The page: the city fills it, and the words lie on top.
import ./stage { Stage }

view Page() {
  <main>
    <Stage/>
    if stage.has_gpu == false { <p>"This page needs WebGPU."</p> }
  </main>
}
