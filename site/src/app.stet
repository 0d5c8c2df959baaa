// The page: the shore fills the window, and the signs and controls float over it.
import browser
import ./play

view Page() {
  <main>
    <canvas
      role="img"
      aria-label="A slab of rocky coast, cut open to show its tide pools and the crabs in them."
      on.mount={play.show_on(element)}
    ></canvas>
    if play.has_gpu == false {
      <p class="no-gpu">"This shore needs a browser that has WebGPU."</p>
    }
  </main>
}
