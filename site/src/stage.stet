// The canvases, and the loop that keeps them up to date.
import browser
import ./camera { Camera }
import ./canyon { Site }
import ./picture/pen as draw
import ./picture/scenery
import ./vector { Vector, at }

fn size_of(canvas: HTMLCanvasElement) -> Vector {
  at(F64(max(canvas.client_width, 1)), F64(max(canvas.client_height, 1)))
}

fn keep_scenery_painted(canvas: HTMLCanvasElement) {
  var painted: Vector? = none
  loop {
    size = size_of(canvas)
    if painted != size {
      camera = Camera(Site.first_gap.canyon(), size)
      if draw.start(canvas, camera) is some(pen) { scenery.paint(pen, camera, :first_gap) }
      painted = size
    }

    _ = await Window.next_frame()
  }
}

pub view Stage() {
  <div class="stage">
    <canvas
      class="scenery"
      aria-hidden="true"
      on.mount={await keep_scenery_painted(element)}
    ></canvas>
  </div>
}
