// The picture, which is two canvases: the scenery, and in front of it everything that moves.
import browser
import ./frames
import ./pointer
import ./session

pub view Stage() {
  <div class="stage">
    <canvas
      class="scenery"
      aria-hidden="true"
      on.mount={await frames.keep_scenery_painted(element)}
    ></canvas>
    <canvas
      class="action"
      class.choosing={session.is_choosing}
      role="img"
      aria-label="The canyon"
      on.mount={await frames.animate(element)}
      on.pointerdown={pointer.press(event)}
      on.pointermove={pointer.follow(event)}
      on.pointerup={pointer.release(event)}
      on.pointercancel={pointer.release(event)}
    ></canvas>
  </div>
}
