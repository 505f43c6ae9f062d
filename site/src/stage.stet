// The canvases, and the loop that keeps them up to date.
import browser
import ./aim { Aim }
import ./camera as cameras { Camera }
import ./canyon { Site }
import ./layers
import ./picture/pen as draw
import ./picture/scenery
import ./picture/sparks { Spark }
import ./session
import ./sound
import ./vector { Vector, at }

// A hidden tab gets no frames, so a long gap between two counts as this many seconds.
const longest_frame = 0.25

// A click chooses a robot from this far away, in CSS pixels, however small the picture is.
const choosing_reach = 24.0

fn camera_on_show(size: Vector) -> Camera {
  world = session.game.world
  if session.is_choosing { cameras.for_choosing(world, size) } else { Camera(world.canyon, size) }
}

fn camera_for(canvas: HTMLCanvasElement) -> Camera {
  camera_on_show(at(F64(max(canvas.client_width, 1)), F64(max(canvas.client_height, 1))))
}

// A canvas is blank when the browser restores it after resetting its graphics.
var scenery_wipes = 0

fn keep_scenery_painted(canvas: HTMLCanvasElement) {
  canvas.on_contextrestored(_ => @scenery_wipes += 1)
  var painted: (Site, Camera, F64, Int)? = none
  loop {
    camera = camera_for(canvas)
    wanted = (session.game.site, camera, window.device_pixel_ratio, @scenery_wipes)
    if painted != wanted and draw.start(canvas, camera) is some(pen) {
      scenery.paint(pen, camera, session.game.site)
      painted = wanted
    }

    _ = await Window.next_frame()
  }
}

fn animate(canvas: HTMLCanvasElement) {
  var last_frame = await Window.next_frame(), flourishes = List<Spark>()
  loop {
    now = await Window.next_frame()
    seconds = min((now - last_frame) / 1000.0, longest_frame)
    last_frame = now
    events = session.pass_time(seconds)
    sound.play(events, session.tally.across)

    for edit spark in flourishes { spark.age += seconds }
    flourishes.retain(spark => spark.age < sparks.lifetime)
    flourishes.extend(events.map(event => Spark { event }))

    pen = draw.start(canvas, camera_for(canvas)) else continue
    layers.paint(pen, flourishes, idle_clock(now))
  }
}

// The fidgeting stops for someone who has asked their device for less motion.
fn idle_clock(now: F64) -> F64 {
  if Window.matches_media("(prefers-reduced-motion: reduce)") { 0.0 } else { now / 1000.0 }
}

// A drag works from the aim that it began with, so wandering out of range and back undoes itself.
// One that began by choosing a robot has no `start`, and never aims.
data Drag { pointer: Int, start: Aim? }

pub view Stage() {
  var drag: Drag? = none

  fn begin_drag(event: PointerEvent) {
    if event.button != 0 or @drag is not none { return }
    if session.is_choosing {
      @drag = Drag { pointer: event.id, start: none }
      camera = camera_on_show(at(event.width, event.height))
      session.choose(camera.to_world(at(event.x, event.y)), choosing_reach / camera.scale)
    } else {
      @drag = Drag { pointer: event.id, start: session.aim }
      follow(event)
    }
  }

  fn follow(event: PointerEvent) {
    held = @drag else return
    if held.pointer != event.id { return }
    began_with = held.start else return
    start = Aim { ..began_with, spread: session.aim.spread }

    // A new aim ends any choosing, so it always goes by the usual view.
    camera = Camera(session.game.world.canyon, at(event.width, event.height))
    session.set_aim(start.toward(camera.to_world(at(event.x, event.y))))
  }

  fn end_drag(event: PointerEvent) {
    if @drag?.pointer == event.id { @drag = none }
  }

  <div class="stage">
    <canvas
      class="scenery"
      aria-hidden="true"
      on.mount={await keep_scenery_painted(element)}
    ></canvas>
    <canvas
      class="action"
      class.choosing={session.is_choosing}
      role="img"
      aria-label="The canyon"
      on.mount={await animate(element)}
      on.pointerdown={begin_drag(event)}
      on.pointermove={follow(event)}
      on.pointerup={end_drag(event)}
      on.pointercancel={end_drag(event)}
    ></canvas>
  </div>
}
