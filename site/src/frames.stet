// The loops that keep the stage's two canvases up to date.
import browser
import ./camera as cameras { Camera }
import ./canyon { Site }
import ./layers
import ./picture/pen as draw
import ./picture/scenery
import ./picture/sparks { Spark }
import ./session
import ./sound
import ./vector { at }

// A hidden tab gets no frames, so a long gap between two counts as this many seconds.
const longest_frame = 0.25

fn camera_for(canvas: HTMLCanvasElement) -> Camera {
  size = at(F64(max(canvas.client_width, 1)), F64(max(canvas.client_height, 1)))
  cameras.of(session.game.world, size, session.is_choosing)
}

// A canvas is blank when the browser restores it after resetting its graphics.
var scenery_wipes = 0

pub fn keep_scenery_painted(canvas: HTMLCanvasElement) {
  canvas.on_contextrestored(_ => @scenery_wipes += 1)
  var painted: (Site, Camera, F64, Int)? = none
  loop {
    camera = camera_for(canvas)
    wanted = (session.game.site, camera, window.device_pixel_ratio, @scenery_wipes)
    if painted != wanted and draw.start(canvas, camera) is some(pen) {
      scenery.paint(pen, camera, session.game.site)
      painted = wanted
    }

    _ = await Window.next_frame()
  }
}

// Each frame moves the game on, sounds what happened and paints it.
pub fn animate(canvas: HTMLCanvasElement) {
  var last_frame = await Window.next_frame(), flourishes = List<Spark>()
  loop {
    now = await Window.next_frame()
    seconds = min((now - last_frame) / 1000.0, longest_frame)
    last_frame = now
    events = session.pass_time(seconds)
    sound.play(events, session.tally.across)

    for edit spark in flourishes { spark.age += seconds }
    flourishes.retain(spark => spark.age < sparks.lifetime)
    flourishes.extend(events.map(event => Spark { event }))

    pen = draw.start(canvas, camera_for(canvas)) else continue
    layers.paint(pen, flourishes, idle_clock(now))
  }
}

// The fidgeting stops for someone who has asked their device for less motion.
fn idle_clock(now: F64) -> F64 {
  if Window.matches_media("(prefers-reduced-motion: reduce)") { 0.0 } else { now / 1000.0 }
}
