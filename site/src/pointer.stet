// What a mouse or a finger does on the picture. It drags to aim, or clicks to choose a robot.
import browser
import ./aim { Aim }
import ./camera as cameras
import ./session
import ./vector { at }

// A click chooses a robot from this far away, in CSS pixels, however small the picture is.
const choosing_reach = 24.0

// A drag works from the aim that it began with, so wandering out of range and back undoes itself.
// A click to choose a robot does nothing more, however far it's dragged.
type Gesture = drag(from: Aim) | click

// Only one pointer counts at a time, from when it goes down until it's released.
data Press { pointer: Int, gesture: Gesture }

var held: Press? = none

pub fn press(event: PointerEvent) {
  if event.button != 0 or @held is not none { return }
  if session.is_choosing {
    @held = Press { pointer: event.id, gesture: :click }
    choose(event)
  } else {
    @held = Press { pointer: event.id, gesture: :drag(from: session.aim) }
    follow(event)
  }
}

fn choose(event: PointerEvent) {
  camera = cameras.of(session.game.world, at(event.width, event.height), is_choosing: true)
  session.choose(camera.to_world(at(event.x, event.y)), choosing_reach / camera.scale)
}

pub fn follow(event: PointerEvent) {
  current = @held else return
  if current.pointer != event.id { return }
  :drag(began_with) = current.gesture else return
  start = Aim { ..began_with, spread: session.aim.spread }

  // A new aim ends any choosing, so it always goes by the usual view.
  camera = cameras.of(session.game.world, at(event.width, event.height), is_choosing: false)
  session.set_aim(start.toward(camera.to_world(at(event.x, event.y))))
}

pub fn release(event: PointerEvent) {
  if @held?.pointer == event.id { @held = none }
}
