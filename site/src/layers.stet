// What's painted over the scenery in each frame, and in what order.
import browser
import ./picture/crowd
import ./picture/flag
import ./picture/launcher
import ./picture/outlines
import ./picture/pen { Pen }
import ./picture/sights
import ./picture/sparks { Spark }
import ./session

type Layer = flag | tower | fallen | sights | robots | outlines | sparks | barrel

// These run from back to front. The barrel mustn't hide a robot that the player might choose.
const usual_order = [Layer.flag, :tower, :fallen, :sights, :robots, :outlines, :sparks, :barrel]
const choosing_order = [Layer.flag, :tower, :fallen, :sights, :barrel, :robots, :outlines, :sparks]

pub fn paint(pen: Pen, flourishes: [Spark], seconds: F64) {
  game = session.game
  order = if session.is_choosing { choosing_order } else { usual_order }
  for layer in order {
    match layer {
      :flag => flag.paint(pen, game.world.canyon, game.was_bridged, seconds)
      :tower => launcher.paint_tower(pen)
      :fallen => crowd.paint_fallen(pen, game.world, seconds)
      :sights => if game.phase == :aiming and session.hint is none {
        sights.paint(pen, game.world, session.aim, seconds)
      }
      :robots => crowd.paint(pen, game.world, seconds)
      :outlines => if session.hint is some(hint) { outlines.paint(pen, hint.then.world) }
      :sparks => for spark in flourishes { sparks.paint(pen, spark) }
      :barrel => launcher.paint_barrel(pen, session.aim)
    }
  }
}
