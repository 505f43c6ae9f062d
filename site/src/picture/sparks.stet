// The brief flourish that marks each event. All of it follows from the event's age.
import browser
import math { tau }
import ../vector { Vector, at }
import ../world { Event, Happening }
import ./pen as draw { Pen }

pub const lifetime = 0.6

pub data Spark { event: Event, age: F64 = 0.0 }

// The specks fly out as far as `reach`, and then drop by as much as `fall`.
data Burst { color: Str, specks: Int, reach: F64, fall: F64 }

table burst(kind: Happening) -> Burst {
  :launch    => Burst { color: "#fff3e6", specks: 3, reach: 30.0, fall: -10.0 }
  :grab      => Burst { color: "#c8fffb", specks: 6, reach: 24.0, fall: 0.0 }
  :bounce    => Burst { color: "#ffe9a8", specks: 4, reach: 20.0, fall: 0.0 }
  :snap      => Burst { color: "#ff6a4d", specks: 12, reach: 46.0, fall: 30.0 }
  :volunteer => Burst { color: "#ffc94d", specks: 3, reach: 18.0, fall: 0.0 }
  :call      => Burst { color: "#ffc94d", specks: 10, reach: 34.0, fall: -24.0 }
  :splash    => Burst { color: "#dff3ff", specks: 12, reach: 44.0, fall: 40.0 }
  :arrival   => Burst { color: "#b6f078", specks: 5, reach: 40.0, fall: 10.0 }
}

pub fn paint(pen: Pen, spark: Spark) {
  look = burst(spark.event.kind)
  share = spark.age / lifetime
  center = spark.event.position + at(0.0, look.fall * share * share)
  distance = 8.0 + look.reach * share * (2.0 - share)
  pen.global_alpha = 1.0 - share
  for speck in 0..look.specks {
    turn = spark.event.position.x + tau * F64(speck) / F64(look.specks)
    draw.disc(pen, center + at(turn.cos(), turn.sin()) * distance, 3.0 - 2.0 * share, look.color)
  }

  pen.global_alpha = 1.0
}
