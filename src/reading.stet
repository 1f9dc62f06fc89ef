// One report from a truck's tracker.
import ./units { Height, Speed }

// In km/h. With the engine off, a speed of up to this is the GPS drifting.
const max_drift = 10

pub type Engine = on | off

// What the office knows of the ground, as from an inclinometer or a map of its yards.
pub type Mark = level | slope | unmarked

pub data Reading {
  time: Moment,
  speed: Speed,
  engine: Engine,
  heights: List<Height>,  // one for each tank, in the order that the tanks were added
  mark: Mark = :unmarked,
}

// GPS gives a parked truck a small speed now and then.
pub fn Reading.is_moving(self) -> Bool { @speed > 2 }

pub fn Reading.without_drift(self) -> Reading {
  if @engine is :off and @speed <= max_drift { Reading { ..self, speed: 0 } } else { self }
}
