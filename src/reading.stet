// One report from a truck's tracker.
import ./units { Height, Speed }

pub type Engine = on | off

// What the office knows of the ground, as from an inclinometer or a map of its yards.
pub type Mark = level | slope | unmarked

pub data Reading {
  time: Moment,
  speed: Speed,
  engine: Engine,
  heights: List<Height>,  // one for each tank, in the order that the tanks were added
  mark: Mark = :unmarked,
}

// GPS gives a parked truck a small speed now and then.
pub fn Reading.is_moving(self) -> Bool { @speed > 2 }
