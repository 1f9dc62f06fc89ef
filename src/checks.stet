// A check is a level at which the books were closed, and a closing is what's posted to get from one
// check to the next.
import ./changes { Change, total }
import ./gauge { Gauge }
import ./settling { Level }
import ./tracking { likely_burn }
import ./units { Liters }

// Where the books were last closed. `fuel` can differ from the level by a little. That's
// carried forward and not written off, so that a slow leak adds up until it shows.
pub data Check {
  level: Level,
  fuel: Liters,
  is_on_level_ground: Bool,
  carried_from: Level? = none,  // if a shortfall is being carried, the last check that had none
}

// The check that comes after this one, when the books are closed at `level` with this much `fuel`.
pub fn Check.next(
  self,
  gauge: Gauge,
  level: Level,
  fuel: Liters,
  is_on_level_ground: Bool,
) -> Check {
  // Jitter doesn't count, since a parked truck could carry that for weeks.
  is_carrying = fuel - level.liters > gauge.jitter()
  carried_from: Level? = if is_carrying { @shortfall_start() } else { none }
  Check { level, fuel, is_on_level_ground, carried_from }
}

// Where fuel that's missing from the books can have begun to go. That's never before a gap.
pub fn Check.shortfall_start(self) -> Level {
  claim not changes.has_gap(result, @level)

  if @carried_from is some(start) and not changes.has_gap(start, @level) { start } else { @level }
}

// What the books expect at `level` from the engine alone. That may come before the check, since the
// books can be closed while a slow fall is still within the noise.
pub fn Check.expected_at(self, gauge: Gauge, level: Level) -> Liters {
  if level.to < @level.to {
    @fuel + likely_burn(gauge, level, @level)
  } else {
    @fuel - likely_burn(gauge, @level, level)
  }
}

// How far `level` is above what the books expect there.
pub fn Check.surplus_at(self, gauge: Gauge, level: Level) -> Liters {
  level.liters - @expected_at(gauge, level)
}

// All that happened to the fuel between two checks.
pub data Closing { consumption: Liters, changes: List<Change> }

pub fn Closing.lost(self) -> Liters {
  claim result == exact_loss(@changes)

  -total(@changes, :drop)
}

pub spec fn exact_loss(all: [Change]) -> Liters {
  all.sum(change => if change.kind() is :drop { -change.liters } else { 0 })
}
