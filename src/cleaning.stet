// Works out the cleaned level, which is a settled level with the effect of slopes taken out.
import ./changes { Change }
import ./checks { Check }
import ./gauge { Gauge }
import ./settling { Level }
import ./tracking { likely_burn }
import ./units { Liters }

// What a level is cleaned against. The auditor keeps all of it from one level to the next.
pub data Cleaner {
  gauge: Gauge,
  check: read Check,
  pending: [Change],
  recovered: Liters,  // how much of the pending falls seems to be back
  cleaned: Liters,    // the latest cleaned level
}

// What the tanks would hold if the engine had burned nothing since the check.
fn Cleaner.ceiling(self) -> Liters { @check.fuel + changes.net(@pending) + @recovered }

// Returns the amount nearest to `level` that the engine and the pending changes can explain.
pub fn Cleaner.nearest_to(self, level: Level) -> Liters {
  most = @gauge.rates.burn(@check.level.odometer, level.odometer).most
  ceiling = @ceiling()
  level.liters.clamp(ceiling - most, ceiling).clamp(0, @gauge.capacity)
}

// Cleans `level`, which came next after `previous` with no closing of the books. The engine's
// allowance adds up along a slow road, until it could hold a slope. So there, the cleaned level
// also moves no faster than the engine can burn, apart from what was `spotted`.
pub fn Cleaner.next(self, previous: Level, spotted: Liters, level: Level) -> Liters {
  nearest = @nearest_to(level)
  if previous.odometer.slow_millimeters == @check.level.odometer.slow_millimeters { return nearest }

  // It goes straight back at the end of a slope, and a climb can have taken it well below that.
  noise = @gauge.noise()
  likely = @ceiling() - likely_burn(@gauge, @check.level, level)
  if (nearest - likely).abs() <= @gauge.jitter() { return nearest }

  // It also does when a small rise turns out to be a lean, and goes as the truck leaves its stop.
  burn = @gauge.rates.burn(previous.odometer, level.odometer)
  start = @cleaned + spotted
  leans = @pending.filter(
    rise => may_be_lean(@gauge, rise) and changes.is_same_stop(rise.before, previous)
  )
  without_leans = start - burn.usual - changes.net(leans)
  if not leans.is_empty() and (nearest - without_leans).abs() <= noise { return nearest }

  // A slope that comes on in a step gets none of the allowance from before it.
  is_step = @cleaned == previous.liters and nearest < start - burn.most - noise
  lowest = start - if is_step { burn.usual } else { burn.most }
  nearest.clamp(lowest, max(start, likely)).clamp(0, @gauge.capacity)
}

// The fuel at the `latest` level, for measuring a fill that comes next. The cleaned level can lag
// above the fuel, on a rough road or after a lean, which would shrink that fill. So it only takes
// the place of the nearest amount on a plain climb.
pub fn Cleaner.base_for_fills(self, latest: Level) -> Liters {
  nearest = @nearest_to(latest)
  has_lean = @pending.any(change => may_be_lean(@gauge, change))
  if @cleaned - nearest > harmless_lag(@gauge) and not has_lean { @cleaned } else { nearest }
}

// How much of the pending falls seems to be back at `level`, which shows no drop.
pub fn Cleaner.recovered_at(self, level: Level) -> Liters {
  surplus = @check.surplus_at(@gauge, level) - changes.net(@pending)
  surplus.clamp(0, -changes.total(@pending, :drop))
}

// How far the cleaned level can stay above the settled ones with no climb, as on a rough road.
fn harmless_lag(gauge: Gauge) -> Liters { gauge.noise() * 2 }

fn may_be_lean(gauge: Gauge, change: Change) -> Bool { 0 < change.liters <= gauge.slope_error() }
