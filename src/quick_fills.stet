// A quick fill is over before a level has settled at the pump on each side of it. So it only shows
// as a rise across a stop, which a slope can give too. Its size decides which path it takes:
//
// - A large one is more than a slope could add. `spot_large` makes it a pending change at once,
//   like any other refill.
// - A top-up is smaller, down to about a tenth of the capacity. top_ups.stet follows it as a
//   `TopUp`, until a fall needs it to be pending or level ground bears it out.
// - Anything less is left to remainder.stet, which gives it to the engine if it can.
//
// A `Surge` is no path of its own. It's what the readings at the pump showed, which settling.stet
// notes on the next level. It helps to tell a top-up from a slope, and corrects the size of both.
import ./changes { Change, has_stop }
import ./gauge { Gauge }
import ./settling { Level }
import ./units { Liters }

// Looks between two levels that have no gap between them, and aren't at one stop. Unless such a
// fill is pending, it would hide a drop that came before the next level ground.
pub fn spot_large(gauge: Gauge, before: Level, after: Level, base_for_fills: Liters) -> Change? {
  base = max(before.liters, base_for_fills)  // The end of a climb isn't a refill.
  is_level = before.ground is :level and after.ground is :level
  margin = if is_level { gauge.noise() } else { gauge.slope_error() }
  if not has_stop(before, after) or after.liters - base <= margin { return none }
  burn = gauge.rates.burn(before.odometer, after.odometer)
  Change { before, after, liters: after.liters - base + burn.usual }
}

// A surge is between two single readings, which haven't settled. So one of up to this may only be
// sloshing, and can't overrule the levels.
fn surge_error(gauge: Gauge) -> Liters { gauge.noise() * 2 }

// Corrects the size of `rise` by its surge. As much as `slope_after` of it may be a slope that
// began after the pump. The pump may be on a slope too, so all that was seen to go in there still
// counts.
pub fn size_by_surge(rise: Change, slope_after: Liters) -> Liters {
  max(rise.liters - slope_after, rise.after.surge?.liters else 0)
}

// The liters of a pending change, going by the readings at the pump if it's a quick fill and they
// plainly disagree with its levels.
pub fn liters_at_pump(gauge: Gauge, change: Change) -> Liters {
  surge = change.after.surge else return change.liters
  if change.kind() is not :refill
      or change.after.ground is :level
      or surge.liters <= surge_error(gauge) {
    return change.liters
  }

  seen = size_by_surge(change, slope_after: max(change.after.liters - surge.peak, 0))
  if (seen - change.liters).abs() > gauge.noise() { seen } else { change.liters }
}
