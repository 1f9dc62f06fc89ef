// Accounts for the difference between the books and a level on level ground. Wherever it can't be
// sure, the driver gets the benefit of the doubt.
import ./changes { Change, net, total }
import ./gauge { Gauge }
import ./odometer { Burn }
import ./settling { Level }
import ./units { Liters }

// Where the books were last closed. `fuel` can differ from the level by up to the noise. That's
// carried forward and not written off, so that a slow leak adds up until it shows.
pub data Check { level: Level, fuel: Liters, is_on_level_ground: Bool }

// All that happened to the fuel between two checks.
pub data Closing { consumption: Liters, changes: List<Change> }

pub fn Closing.lost(self) -> Liters { -total(@changes, :drop) }

// `pending` has the changes that were spotted since `last`.
pub fn reconcile(gauge: Gauge, last: Check, pending: [Change], level: Level) -> Closing {
  noise = gauge.noise()
  burn = gauge.rates.burn(last.level.odometer, level.odometer)
  shortfall = last.fuel - burn.usual - level.liters

  // If the fuel is about where the engine alone would have left it, and the pending changes fit no
  // better, then whatever came and went was slopes.
  misfit = (shortfall + net(pending)).abs()
  is_unchanged = shortfall.abs() <= noise + min(burn.usual - burn.least, misfit)
  kept: List<Change> = if not is_unchanged {
    without_recovered_drops(gauge, pending, level, shortfall + net(pending) - total(pending, :drop))
  } else if changes.has_gap(last.level, level) {
    pending.filter(change => change.kind() is not :drop)
  } else {
    []
  }

  account_for_the_rest(last, kept, level, burn, noise)
}

// Closes the books on ground that may not be level, so a fall is only an adjustment.
pub fn without_blame(gauge: Gauge, last: Check, pending: [Change], level: Level) -> Closing {
  known = pending.map(change => Change { ..change, is_adjustment: change.liters < 0 })
  burn = gauge.rates.burn(last.level.odometer, level.odometer)
  account_for_the_rest(
    Check { ..last, is_on_level_ground: false },
    known,
    level,
    burn,
    gauge.noise(),
  )
}

// Cuts each drop down to what's still missing at `level`, compared both with the level just before
// that drop and with the books, by which `missing` liters are gone in all.
fn without_recovered_drops(
  gauge: Gauge,
  pending: [Change],
  level: Level,
  missing: Liters,
) -> List<Change> {
  var kept = List<Change>()
  for change in reverse pending {
    if change.kind() is not :drop {
      kept.insert(0, change)
      continue
    }

    burn = gauge.rates.burn(change.before.odometer, level.odometer)
    fall = change.before.liters + net(kept) - level.liters
    size = min(min(-change.liters, fall - burn.usual), missing + total(kept, :drop))
    if fall > burn.most + gauge.noise() and size > gauge.noise() {
      kept.insert(0, Change { ..change, liters: -size })
    }
  }

  kept
}

// Gives what the changes don't explain to the first of these that can take it: a gap, the engine, a
// refill whose size was misjudged, or a new change.
fn account_for_the_rest(
  last: Check,
  take known: List<Change>,
  level: Level,
  burn: Burn,
  noise: Liters,
) -> Closing {
  var all = known
  fall = last.fuel + net(all) - level.liters
  if all.find_last_where(change => change.kind() is :unobserved) is some(gap) {
    all[gap].liters += burn.usual - fall
    return Closing { consumption: burn.usual, changes: all }
  }

  if -noise <= fall <= burn.most + noise {
    return Closing { consumption: min(max(fall, 0), burn.most), changes: all }
  }

  rest = burn.usual - fall
  if last.is_on_level_ground
      and all.find_last_where(change => change.kind() is :refill) is some(refill) {
    if all[refill].liters + rest > noise {
      all[refill].liters += rest
      return Closing { consumption: burn.usual, changes: all }
    }

    _ = all.remove(refill)
    return account_for_the_rest(last, all, level, burn, noise)
  }

  // Books that began on a slope were wrong from the start, and nobody refuels a moving truck.
  is_adjustment =
    not last.is_on_level_ground or (rest > 0 and not changes.has_stop(last.level, level))
  all.push(Change { before: last.level, after: level, liters: rest, is_adjustment })
  Closing { consumption: burn.usual, changes: all }
}
