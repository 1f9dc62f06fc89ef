// The last step of a closing, which makes the books follow the tank.
import ./changes { Change, gaps_in, net }
import ./checks { Check, Closing, exact_loss }
import ./gauge { Gauge }
import ./odometer { Burn }
import ./recovery { refilled }
import ./settling { Level }
import ./terms { exact_net, has_same_gaps }

// Gives the liters that the `known` changes don't explain to the first of these that can take them:
// a gap, the engine, a refill whose size was misjudged, the sensors' noise, the adjustment for the
// end of a first slope, or a new change.
pub fn account_for_the_rest(
  gauge: Gauge,
  last: Check,
  known: [Change],
  level: Level,
  burn: Burn,
) -> Closing {
  spec noise = gauge.noise()
  spec gone = last.fuel - level.liters
  claim terminates
  claim -noise <= gone + exact_net(result.changes) - result.consumption <= noise * 2
  claim 0 <= result.consumption <= burn.most

  // Any new drop ends at this level, and needs level ground at the last check and no gap since.
  spec has_no_adjustment = every change in known { change.kind() is not :adjustment }
  spec can_blame = last.is_on_level_ground and not changes.has_gap(last.level, level)
  claim every change in result.changes {
    if change.kind() is :drop and not known.has(change) {
      can_blame
        and change.before == last.shortfall_start()
        and change.after == level
        and if has_no_adjustment { gone > burn.most + noise * 2 }
    }
  }

  claim every change in known {
    if change.kind() is :drop { result.changes.has(change) }
  }

  claim if not last.is_on_level_ground or (has_no_adjustment and gone <= burn.most + noise * 2) {
    exact_loss(result.changes) == exact_loss(known)
  }

  claim if gaps_in(known).size > 0 {
    has_same_gaps(result.changes, known)
      and result.consumption == burn.usual
      and gone + exact_net(result.changes) == burn.usual
      and refilled(result.changes) == refilled(known)
      and every change in result.changes { change.kind() is :unobserved or known.has(change) }
  }

  claim if known.is_empty()
      and last.is_on_level_ground
      and -noise <= gone <= burn.most + noise * 2 {
    result.changes.is_empty()
  }

  claim if known.is_empty() and can_blame and gone > burn.most + noise * 2 {
    result.changes is [change] and change.kind() is :drop and change.liters == burn.usual - gone
  }

  var all = copy known

  // This is what the engine must have burned, if those changes are all that happened.
  implied_burn = last.fuel + net(all) - level.liters
  if all.find_last_where(change => change.kind() is :unobserved) is some(gap) {
    all[gap].liters += burn.usual - implied_burn
    return Closing { consumption: burn.usual, changes: all }
  }

  if 0 <= implied_burn <= burn.most { return Closing { consumption: implied_burn, changes: all } }

  rest = burn.usual - implied_burn
  if last.is_on_level_ground {
    if all.find_last_where(change => change.kind() is :refill) is some(refill) {
      all[refill].liters += rest
      if all[refill].liters > gauge.noise() {
        return Closing { consumption: burn.usual, changes: all }
      }

      _ = all.remove(refill)

      // allow(deep-input): each call has one refill fewer, and the auditor limits what's pending.
      return account_for_the_rest(gauge, last, all, level, burn)
    }

    // A drop that wasn't seen at a stop rests on two levels that may each be off by the noise.
    if -gauge.noise() <= implied_burn <= burn.most + gauge.noise_of_two_levels() {
      return Closing { consumption: implied_burn.clamp(0, burn.most), changes: all }
    }
  }

  // The end of a first slope is one adjustment, even if the stop measured it a little off.
  if rest.abs() <= gauge.noise()
      and all.find_where(
        change => change.kind() is :adjustment
          and changes.ends_first_slope(change.before, change.after)
      ) is some(slope) {
    all[slope].liters += rest
    return Closing { consumption: burn.usual, changes: all }
  }

  // Books that began on a slope were wrong from the start, and nobody refuels a moving truck.
  is_adjustment =
    not last.is_on_level_ground or (rest > 0 and not changes.has_stop(last.level, level))
  found = Change { before: last.level, after: level, liters: rest, is_adjustment }

  // A drop takes in what was being carried, so it has to show that going too.
  all.push(
    if found.kind() is :drop { Change { ..found, before: last.shortfall_start() } } else { found }
  )
  Closing { consumption: burn.usual, changes: all }
}

// The refill that `account_for_the_rest` finds by itself, if the `known` changes have none.
pub fn new_refill(gauge: Gauge, last: Check, known: [Change], level: Level, burn: Burn) -> Change? {
  if known.any(change => change.kind() is :refill) { return none }
  closing = account_for_the_rest(gauge, last, known, level, burn)
  closing.changes.first_where(change => change.kind() is :refill)
}
