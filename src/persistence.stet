// Works out which pending changes still show at a later level, and how much of each.
import ./changes { Change, gaps_in, net }
import ./checks { Check }
import ./gaps { keeps_gaps }
import ./gauge { Gauge }
import ./quick_fills { liters_at_pump }
import ./recovery { is_plainly_gone, is_recovery, refilled, refilled_after }
import ./settling { Level }
import ./terms { begin_as, has_drop_at, is_adjusted, is_still_missing }
import ./tracking { doubtful_burn, likely_burn }
import ./units { Liters }

// Keeps the changes that still show at `level`, and cuts a drop down by what has come back.
pub fn lasting_changes(gauge: Gauge, last: Check, pending: [Change], level: Level) -> List<Change> {
  claim if pending.is_empty() { result.is_empty() }
  claim begin_as(result, pending)
  claim keeps_gaps(gauge, pending, result, pending) and refilled(result) <= refilled(pending)
  claim every change in result {
    change.kind() is not :adjustment or is_adjusted(last, pending, change)
  }

  claim every change in result {
    if change.kind() is :drop { is_still_missing(gauge, pending, change, level) }
  }

  spec is_lost = pending is [fall] and is_plainly_gone(gauge, last, fall, level)
  claim if is_lost { has_drop_at(result, pending[0]) }

  noise = gauge.noise()
  var kept = List<Change>()
  for index, change in reverse pending {
    invariant begin_as(kept, pending)
    invariant refilled(kept) <= refilled(pending[index..])
    invariant keeps_gaps(gauge, pending, kept, pending[index..])
    invariant if is_lost {
      if index == 0 { has_drop_at(kept, pending[0]) } else { kept.is_empty() }
    }

    invariant if index > 0 {
      refilled_after(pending[index - 1], kept, noise)
        <= refilled_after(pending[index - 1], pending[index..], noise)
    }

    // `kept` has only later changes, so no refill before a fall is ever held against it.
    invariant every each in kept {
      if each.kind() is :drop { is_still_missing(gauge, pending, each, level) }
    }

    match change.kind() {
      :adjustment if last.is_on_level_ground => {}  // One is only pending until the first check.
      :drop | :adjustment => {
        proof recovery.burns_the_same(gauge, pending, change, kept, pending[index + 1..])
        lasting = recovery.lasting_drop(gauge, last, pending[..index], change, edit kept, level)
        size = -(lasting?.liters else 0)
        recovery.move_to_gaps(gauge, last, pending[..index], change, size, edit kept, level)
        if lasting is some(drop) { kept.insert(0, drop) }
      }
      :refill => keep_rise(gauge, pending[..index], change, edit kept, level)
      :unobserved => kept.insert(0, change)
    }
  }

  kept
}

// Puts what's left of `rise` at `level` in front of the `later` changes that still show.
fn keep_rise(
  gauge: Gauge,
  earlier: [Change],
  rise: Change,
  edit later: List<Change>,
  level: Level,
) {
  proved require rise.kind() is :refill
  claim gaps_in(later) == gaps_in(old later)
  claim refilled(later) <= rise.liters + refilled(old later)
  claim every change in later {
    (old later).has(change) or (change.kind() is :refill and change.before == rise.before)
  }

  // A recovery doesn't turn into a refill.
  claim if earlier.last() is some(fall) and is_recovery(rise, fall, gauge.noise()) {
    refilled_after(fall, later, gauge.noise()) <= refilled(old later)
  }

  noise = gauge.noise()
  left = Change { ..rise, liters: left_of_rise(gauge, rise, net(later), level) }
  if left.liters <= noise + doubtful_burn(gauge, rise.before, level) { return }

  // If no more of a rise is left than would undo the fall before it, the rest was a lean.
  if earlier.last() is some(fall) and changes.can_undo(left, fall, noise) {
    later.insert(0, left)
    return
  }

  // What wasn't there at the pump, and isn't there now, was a slope.
  lasting = Change { ..rise, liters: liters_at_pump(gauge, rise).clamp(left.liters, rise.liters) }

  // Rises at one stop are one refill, unless the first may be the end of a lean.
  may_be_recovery = earlier.any(fall => changes.can_undo(rise, fall, noise))
  if not may_be_recovery and later.first() is some(next) and changes.continues(next, rise) {
    later[0] = changes.join(lasting, next)
  } else {
    later.insert(0, lasting)
  }
}

// How much of a rise still shows at `level`, given the `later` liters that followed.
fn left_of_rise(gauge: Gauge, rise: Change, later: Liters, level: Level) -> Liters {
  claim result <= rise.liters

  burned = likely_burn(gauge, rise.before, level)
  min(level.liters + burned - later - rise.before.liters, rise.liters)
}
