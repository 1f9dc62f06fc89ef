// The words that the claims about a closing are written in. None of this runs. It spells out its
// own numbers, so that a slip in the code's thresholds can't change the claims too.
import ./changes { Change, gaps_in }
import ./checks { Check }
import ./gaps { is_same_gap }
import ./gauge { Gauge }
import ./recovery { burned_unseen, is_back_to, refilled, refilled_after }
import ./settling { Level }
import ./units { Liters }

pub spec fn exact_net(all: [Change]) -> Liters { all.sum(change => change.liters) }

pub spec fn has_no_drop(all: [Change]) -> Bool {
  every change in all { change.kind() is not :drop }
}

pub spec fn has_drop_at(all: [Change], fall: Change) -> Bool {
  any change in all {
    change.kind() is :drop and change.before == fall.before and change.after == fall.after
  }
}

// Whether the fuel is back where it was before the fall at `at`, less the burn in any gaps that can
// hide that. Only later refills are set aside.
spec fn has_recovered(gauge: Gauge, pending: [Change], at: Int, level: Level) -> Bool {
  0 <= at < pending.size
    and is_back_to(
      gauge,
      pending[at].before,
      refilled_after(pending[at], pending[at + 1..], gauge.noise())
        - burned_unseen(gauge, pending[at], pending[at + 1..]),
      level,
    )
}

pub spec fn is_part_of(drop: Change, fall: Change) -> Bool {
  fall.kind() is :drop
    and drop.before == fall.before
    and drop.after == fall.after
    and fall.liters <= drop.liters
}

// Whether `drop` is all or part of a pending fall that hasn't recovered.
pub spec fn is_still_missing(gauge: Gauge, pending: [Change], drop: Change, level: Level) -> Bool {
  any at in 0..pending.size {
    is_part_of(drop, pending[at]) and not has_recovered(gauge, pending, at, level)
  }
}

// Whether `change` is all or part of a pending adjustment, in books that weren't on level ground.
pub spec fn is_adjusted(last: Check, pending: [Change], change: Change) -> Bool {
  not last.is_on_level_ground and any seen in pending {
    seen.kind() is :adjustment
      and seen.before == change.before
      and seen.after == change.after
      and seen.liters <= change.liters
  }
}

// Whether the books are short by more than the engine and the sensors can explain, with level
// ground at the last check and no gap since.
pub spec fn is_beyond_engine(gauge: Gauge, last: Check, level: Level) -> Bool {
  most = gauge.rates.burn(last.level.odometer, level.odometer).most
  last.is_on_level_ground
    and last.level.odometer.gaps == level.odometer.gaps
    and last.fuel - level.liters > most + gauge.noise() * 2
}

// Whether `posted` has the same gaps as `seen`, and only the last of them differs in its liters.
pub spec fn has_same_gaps(posted: [Change], seen: [Change]) -> Bool {
  (now, then) = (gaps_in(posted), gaps_in(seen))
  last = then.size - 1
  now.size == then.size
    and then.size > 0
    and now[..last] == then[..last]
    and now[last].before == then[last].before
    and now[last].after == then[last].after
}

// The same, except that any gap may have taken up what came back in it.
pub spec fn has_allowed_for_gaps(gauge: Gauge, posted: [Change], seen: [Change]) -> Bool {
  (now, then) = (gaps_in(posted), gaps_in(seen))
  last = then.size - 1
  now.size == then.size
    and then.size > 0
    and now[last].before == then[last].before
    and now[last].after == then[last].after
    and every i in 0..last { is_same_gap(gauge, seen, now[i], then[i]) }
}

// The fuel that came in and could make up for a fall: the refills before the last one, and the net
// change across the gaps that showed one. A later refill is the fall's recovery, unless fuel also
// went in a gap.
pub spec fn made_up(pending: [Change], noise: Liters) -> Liters {
  last_fall = pending.find_last_where(change => change.kind() is :drop) else return 0
  fell_in_gap = pending.any(change => change.kind() is :unobserved and change.liters < -noise)
  in_gaps = pending.sum(change => {
    if change.kind() is :unobserved and (change.liters < -noise or change.liters > noise) {
      change.liters
    } else {
      0
    }
  })

  in_gaps + if fell_in_gap { refilled(pending) } else { refilled(pending[..last_fall]) }
}

// Whether these were all seen at one stop, and have rises, but none larger than a slope can give.
pub spec fn could_be_leans(gauge: Gauge, all: [Change]) -> Bool {
  all.any(change => change.kind() is :refill) and every change in all {
    change.liters <= gauge.slope_error()
      and not change.is_adjustment
      and every other in all { changes.share_a_stop(change, other) }
  }
}

// Whether each of `kept` is a gap only if one of `seen` was, or else begins where one of them did.
pub spec fn begin_as(kept: [Change], seen: [Change]) -> Bool {
  every change in kept {
    any first in seen {
      if change.kind() is :unobserved {
        first.kind() is :unobserved
      } else {
        first.before == change.before
      }
    }
  }
}
