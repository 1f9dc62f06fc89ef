// A truck can lean one way and then the other at one stop. This finds such swings among the pending
// changes.
import ./changes { Change, gaps_in, has_fall, net }
import ./gaps
import ./gauge { Gauge }
import ./recovery { refilled }
import ./settling { Level }
import ./terms { begin_as, could_be_leans }
import ./units { Liters }

// Leans that swing both ways can each make the other seem to last. So they're all left out if the
// rest of `lasting` explains the books' `shortfall`.
pub fn without_swings(
  gauge: Gauge,
  lasting: [Change],
  pending: [Change],
  shortfall: Liters,
) -> List<Change> {
  claim result.size <= lasting.size and every change in result { lasting.has(change) }
  claim gaps_in(result) == gaps_in(lasting) and refilled(result) <= refilled(lasting)
  claim if every change in pending { change.kind() is :drop } {
    every change in lasting {
      if change.kind() is :drop { result.has(change) }
    }
  }

  claim if could_be_leans(gauge, pending)
      and begin_as(lasting, pending)
      and -gauge.noise() <= shortfall <= gauge.noise()
      and has_fall(pending) {
    result.is_empty()
  }

  rest = lasting.filter(change => not is_in_swing(gauge, change, pending))
  fits = (shortfall + net(rest)).abs() <= gauge.noise()
  if fits or could_swings_end_in_gaps(gauge, pending, shortfall) { rest } else { copy lasting }
}

// Whether the only falls are swings, and what the gaps after them can hide explains `shortfall`.
fn could_swings_end_in_gaps(gauge: Gauge, pending: [Change], shortfall: Liters) -> Bool {
  fall = pending.last_where(change => change.kind() is :drop) else return false
  hidden = pending.sum(change => gaps.hidden_recovery(gauge, fall, change))
  others = pending.filter(change => not is_in_swing(gauge, change, pending))
  hidden > 0
    and not has_fall(others)
    and -gauge.noise() <= shortfall + net(others) <= hidden + gauge.noise()
}

fn is_in_swing(gauge: Gauge, change: Change, pending: [Change]) -> Bool {
  change.kind() is not :unobserved and begins_a_swing(gauge, change.before, pending)
}

fn begins_a_swing(gauge: Gauge, level: Level, pending: [Change]) -> Bool {
  pending.any(one => one.before == level and pending.any(other => is_swing(gauge, one, other)))
}

// Whether these are a fall and a rise at one stop, and a lean could explain the rise.
fn is_swing(gauge: Gauge, one: Change, other: Change) -> Bool {
  changes.share_a_stop(one, other)
    and one.kind() != other.kind()
    and max(one.liters, other.liters) <= gauge.slope_error()
}
