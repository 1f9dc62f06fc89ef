// Works out how much of a fall that was seen within one stop is still missing at a later level.
import ./changes { Change, gaps_in, is_same_stop, net }
import ./checks { Check }
import ./gaps { assumed_burn, can_hide_recovery, hidden_recovery, keeps_gaps }
import ./gauge { Gauge }
import ./quick_fills { liters_at_pump }
import ./settling { Level }
import ./tracking { doubtful_burn, likely_burn, possible_burn }
import ./units { Liters }

pub spec fn refilled(all: [Change]) -> Liters {
  all.sum(change => if change.kind() is :refill { change.liters } else { 0 })
}

// Whether a rise that comes next after a fall is small enough to be the fuel coming back.
pub spec fn is_recovery(rise: Change, fall: Change, noise: Liters) -> Bool {
  fall.kind() is :drop and rise.kind() is :refill and rise.liters <= noise - fall.liters
}

// What went in during the changes that are `later` than a fall, apart from its own recovery.
pub spec fn refilled_after(fall: Change, later: [Change], noise: Liters) -> Liters {
  if later.size > 0 and is_recovery(later[0], fall, noise) {
    refilled(later[1..])
  } else {
    refilled(later)
  }
}

// What the truck is taken to have burned in those of the `later` gaps that can hide a recovery.
pub spec fn burned_unseen(gauge: Gauge, fall: Change, later: [Change]) -> Liters {
  gaps_in(later).sum(gap => if can_hide_recovery(gap, fall) { assumed_burn(gauge, gap) } else { 0 })
}

pub proof fn burns_the_same(
  gauge: Gauge,
  falls: [Change],
  fall: Change,
  kept: [Change],
  seen: [Change],
) {
  require keeps_gaps(gauge, falls, kept, seen)
  claim burned_unseen(gauge, fall, kept) == burned_unseen(gauge, fall, seen)
}

spec fn fallen_in_gaps(all: [Change]) -> Liters {
  all.sum(change => if change.kind() is :unobserved { min(change.liters, 0) } else { 0 })
}

// Whether `level`, less what was `added`, is back to where the fuel was at a stop and on the way
// in.
pub spec fn is_back_to(gauge: Gauge, stop: Level, added: Liters, level: Level) -> Bool {
  before = stop.liters + max(-stop.track.arrival, 0)
  level.liters - added >= before - possible_burn(gauge, stop, level) - gauge.noise()
}

// Whether a fall began at a level that the books had expected, and `level` is further below that
// than the engine can explain.
pub spec fn is_plainly_gone(gauge: Gauge, last: Check, fall: Change, level: Level) -> Bool {
  stop = fall.before
  fall.kind() is :drop
    and fall.liters < -gauge.noise()
    and stop.liters <= last.expected_at(gauge, stop) + gauge.noise()
    and level.liters < stop.liters - possible_burn(gauge, stop, level) - gauge.noise() * 2
}

// What a stop's slope added to its levels: the best guess, and what can be relied on.
data Tilt { likely: Liters, sure: Liters }

// Returns what's left of `fall` at `level`. `earlier` has the changes between `last` and the fall.
// `later` has those after it that still show, and loses any that were its recovery.
pub fn lasting_drop(
  gauge: Gauge,
  last: Check,
  earlier: [Change],
  fall: Change,
  edit later: List<Change>,
  level: Level,
) -> Change? {
  claim refilled(later) <= refilled(old later)
  claim gaps_in(later) == gaps_in(old later)
  claim every change in later { (old later).has(change) }
  claim if result is some(drop) {
    drop.before == fall.before
      and drop.after == fall.after
      and fall.liters <= drop.liters < -gauge.noise()
      and drop.is_adjustment == fall.is_adjustment
      and not is_back_to(
        gauge,
        fall.before,
        refilled_after(fall, old later, gauge.noise()) - burned_unseen(gauge, fall, old later),
        level,
      )
  }

  spec is_lost =
    earlier.is_empty() and (old later).is_empty() and is_plainly_gone(gauge, last, fall, level)
  claim if is_lost { result is not none }

  var missing = try missing_liters(gauge, last, earlier, fall, later, level)

  // Nothing else brought the fuel back, so any small rises that came next were its recovery.
  var rest = fall
  while later.first() is some(rise) and changes.can_undo(rise, rest, gauge.noise()) {
    invariant gaps_in(later) == gaps_in(old later)
    invariant (later == old later and rest == fall)
      or refilled(later) <= refilled_after(fall, old later, gauge.noise())
    invariant if is_lost { later.is_empty() and missing > gauge.noise() }

    rest.liters += later.remove(0).liters
    missing = try missing_liters(gauge, last, earlier, fall, later, level)
  }

  driven = as_driven(gauge, fall, later)
  missing = try missing_liters(gauge, last, earlier, fall, driven, level)

  // A lean can outlast those gaps, and end in a rise that comes next after them.
  if later.find_where(change => not can_hide_recovery(change, fall)) is some(next)
      and changes.can_undo(later[next], rest, gauge.noise())
      and missing_liters(gauge, last, earlier, fall, driven[..next] + driven[next + 1..], level)
        is none {
    _ = later.remove(next)
    return none
  }

  size = size_of_drop(gauge, fall, missing, level)
  if size > gauge.noise() { Change { ..fall, liters: -size } } else { none }
}

// The `later` changes, as they'd be if all that a gap can hide of `fall` had come back and been
// burned.
fn as_driven(gauge: Gauge, fall: Change, later: [Change]) -> List<Change> {
  claim result.size == later.size and refilled(result) == refilled(later)
  claim fallen_in_gaps(result) <= -burned_unseen(gauge, fall, later)

  later.map(change => Change {
    ..change,
    liters: change.liters - hidden_recovery(gauge, fall, change),
  })
}

// Has the `later` gaps take up what came back in them, if a `drop` of this size is all that's left
// of `fall`. Those liters are then spent, and can't come off an earlier fall too.
pub fn move_to_gaps(
  gauge: Gauge,
  last: Check,
  earlier: [Change],
  fall: Change,
  drop: Liters,
  edit later: List<Change>,
  level: Level,
) {
  claim refilled(later) == refilled(old later) and later.size == (old later).size
  claim keeps_gaps(gauge, [fall], later, old later)
  claim every change in later { change.kind() is :unobserved or (old later).has(change) }

  first = later.find_where(change => can_hide_recovery(change, fall)) else return

  // Nothing came back in a gap if the fall was over by then, on the road or in a rise.
  as_seen = Change { ..fall, has_come_back: false }
  between = later[..first].filter(change => not changes.can_undo(change, fall, gauge.noise()))
  until_gap =
    missing_liters(gauge, last, earlier, as_seen, between, later[first].before) else return

  // Nor does a gap take what came back after it.
  start = fall.before.liters - tilt_at(gauge, last, earlier, fall.before).likely
  unexplained = start + net(later) - likely_burn(gauge, fall.before, level) - level.liters

  var left = min(-fall.liters, min(until_gap, unexplained)) - drop
  for edit change in later {
    if left <= 0 { break }
    part = min(left, hidden_recovery(gauge, fall, change))
    change.liters -= part
    left -= part
  }

  proof gaps.keeps_gaps_in_place(gauge, [fall], later, old later)
}

// A rougher judgment, for when level ground hasn't come. It leaves out each fall that was back by
// the next change, or by `level`.
pub fn without_recovered(gauge: Gauge, pending: [Change], level: Level) -> List<Change> {
  var kept = List<Change>()
  for index, change in pending {
    next = pending.get(index + 1)?.before else level
    missing = change.before.liters - likely_burn(gauge, change.before, next) - next.liters
    if change.kind() is not :drop or missing > gauge.noise() { kept.push(change) }
  }

  kept
}

// The stop measured the drop better than the road can, so it stands if they about agree.
fn size_of_drop(gauge: Gauge, fall: Change, missing: Liters, level: Level) -> Liters {
  margin = gauge.noise() + doubtful_burn(gauge, fall.before, level)
  if -fall.liters <= missing + margin { -fall.liters } else { missing }
}

// Returns none if the fuel has come back.
fn missing_liters(
  gauge: Gauge,
  last: Check,
  earlier: [Change],
  fall: Change,
  later: [Change],
  level: Level,
) -> Liters? {
  claim if is_back_to(gauge, fall.before, refilled(later) + fallen_in_gaps(later), level) {
    result is none
  }

  claim if earlier.is_empty() and later.is_empty() and is_plainly_gone(gauge, last, fall, level) {
    result is some(liters) and liters > gauge.noise()
  }

  tilt = tilt_at(gauge, last, earlier, fall.before)

  // A change that isn't certain can hide a recovery, or look like one going away. So what was back
  // before it stays back, and a rise across a gap is fuel coming back. Once a fall has come back,
  // no change is certain enough to undo that, since a lean can add to the largest refill.
  var added: Liters = 0, least: Liters? = none
  for index, change in later {
    invariant added <= refilled(later[..index]) + fallen_in_gaps(later[..index])
    invariant if index == 0 { added == 0 and least is none }

    if fall.has_come_back or not is_certain(gauge, change) {
      so_far = try missing_at(gauge, fall, tilt, added, change.before)
      least = min(least else so_far, so_far)
    }

    added += if change.kind() is :refill { change.liters } else { min(change.liters, 0) }
  }

  at_end = try missing_at(gauge, fall, tilt, added, level)
  missing = min(least else at_end, at_end)

  // A rise and a fall that cancel out within one stop are a lean that came and went.
  margin = gauge.noise() + doubtful_burn(gauge, fall.before, level)
  if earlier.last() is some(rise)
      and rise.liters > gauge.noise()
      and is_same_stop(rise.after, fall.before)
      and -gauge.noise() <= rise.liters - missing <= margin {
    return none
  }

  missing
}

// `added` is the net amount of the changes between the fall and `level`.
fn missing_at(gauge: Gauge, fall: Change, tilt: Tilt, added: Liters, level: Level) -> Liters? {
  gone = fall.before.liters + added - level.liters
  margin = if fall.has_come_back { margin_once_back(gauge) } else { gauge.noise() }
  if gone - tilt.sure - possible_burn(gauge, fall.before, level) <= margin { return none }
  gone - tilt.likely - likely_burn(gauge, fall.before, level)
}

// Small errors add up along the road, and mustn't bring back a fall that was seen to recover.
fn margin_once_back(gauge: Gauge) -> Liters { gauge.noise() * 2 }

// The books show a stop's slope if nothing has put them in doubt, and so does a step on the way in.
fn tilt_at(gauge: Gauge, last: Check, earlier: [Change], stop: Level) -> Tilt {
  claim result.sure >= min(stop.track.arrival, 0)
  claim if earlier.is_empty() and stop.liters <= last.expected_at(gauge, stop) + gauge.noise() {
    result.sure <= 0 and result.likely <= gauge.noise()
  }

  by_books = stop.liters - (last.expected_at(gauge, stop) + net(earlier))

  // The earlier falls may have been leans, and so may the small rises.
  without_falls = by_books + changes.total(earlier, :drop)
  without_rises = by_books + earlier.sum(change => if 0 < change.liters <= gauge.slope_error() {
    change.liters
  } else {
    0
  })

  likely = min(without_rises, max(stop.track.arrival, min(without_falls, 0)))
  are_books_sure = last.is_on_level_ground
    and earlier.all(change => change.kind() is :refill and is_certain(gauge, change))
  step_down = min(stop.track.arrival, 0)
  sure = if are_books_sure {
    max(by_books, step_down)
  } else if changes.has_fall(earlier) and not changes.has_gap(last.level, stop) {
    // If the slope were ignored, fuel that went here would be blamed on the earlier fall.
    max(likely, step_down)
  } else {
    max(likely, 0)
  }

  // Whichever of the earlier changes were real, the tank can't hold more than came in.
  beyond_inflow = by_books
    + falls_left(earlier, gauge.noise())
    + earlier.sum(change => change.liters - liters_at_pump(gauge, change))
  is_on_slope = last.is_on_level_ground
    and stop.ground is not :level
    and beyond_inflow > max(sure, gauge.noise())
  if is_on_slope { return Tilt { likely, sure: beyond_inflow } }

  Tilt { likely, sure: if sure > gauge.noise() { sure } else { min(sure, 0) } }
}

// The net amount of the falls, in gaps too, less what came back next at the same stop.
fn falls_left(all: [Change], noise: Liters) -> Liters {
  var left: Liters = 0
  for index, change in all {
    back = if all.get(index + 1) is some(rise)
        and changes.share_a_stop(change, rise)
        and changes.can_undo(rise, change, noise) {
      rise.liters
    } else {
      0
    }

    left += min(change.liters + back, 0)
  }

  left
}

// Whether a change's size can be relied on. A lean can look like a small refill, and a slope can
// add to any change that wasn't seen within one stop.
fn is_certain(gauge: Gauge, change: Change) -> Bool {
  is_same_stop(change.before, change.after)
    and (change.kind() is :drop or change.liters > gauge.slope_error())
}
