// A lean can end in a gap, and what the truck burns there then hides the fuel coming back. This
// says which gaps can do that, and how much they can hide.
import ./changes { Change, gaps_in }
import ./gauge { Gauge }
import ./odometer
import ./tracking
import ./units { Liters }

// A lean would have been seen to end in this much open road.
const open_road_to_show_a_fall = 10 * odometer.millimeters_per_km

// Whether `gap` began after `fall`, and before open road or marked level ground had shown it.
pub fn can_hide_recovery(gap: Change, fall: Change) -> Bool {
  gap.kind() is :unobserved
    and fall.kind() is :drop
    and fall.after.odometer.gaps <= gap.before.odometer.gaps
    and fall.after.track.marked_levels == gap.after.track.marked_levels
    and tracking.open_road_between(fall.after, gap.after) < open_road_to_show_a_fall
}

// What the truck would have burned by driving through `gap`.
pub fn assumed_burn(gauge: Gauge, gap: Change) -> Liters {
  silence = gap.after.odometer.silent_seconds - gap.before.odometer.silent_seconds

  // A gap that was saved before their lengths were counted has only the times of its levels.
  gauge.rates.burn_in_gap(
    if silence > 0 { silence } else { (gap.after.from - gap.before.to).seconds() }
  )
}

// How much of `fall` can have come back in `change`: as far as the fuel fell by less than the
// assumed burn, or rose.
pub fn hidden_recovery(gauge: Gauge, fall: Change, change: Change) -> Liters {
  if can_hide_recovery(change, fall) {
    max(assumed_burn(gauge, change) + change.liters, 0)
  } else {
    0
  }
}

// Whether `now` is the gap `then`. Its liters can only differ if it can hide the recovery of one of
// `falls`, and then only by going down as far as the assumed burn.
pub spec fn is_same_gap(gauge: Gauge, falls: [Change], now: Change, then: Change) -> Bool {
  now.before == then.before
    and now.after == then.after
    and (now.liters == then.liters
      or (falls.any(fall => can_hide_recovery(then, fall))
        and -assumed_burn(gauge, then) <= now.liters <= then.liters))
}

pub spec fn keeps_gaps(gauge: Gauge, falls: [Change], kept: [Change], seen: [Change]) -> Bool {
  (now, then) = (gaps_in(kept), gaps_in(seen))
  now.size == then.size and every i in 0..now.size { is_same_gap(gauge, falls, now[i], then[i]) }
}

pub proof fn keeps_gaps_in_place(gauge: Gauge, falls: [Change], kept: [Change], seen: [Change]) {
  require kept.size == seen.size
  require every i in 0..kept.size { is_same_gap(gauge, falls, kept[i], seen[i]) }
  claim keeps_gaps(gauge, falls, kept, seen)

  last = kept.size - 1
  if last >= 0 {
    keeps_gaps_in_place(gauge, falls, kept[..last], seen[..last])
  }
}
