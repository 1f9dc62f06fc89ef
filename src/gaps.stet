// A lean can end in a gap, and what the truck burns there then hides the fuel coming back. This
// says which gaps can do that, and how much they can hide.
import ./changes { Change }
import ./gauge { Gauge }
import ./odometer
import ./tracking
import ./units { Liters }

// A lean would have been seen to end in this much open road.
const open_road_to_show_a_fall = 10 * odometer.millimeters_per_km

// Whether `gap` began after `fall`, and before open road or marked level ground had shown it.
pub fn can_hide_recovery(gap: Change, fall: Change) -> Bool {
  gap.kind() is :unobserved
    and fall.kind() is :drop
    and fall.after.odometer.gaps <= gap.before.odometer.gaps
    and fall.after.track.marked_levels == gap.after.track.marked_levels
    and tracking.open_road_between(fall.after, gap.after) < open_road_to_show_a_fall
}

// What the truck would have burned by driving through `gap`.
pub fn assumed_burn(gauge: Gauge, gap: Change) -> Liters {
  silence = gap.after.odometer.silent_seconds - gap.before.odometer.silent_seconds

  // A gap that was saved before their lengths were counted has only the times of its levels.
  gauge.rates.burn_in_gap(
    if silence > 0 { silence } else { (gap.after.from - gap.before.to).seconds() }
  )
}

// How much of `fall` can have come back in `change`: as far as the fuel fell by less than the
// assumed burn, or rose.
pub fn hidden_recovery(gauge: Gauge, fall: Change, change: Change) -> Liters {
  if can_hide_recovery(change, fall) {
    max(assumed_burn(gauge, change) + change.liters, 0)
  } else {
    0
  }
}
