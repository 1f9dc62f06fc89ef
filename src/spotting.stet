// Compares each settled level with those before it, to spot fuel going in or out. What's spotted is
// only pending, since a slope can explain it, and reconcile.stet has the last word.
import bytes { Bytes }
import ./changes { Change, difference, has_gap, is_same_stop }
import ./gauge { Gauge }
import ./quick_fills
import ./settling { Level }
import ./units { Liters }

pub type Spotter {
  pub readonly previous: Level,
  // The latest level at which the fuel was still. A siphon may have begun during `previous`.
  calm: Level,
  // The first level since the truck stopped or its fuel changed. A slow drain shows against this.
  resting: Level,
  // The change within this stop that ended at `previous`, or 0. It may not be over yet.
  flow: Liters = 0,
  // Where the latest unbroken rise or fall within this stop began.
  flow_start: Level? = none,
}

pub Spotter is Bytes

pub fn Spotter.new(first: Level) -> Spotter {
  Spotter { previous: first, calm: first, resting: first }
}

// `base_for_fills` is the fuel at the previous level, allowing for a climb there.
pub fn Spotter.spot(edit self, gauge: Gauge, level: Level, base_for_fills: Liters) -> Change? {
  claim @previous == level

  // All that the level moved across a gap is one change, apart from any burn that was seen.
  spec from = old @previous
  claim if from.odometer.gaps != level.odometer.gaps {
    result is some(change)
      and change.before == from
      and change.after == level
      and change.liters
        == level.liters - from.liters + gauge.rates.burn(from.odometer, level.odometer).usual
  }

  if is_same_stop(@previous, level) { return @spot_at_rest(gauge, level) }

  before = @previous
  self = Spotter(level)
  if has_gap(before, level) { return difference(gauge, before, level) }
  quick_fills.spot_large(gauge, before, level, base_for_fills)
}

fn Spotter.spot_at_rest(edit self, gauge: Gauge, level: Level) -> Change? {
  // **Sloshing.** Unless fuel is already flowing, a level that's within the noise is no change.
  claim if old @flow == 0
      and (level.liters - (old @calm).liters).abs() <= gauge.noise()
      and (level.liters - (old @resting).liters).abs() <= gauge.noise() {
    result is none
  }

  step = difference(gauge, @previous, level)
  is_still = step.liters.abs() <= gauge.jitter()
  change: Change? = if not is_still and step.liters.units.sign() == @flow.units.sign() {
    step
  } else {
    change_at_rest(gauge, @calm, level) else change_at_rest(gauge, @resting, level)
  }

  if change is some(seen) and seen.liters.units.sign() != @flow.units.sign() {
    @flow_start = seen.before
  }

  @previous = level
  @flow = change?.liters else 0
  if change is not none { @resting = level }
  if change is not none or is_still { @calm = level }
  change
}

// Within one stop, both levels are on the same slope, so even a small change stands out.
fn change_at_rest(gauge: Gauge, before: Level, after: Level) -> Change? {
  gone = before.liters - after.liters
  burn = gauge.rates.burn(before.odometer, after.odometer)
  if -gauge.noise() <= gone <= burn.most + gauge.noise() { return none }
  difference(gauge, before, after)
}

// Books that began on a slope can't show its tilt, so its end would look like a drop. That can show
// in `previous` already, since one reading on a slope is enough to mark a level as being there.
pub fn Spotter.adjust_for_first_slope(
  self,
  gauge: Gauge,
  previous: Level,
  level: Level,
  edit pending: List<Change>,
) {
  if not changes.ends_first_slope(previous, level) { return }
  fall = pending.last() else return
  start = @flow_start else fall.before
  if fall.kind() is :drop and fall.after.to >= previous.to and start.ground is :slope {
    _ = pending.pop()
    pending.append(split_at_slope_end(gauge, fall, start, level))
  }
}

// Splits a fall that ran on to `level`. Its last unbroken part, which began at `start`, is an
// adjustment. Anything that went before a pause is still a fall.
fn split_at_slope_end(gauge: Gauge, fall: Change, start: Level, level: Level) -> List<Change> {
  liters = difference(gauge, start, fall.after).liters
  earlier = Change { ..fall, after: start, liters: fall.liters - liters }
  if earlier.liters >= -gauge.noise() {
    return [Change { ..fall, after: level, is_adjustment: true }]
  }

  [earlier, Change { before: start, after: level, liters, is_adjustment: true }]
}
