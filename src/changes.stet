// Compares each settled level with those before it, to spot fuel going in or out. What's spotted is
// only pending, since a slope can explain it, and reconcile.stet has the last word.
import bytes { Bytes }
import ./gauge { Gauge }
import ./settling { Level }
import ./units { Liters }

pub type Kind =
  | refill
  | drop        // a doubtful drop, which is the only kind that's called a loss
  | unobserved  // whatever happened in a gap, in either direction
  | adjustment  // a difference that can't be shown to be fuel going in or out

// A change between two levels, apart from what the engine burned. `liters` is negative for a fall.
pub data Change {
  before: Level,
  after: Level,
  liters: Liters,
  is_adjustment: Bool = false,
  has_come_back: Bool = false,  // for a fall, whether the fuel has seemed to be back for a while
}

// The kind isn't stored, so no code can give a change across a gap any other label.
pub fn Change.kind(self) -> Kind {
  claim (result is :unobserved) == (@before.odometer.gaps != @after.odometer.gaps)

  if has_gap(@before, @after) { return :unobserved }
  if @is_adjustment { :adjustment } else if @liters < 0 { :drop } else { :refill }
}

// Its liters, going by the readings at the pump if it's a quick fill. Its levels can be on slopes.
pub fn Change.liters_at_pump(self, noise: Liters) -> Liters {
  surge = @after.surge else return @liters
  if @kind() is not :refill or @after.ground is :level or surge.liters <= noise * 2 {
    return @liters
  }

  // The pump may be on a slope too, so all that was seen to go in there counts.
  seen = max(@liters - max(@after.liters - surge.peak, 0), surge.liters)
  if (seen - @liters).abs() > noise { seen } else { @liters }
}

// The net amount of the changes of one kind.
pub fn total(changes: [Change], kind: Kind) -> Liters {
  changes.sum(change => if change.kind() == kind { change.liters } else { 0 })
}

pub fn net(changes: [Change]) -> Liters { changes.sum(change => change.liters) }

pub fn has_fall(changes: [Change]) -> Bool { changes.any(change => change.kind() is :drop) }

pub fn has_gap(from: Level, to: Level) -> Bool { from.odometer.gaps != to.odometer.gaps }

pub spec fn gaps_in(all: [Change]) -> [Change] {
  all.filter(change => change.kind() is :unobserved)
}

pub fn has_stop(from: Level, to: Level) -> Bool {
  from.is_standing or from.odometer.standing_readings != to.odometer.standing_readings
}

pub fn is_same_stop(from: Level, to: Level) -> Bool {
  from.is_standing
    and from.odometer.moving_readings == to.odometer.moving_readings
    and not has_gap(from, to)
}

// Whether both changes were seen within the same stop.
pub fn share_a_stop(one: Change, other: Change) -> Bool {
  is_same_stop(one.before, one.after)
    and is_same_stop(other.before, other.after)
    and is_same_stop(one.before, other.before)
}

pub type Spotter {
  pub readonly previous: Level,
  // The latest level at which the fuel was still. A siphon may have begun during `previous`.
  calm: Level,
  // The first level since the truck stopped or its fuel changed. A slow drain shows against this.
  resting: Level,
  // The change within this stop that ended at `previous`, or 0. It may not be over yet.
  flow: Liters = 0,
  // Where the latest unbroken rise or fall within this stop began.
  pub readonly flow_start: Level? = none,
}

pub Spotter is Bytes

pub fn Spotter.new(first: Level) -> Spotter {
  Spotter { previous: first, calm: first, resting: first }
}

// `base_for_fills` is the fuel at the previous level, allowing for a climb there.
pub fn Spotter.spot(edit self, gauge: Gauge, level: Level, base_for_fills: Liters) -> Change? {
  claim @previous == level

  // All that the level moved across a gap is one change, apart from any burn that was seen.
  spec from = old @previous
  claim if from.odometer.gaps != level.odometer.gaps {
    result is some(change)
      and change.before == from
      and change.after == level
      and change.liters
        == level.liters - from.liters + gauge.rates.burn(from.odometer, level.odometer).usual
  }

  if is_same_stop(@previous, level) { return @spot_at_rest(gauge, level) }

  before = @previous
  self = Spotter(level)
  if has_gap(before, level) { return difference(gauge, before, level) }
  refill_on_the_way(gauge, before, level, base_for_fills)
}

fn Spotter.spot_at_rest(edit self, gauge: Gauge, level: Level) -> Change? {
  // **Sloshing.** Unless fuel is already flowing, a level that's within the noise is no change.
  claim if old @flow == 0
      and (level.liters - (old @calm).liters).abs() <= gauge.noise()
      and (level.liters - (old @resting).liters).abs() <= gauge.noise() {
    result is none
  }

  step = difference(gauge, @previous, level)
  is_still = step.liters.abs() * 4 <= gauge.noise()
  change: Change? = if not is_still and step.liters.units.sign() == @flow.units.sign() {
    step
  } else {
    change_at_rest(gauge, @calm, level) else change_at_rest(gauge, @resting, level)
  }

  if change is some(seen) and seen.liters.units.sign() != @flow.units.sign() {
    @flow_start = seen.before
  }

  @previous = level
  @flow = change?.liters else 0
  if change is not none { @resting = level }
  if change is not none or is_still { @calm = level }
  change
}

pub fn difference(gauge: Gauge, before: Level, after: Level) -> Change {
  burn = gauge.rates.burn(before.odometer, after.odometer)
  Change { before, after, liters: after.liters - before.liters + burn.usual }
}

// Within one stop, both levels are on the same slope, so even a small change stands out.
fn change_at_rest(gauge: Gauge, before: Level, after: Level) -> Change? {
  gone = before.liters - after.liters
  burn = gauge.rates.burn(before.odometer, after.odometer)
  if -gauge.noise() <= gone <= burn.most + gauge.noise() { return none }
  difference(gauge, before, after)
}

// A driver often fills up and leaves before a level has settled on both sides of the refill. Unless
// that's spotted, it would hide a drop that came before the next level ground.
fn refill_on_the_way(gauge: Gauge, before: Level, after: Level, base_for_fills: Liters) -> Change? {
  base = max(before.liters, base_for_fills)  // The end of a climb isn't a refill.
  is_level = before.ground is :level and after.ground is :level
  margin = if is_level { gauge.noise() } else { gauge.slope_error() }
  if not has_stop(before, after) or after.liters - base <= margin { return none }
  burn = gauge.rates.burn(before.odometer, after.odometer)
  Change { before, after, liters: after.liters - base + burn.usual }
}

// Adds a change to those that are pending, or joins it to the one that it continues. A rise after a
// fall is kept apart from it, since it may yet grow into a refill or go away again.
pub fn add_pending(edit pending: List<Change>, change: Change, noise: Liters) {
  // A gap is never joined to anything.
  claim gaps_in(pending) == gaps_in(old pending) + gaps_in([change])

  if pending.last_items(2) is [fall, rise]
      and continues(change, fall)
      and can_undo(rise, fall, noise) {
    joined = join(join(fall, rise), change)
    _ = pending.pop()
    pending[pending.size - 1] = joined
  } else if pending.last() is some(last)
      and continues(change, last)
      // After a pause, one of two rises may be a lean and the other a refill.
      and (change.kind() is :drop or change.before == last.after) {
    pending[pending.size - 1] = join(last, change)
  } else {
    pending.push(change)
  }
}

// Whether `level` is a truck's first that's marked as level, at its first stop and after a slope.
pub fn ends_first_slope(slope: Level, level: Level) -> Bool {
  slope.ground is :slope
    and level.ground is :level
    and is_same_stop(slope, level)
    and level.track.marked_levels == 0
    and not level.track.has_left_a_stop
}

// Splits a fall that ran on to `level`. Its last unbroken part, which began at `start`, is an
// adjustment. Anything that went before a pause is still a fall.
pub fn split_at_slope_end(gauge: Gauge, fall: Change, start: Level, level: Level) -> List<Change> {
  liters = difference(gauge, start, fall.after).liters
  earlier = Change { ..fall, after: start, liters: fall.liters - liters }
  if earlier.liters >= -gauge.noise() {
    return [Change { ..fall, after: level, is_adjustment: true }]
  }

  [earlier, Change { before: start, after: level, liters, is_adjustment: true }]
}

// The pending changes as they look so far, with a rise that undoes a fall taken to be its recovery.
pub fn summary(pending: [Change], noise: Liters) -> List<Change> {
  var all = List<Change>()
  for change in pending {
    if all.last() is some(last) and (continues(change, last) or can_undo(change, last, noise)) {
      joined = join(last, change)
      _ = all.pop()
      if joined.liters.abs() > noise { all.push(joined) }
    } else {
      all.push(change)
    }
  }

  all
}

pub fn join(first: Change, second: Change) -> Change {
  Change { ..first, after: second.after, liters: first.liters + second.liters }
}

// Whether `change` is more of the same as `last`, at the same stop.
pub fn continues(change: Change, last: Change) -> Bool {
  last.kind() is :refill | :drop
    and change.kind() == last.kind()
    and is_same_stop(last.after, change.after)
}

// Whether `rise` is small enough to be the end of `fall`, and not a refill.
pub fn can_undo(rise: Change, fall: Change, noise: Liters) -> Bool {
  fall.kind() is :drop and rise.kind() is :refill and fall.liters + rise.liters <= noise
}
