// A change in the fuel between two levels, and how the pending ones join up.
import ./gauge { Gauge }
import ./settling { Level }
import ./units { Liters }

pub type Kind =
  | refill
  | drop        // a doubtful drop, which is the only kind that's called a loss
  | unobserved  // whatever happened in a gap, in either direction
  | adjustment  // a difference that can't be shown to be fuel going in or out

// A change between two levels, apart from what the engine burned. `liters` is negative for a fall.
pub data Change {
  before: Level,
  after: Level,
  liters: Liters,
  is_adjustment: Bool = false,
  has_come_back: Bool = false,  // for a fall, whether the fuel has seemed to be back for a while
}

// The kind isn't stored, so no code can give a change across a gap any other label.
pub fn Change.kind(self) -> Kind {
  claim (result is :unobserved) == (@before.odometer.gaps != @after.odometer.gaps)

  if has_gap(@before, @after) { return :unobserved }
  if @is_adjustment { :adjustment } else if @liters < 0 { :drop } else { :refill }
}

// The net amount of the changes of one kind.
pub fn total(changes: [Change], kind: Kind) -> Liters {
  changes.sum(change => if change.kind() == kind { change.liters } else { 0 })
}

pub fn net(changes: [Change]) -> Liters { changes.sum(change => change.liters) }

pub fn has_fall(changes: [Change]) -> Bool { changes.any(change => change.kind() is :drop) }

pub fn has_gap(from: Level, to: Level) -> Bool { from.odometer.gaps != to.odometer.gaps }

pub spec fn gaps_in(all: [Change]) -> [Change] {
  all.filter(change => change.kind() is :unobserved)
}

pub fn has_stop(from: Level, to: Level) -> Bool {
  from.is_standing or from.odometer.standing_readings != to.odometer.standing_readings
}

pub fn is_same_stop(from: Level, to: Level) -> Bool {
  from.is_standing
    and from.odometer.moving_readings == to.odometer.moving_readings
    and not has_gap(from, to)
}

// Whether both changes were seen within the same stop.
pub fn share_a_stop(one: Change, other: Change) -> Bool {
  is_same_stop(one.before, one.after)
    and is_same_stop(other.before, other.after)
    and is_same_stop(one.before, other.before)
}

pub fn difference(gauge: Gauge, before: Level, after: Level) -> Change {
  burn = gauge.rates.burn(before.odometer, after.odometer)
  Change { before, after, liters: after.liters - before.liters + burn.usual }
}

// Adds a change to those that are pending, or joins it to the one that it continues. A rise after a
// fall is kept apart from it, since it may yet grow into a refill or go away again.
pub fn add_pending(edit pending: List<Change>, change: Change, noise: Liters) {
  // A gap is never joined to anything.
  claim gaps_in(pending) == gaps_in(old pending) + gaps_in([change])

  if pending.last_items(2) is [fall, rise]
      and continues(change, fall)
      and can_undo(rise, fall, noise) {
    joined = join(join(fall, rise), change)
    _ = pending.pop()
    pending[pending.size - 1] = joined
  } else if pending.last() is some(last)
      and continues(change, last)
      // After a pause, one of two rises may be a lean and the other a refill.
      and (change.kind() is :drop or change.before == last.after) {
    pending[pending.size - 1] = join(last, change)
  } else {
    pending.push(change)
  }
}

// Whether `level` is a truck's first that's marked as level, at its first stop and after a slope.
pub fn ends_first_slope(slope: Level, level: Level) -> Bool {
  slope.ground is :slope
    and level.ground is :level
    and is_same_stop(slope, level)
    and level.track.marked_levels == 0
    and not level.track.has_left_a_stop
}

// The pending changes as they look so far, with a rise that undoes a fall taken to be its recovery.
pub fn summary(pending: [Change], noise: Liters) -> List<Change> {
  var all = List<Change>()
  for change in pending {
    if all.last() is some(last) and (continues(change, last) or can_undo(change, last, noise)) {
      joined = join(last, change)
      _ = all.pop()
      if joined.liters.abs() > noise { all.push(joined) }
    } else {
      all.push(change)
    }
  }

  all
}

pub fn join(first: Change, second: Change) -> Change {
  Change { ..first, after: second.after, liters: first.liters + second.liters }
}

// Whether `change` is more of the same as `last`, at the same stop.
pub fn continues(change: Change, last: Change) -> Bool {
  last.kind() is :refill | :drop
    and change.kind() == last.kind()
    and is_same_stop(last.after, change.after)
}

// Whether `rise` is small enough to be the end of `fall`, and not a refill.
pub fn can_undo(rise: Change, fall: Change, noise: Liters) -> Bool {
  fall.kind() is :drop and rise.kind() is :refill and fall.liters + rise.liters <= noise
}
