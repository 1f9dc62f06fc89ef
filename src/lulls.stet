// A fall can be over just before a fill, with no time for a level to settle between them. The two
// are then spotted as one rise. This looks in the readings for a lull that tells them apart.
import bytes { Bytes }
import ./changes { Change }
import ./gauge { Gauge }
import ./odometer { Odometer }
import ./reading { Reading }
import ./settling { Level }
import ./units { Liters }

// Anything shorter could be the fill itself, on its way past the old level.
const readings_in_lull = 5
const shortest_lull = 4m

// A lull has to be much flatter than the rise as a whole, or any part of a slow fill would do.
const times_flatter = 4

// A level can take an hour to settle. One that shows no rise can still have the start of a slow
// fill.
const longest_trail = 1h
const trail_without_rise = 20m

// The trail is saved with every reading, so it skips those that come faster than this.
const sample_interval = 15s

// `unburned` has all of the truck's usual burn added back, so that samples can be compared.
data Sample { time: Moment, unburned: Liters, is_moving: Bool }

// The latest readings, oldest first.
pub type Trail { samples: List<Sample> = [] }

pub Trail is Bytes

pub fn Trail.new() -> Trail { Trail {} }

pub fn Trail.add(edit self, gauge: Gauge, reading: Reading, totals: Odometer, liters: Liters) {
  if @samples.last() is some(last) and reading.time - last.time < sample_interval { return }
  @forget_before(reading.time - longest_trail)
  @samples.push(Sample {
    time: reading.time,
    unburned: liters + gauge.rates.burn(Odometer {}, totals).usual,
    is_moving: reading.is_moving(),
  })
}

// Takes each level, once anything that was `spotted` there is pending. A fall that was back just
// before a fill is no part of that rise, so this takes it off, and returns its liters.
pub fn Trail.take_out_recovery(
  edit self,
  gauge: Gauge,
  spotted: Change?,
  level: Level,
  edit pending: List<Change>,
) -> Liters {
  if spotted?.kind() is not some(:refill) {
    @forget_before(level.to - trail_without_rise)
    return 0
  }

  fall = pending.last_where(change => change.kind() is :drop) else return 0
  last = pending.size - 1
  back = @recovery_in(gauge, fall, pending[last])
  pending[last].liters -= back
  back
}

fn Trail.forget_before(edit self, time: Moment) { @samples.retain(sample => sample.time >= time) }

fn unburned(gauge: Gauge, level: Level) -> Liters {
  level.liters + gauge.rates.burn(Odometer {}, level.odometer).usual
}

// How much of `rise` was seen to be `fall` coming back, before the rest of it went in.
fn Trail.recovery_in(self, gauge: Gauge, fall: Change, rise: Change) -> Liters {
  noise = gauge.noise()
  (before_fall, after_rise) = (unburned(gauge, fall.before), unburned(gauge, rise.after))
  if unburned(gauge, rise.before) >= before_fall - noise { return 0 }

  lulls_long = max((rise.after.to - rise.before.to).seconds() / shortest_lull.seconds(), 1)
  max_creep = min(rise.liters.div(lulls_long, :down).div(times_flatter, :down), gauge.jitter())

  for end in reverse 0..@samples.size {
    lull = lull_at_end(gauge, @samples[..end + 1], max_creep) else continue

    // A higher lull is a pause in the fill or comes after it, unless it's a slope on the way there.
    is_on_the_way = @samples[end].is_moving and after_rise - lull.unburned > gauge.slope_error()
    if lull.unburned > before_fall + noise and not is_on_the_way { continue }

    // What had gone again at the pump wasn't fuel coming back.
    standing = @samples[end..].filter(sample => not sample.is_moving)
    lowest = standing.map(sample => sample.unburned).min() else lull.unburned
    added = after_rise - if lowest < lull.unburned - noise { lowest } else { lull.unburned }
    back = rise.liters - added
    return if added > noise and back > noise + lull.doubt { back } else { 0 }
  }

  0
}

// `doubt` is how far sloshing may have put `unburned` off.
data Lull { unburned: Liters, doubt: Liters }

// Returns none unless the last few samples hold steady.
fn lull_at_end(gauge: Gauge, samples: [Sample], max_creep: Liters) -> Lull? {
  last = try samples.last()
  start = try samples.find_last_where(sample => last.time - sample.time >= shortest_lull)
  run = samples.last_items(max(samples.size - start, readings_in_lull))
  if run.size < readings_in_lull { return none }

  // Moving readings slosh, but fuel can only be going in during the others.
  if drift(run) > max_slosh(gauge) or drift(run.filter(each => not each.is_moving)) > max_creep {
    return none
  }

  sorted = run.sorted_by(sample => sample.unburned)
  middle = sorted[sorted.size / 4..sorted.size - sorted.size / 4]
  spread = middle[middle.size - 1].unburned - middle[0].unburned
  Lull { unburned: mean(middle), doubt: spread.div(2, :up) }
}

// How far sloshing can put one half of a lull from the other, since each has only a few readings.
fn max_slosh(gauge: Gauge) -> Liters { gauge.noise() * 2 }

// How far the later half of the samples is from the earlier half.
fn drift(samples: [Sample]) -> Liters {
  half = samples.size / 2
  if half == 0 {
    0
  } else {
    (mean(samples.last_items(half)) - mean(samples[..half])).abs()
  }
}

fn mean(samples: [Sample]) -> Liters {
  samples.sum(sample => sample.unburned).div(samples.size, :half_even)
}
