// Follows the fuel from each level to the next, to see how hard the engine really worked. An engine
// takes fuel steadily and never gives any back, while a slope or a lean moves the level in a step.
import ./changes { has_gap, is_same_stop }
import ./gauge { Gauge }
import ./settling { Level }
import ./units { Liters }

// What the levels up to one of them have shown. The first two are running totals, as in an
// odometer, and stand still wherever the levels show nothing about the engine.
pub data Track {
  extra: Liters = 0,              // what the engine was seen to burn beyond its usual rate
  spared: Liters = 0,             // what it might have burned, and was seen not to
  lag: Liters = 0,                // how far the level is below the fuel that's being followed
  doubtful: Liters = 0,           // what was spared while the level crept up above that
  arrival: Liters = 0,            // how far the level rose as the truck pulled in to this stop
  stepped: Liters = 0,            // the net amount by which the level has moved in steps
  marked_levels: Int = 0,         // how many of the earlier levels were marked as level
  open_road: Int? = none,         // the millimeters of those on open road, or none in an old record
  has_left_a_stop: Bool = false,  // whether the truck has moved since its first standing level
}

type Step = up | down

// Returns the track of `level`, which came next after `previous`.
pub fn follow(gauge: Gauge, previous: Level, level: Level) -> Track {
  var track = previous.track
  if previous.ground is :level { track.marked_levels += 1 }
  track.open_road = (track.open_road else 0)
    + if previous.ground is :open_road { previous.millimeters } else { 0 }
  moved = changes.difference(gauge, previous, level).liters
  if is_same_stop(previous, level) or moved.abs() > gauge.noise_of_two_levels() {
    track.stepped += moved
  }

  if is_same_stop(previous, level) { return track }

  if previous.is_standing and previous.odometer.moving_readings != level.odometer.moving_readings {
    track.has_left_a_stop = true
  }

  track = Track { ..track, lag: 0, doubtful: 0, arrival: 0 }
  if has_gap(previous, level) { return track }

  burn = gauge.rates.burn(previous.odometer, level.odometer)
  if level.is_standing and not previous.is_standing {
    track.arrival = level.liters - previous.liters + burn.usual
  }

  // Between levels that are far apart, a climb could hide the end of a lean. That's likeliest as
  // the truck leaves a stop.
  noise = gauge.noise()
  plain_step = if previous.is_standing { noise } else { gauge.noise_of_two_levels() }
  if burn.most - burn.usual > plain_step { return track }

  gone = previous.liters + previous.track.lag - level.liters
  var burned = gone.clamp(burn.least, burn.most)
  if step(gone - burned, noise) is some(direction) {
    // On a rough road, a small step only counts if the next level shows it too.
    is_second = step(previous.track.lag, noise) == direction
    if is_second or previous.is_standing or (gone - burned).abs() >= plain_step {
      // A long creep is a lean that's fading, which would have hidden a climb.
      doubtful = previous.track.doubtful
      if direction is :up and doubtful * 2 > noise { track.spared -= doubtful }
      return track
    }

    burned = burn.usual
  }

  spared = burn.most - burned
  track.extra += burned - burn.usual
  track.spared += spared
  track.lag = gone - burned
  if track.lag < 0 {
    track.doubtful = previous.track.doubtful
      + if level.liters > previous.liters { spared } else { 0 }
  }

  track
}

// A step up can be a little under the noise, so that the end of the smallest lean is one.
fn step(lag: Liters, noise: Liters) -> Step? {
  if lag > noise { :down } else if -lag * 4 > noise * 3 { :up } else { none }
}

// The millimeters of open road in the levels from `from` up to `to`. If `from` was saved before
// those were counted, any fast road has to do.
pub fn open_road_between(from: Level, to: Level) -> Int {
  if from.track.open_road is some(start) and to.track.open_road is some(end) { return end - start }
  to.odometer.fast_millimeters - from.odometer.fast_millimeters
}

// The best guess at what the engine burned between two levels.
pub fn likely_burn(gauge: Gauge, from: Level, to: Level) -> Liters {
  burn = gauge.rates.burn(from.odometer, to.odometer)
  (burn.usual + to.track.extra - from.track.extra).clamp(burn.least, burn.most)
}

// The part of that guess which may only be sloshing or a small slope, since they look like a little
// extra burn.
pub fn doubtful_burn(gauge: Gauge, from: Level, to: Level) -> Liters {
  usual = gauge.rates.burn(from.odometer, to.odometer).usual
  (likely_burn(gauge, from, to) - usual).clamp(0, gauge.noise())
}

// The most that it can have burned, given the levels in between. That's never less than usual,
// since a lean that fades slowly looks like a thrifty engine.
pub fn possible_burn(gauge: Gauge, from: Level, to: Level) -> Liters {
  spec engine = gauge.rates.burn(from.odometer, to.odometer)
  claim engine.usual <= result <= engine.most

  burn = gauge.rates.burn(from.odometer, to.odometer)
  least = max(burn.usual, likely_burn(gauge, from, to))
  (burn.most - (to.track.spared - from.track.spared)).clamp(least, burn.most)
}
