// Follows the fuel from each level to the next, to see how hard the engine really worked. An engine
// takes fuel steadily and never gives any back, while a slope or a lean moves the level in a step.
import ./changes { has_gap, is_same_stop }
import ./gauge { Gauge }
import ./settling { Level }
import ./units { Liters }

// What the levels up to one of them have shown. A total runs from the truck's first level, as in an
// odometer, so only the difference between two levels' totals means anything.
pub data Track {
  // The engine. Its two totals stand still wherever the levels show nothing about it.
  extra: Liters = 0,     // the total that it was seen to burn beyond its usual rate
  spared: Liters = 0,    // the total that it might have burned, and was seen not to
  lag: Liters = 0,       // how far this level is below the fuel that's being followed
  doubtful: Liters = 0,  // what was spared while the level has been creeping up above that

  // The steps, which may be slopes, leans, fills or siphonings.
  arrival: Liters = 0,  // how far the level rose as the truck pulled in to this stop
  stepped: Liters = 0,  // the net total by which it has moved in steps, or within a stop

  // The ground that the earlier levels were on.
  marked_levels: Int = 0,         // the total number that were marked as level
  open_road: Int? = none,         // the total millimeters of open road, or none in an old record
  has_left_a_stop: Bool = false,  // whether the truck has moved since its first standing level
}

// Returns the track of `level`, which came next after `previous`.
pub fn follow(gauge: Gauge, previous: Level, level: Level) -> Track {
  var track = previous.track
  track.follow_ground(previous, level)

  moved = changes.difference(gauge, previous, level).liters
  if is_same_stop(previous, level) {
    track.stepped += moved
    return track
  }

  if moved.abs() > gauge.noise_of_two_levels() { track.stepped += moved }
  track = Track { ..track, lag: 0, doubtful: 0, arrival: 0 }
  if has_gap(previous, level) { return track }

  if level.is_standing and not previous.is_standing { track.arrival = moved }
  track.follow_engine(gauge, previous, level)
  track
}

fn Track.follow_ground(edit self, previous: Level, level: Level) {
  if previous.ground is :level { @marked_levels += 1 }
  @open_road = (@open_road else 0)
    + if previous.ground is :open_road { previous.millimeters } else { 0 }
  if previous.is_standing and previous.odometer.moving_readings != level.odometer.moving_readings {
    @has_left_a_stop = true
  }
}

// Takes two levels that have some road between them, and no gap.
fn Track.follow_engine(edit self, gauge: Gauge, previous: Level, level: Level) {
  burn = gauge.rates.burn(previous.odometer, level.odometer)

  // Between levels that are far apart, a climb could hide the end of a lean. That's likeliest as
  // the truck leaves a stop.
  noise = gauge.noise()
  plain_step = if previous.is_standing { noise } else { gauge.noise_of_two_levels() }
  if burn.most - burn.usual > plain_step { return }

  gone = previous.liters + previous.track.lag - level.liters
  var burned = gone.clamp(burn.least, burn.most)
  if step(gone - burned, noise) is some(direction) {
    // On a rough road, a small step only counts if the next level shows it too.
    is_second = step(previous.track.lag, noise) == direction
    if is_second or previous.is_standing or (gone - burned).abs() >= plain_step {
      // A creep that spared over half of the noise is a lean that's fading, which would have hidden
      // a climb.
      doubtful = previous.track.doubtful
      if direction is :up and doubtful * 2 > noise { @spared -= doubtful }
      return
    }

    burned = burn.usual
  }

  spared = burn.most - burned
  @extra += burned - burn.usual
  @spared += spared
  @lag = gone - burned
  if @lag < 0 {
    @doubtful = previous.track.doubtful + if level.liters > previous.liters { spared } else { 0 }
  }
}

type Step = up | down

// A step up can be a little under the noise, so that the end of the smallest lean is one.
fn step(lag: Liters, noise: Liters) -> Step? {
  if lag > noise { :down } else if -lag * 4 > noise * 3 { :up } else { none }
}

// The millimeters of open road in the levels from `from` up to `to`. If `from` was saved before
// those were counted, any fast road has to do.
pub fn open_road_between(from: Level, to: Level) -> Int {
  if from.track.open_road is some(start) and to.track.open_road is some(end) { return end - start }
  to.odometer.fast_millimeters - from.odometer.fast_millimeters
}

// The best guess at what the engine burned between two levels.
pub fn likely_burn(gauge: Gauge, from: Level, to: Level) -> Liters {
  burn = gauge.rates.burn(from.odometer, to.odometer)
  (burn.usual + to.track.extra - from.track.extra).clamp(burn.least, burn.most)
}

// The part of that guess which may only be sloshing or a small slope, since they look like a little
// extra burn.
pub fn doubtful_burn(gauge: Gauge, from: Level, to: Level) -> Liters {
  usual = gauge.rates.burn(from.odometer, to.odometer).usual
  (likely_burn(gauge, from, to) - usual).clamp(0, gauge.noise())
}

// The most that it can have burned, given the levels in between. That's never less than usual,
// since a lean that fades slowly looks like a thrifty engine.
pub fn possible_burn(gauge: Gauge, from: Level, to: Level) -> Liters {
  spec engine = gauge.rates.burn(from.odometer, to.odometer)
  claim engine.usual <= result <= engine.most

  burn = gauge.rates.burn(from.odometer, to.odometer)
  least = max(burn.usual, likely_burn(gauge, from, to))
  (burn.most - (to.track.spared - from.track.spared)).clamp(least, burn.most)
}
