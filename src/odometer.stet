// Adds up what a truck was seen to do, and works out how much fuel that can have burned.
import ./reading { Reading }
import ./units { Liters, Rate }

// A longer silence than this is a gap, in which nothing is known of the truck.
const max_silence = 10m

// In km/h. A truck that's slower than this may be climbing.
const cruising_speed = 50

// In km/h. Where a gap could hide the end of a lean, the truck is taken to have driven this fast.
const speed_in_gap = 60

pub const millimeters_per_km = 1_000_000

// What the engine usually burns.
pub data Rates { idle_per_hour: Rate, per_100_km: Rate }

// Running totals since a truck's first reading. Time and distance only count with the engine on.
pub data Odometer {
  idle_seconds: Int = 0,
  slow_millimeters: Int = 0,
  fast_millimeters: Int = 0,
  moving_readings: Int = 0,
  standing_readings: Int = 0,
  gaps: Int = 0,
  silent_seconds: Int = 0,  // the length of all the gaps
}

pub fn Odometer.advance(edit self, previous: Reading, next: Reading) {
  // Every long silence is counted as a gap, and nothing else is.
  claim @gaps == old @gaps + if next.time - previous.time > 10m { 1 } else { 0 }
  claim @silent_seconds
    == old @silent_seconds + (@gaps - old @gaps) * (next.time - previous.time).seconds()

  if next.is_moving() { @moving_readings += 1 } else { @standing_readings += 1 }
  elapsed = next.time - previous.time
  if elapsed > max_silence {
    @gaps += 1
    @silent_seconds += elapsed.seconds()
    return
  }

  if previous.engine is :off and next.engine is :off { return }
  if not previous.is_moving() and not next.is_moving() {
    @idle_seconds += elapsed.seconds()
    return
  }

  // The speed in between is taken to be the average of the two.
  speeds = previous.speed + next.speed
  distance = speeds * elapsed.seconds() * millimeters_per_km / (2 * 3600)
  if speeds < 2 * cruising_speed {
    @slow_millimeters += distance
  } else {
    @fast_millimeters += distance
  }
}

pub fn Odometer.millimeters_since(self, earlier: Odometer) -> Int {
  (@slow_millimeters - earlier.slow_millimeters) + (@fast_millimeters - earlier.fast_millimeters)
}

pub fn is_cruising(millimeters: Int, elapsed: Duration) -> Bool {
  millimeters * 3600 >= cruising_speed * millimeters_per_km * elapsed.seconds()
}

// The fuel that a stretch of a trip took, which is only known roughly.
pub data Burn { least: Liters, usual: Liters, most: Liters } where 0 <= least <= usual <= most

// The engine may burn a quarter more or less than usual, and three times as much on a slow climb.
pub fn Rates.burn(self, from: Odometer, to: Odometer) -> Burn {
  idle = share(@idle_per_hour, to.idle_seconds - from.idle_seconds, 3600)
  slow = share(@per_100_km, to.slow_millimeters - from.slow_millimeters, 100 * millimeters_per_km)
  fast = share(@per_100_km, to.fast_millimeters - from.fast_millimeters, 100 * millimeters_per_km)
  usual = idle + slow + fast
  Burn {
    least: usual - usual.div(4, :up),
    usual,
    most: usual + (idle + fast).div(4, :up) + slow * 2,
  }
}

// The usual burn of a truck that drives through a gap of this length.
pub fn Rates.burn_in_gap(self, seconds: Int) -> Liters {
  share(@per_100_km, speed_in_gap * seconds, 100 * 3600)
}

fn share(rate: Rate, done: Int, per: Int) -> Liters {
  rate.mul_div(done, per, :half_up) else panic("no truck burns that much")
}
