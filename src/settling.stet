// Discounts sloshing, by turning a run of jumpy readings into one settled level.
import bytes { Bytes }
import ./gauge { Gauge }
import ./odometer { Odometer }
import ./reading { Mark, Reading }
import ./tracking { Track }
import ./units { Liters }

// Fuel keeps swinging for a while after the truck stops.
const time_to_calm = 1m

// A window is tested once it has `min_readings` and is `shortest` long. If it hasn't settled by the
// time that it's `longest` long, it's thrown away.
table Motion | min_readings: Int | shortest: Duration | longest: Duration {
  standing   | 3                 | 2m                 | 2m
  moving     | 5                 | 5m                 | 1h
}

pub type Ground =
  | level      // Every reading was marked as level.
  | slope      // A reading was marked as being on a slope.
  | open_road  // The truck was cruising, so the road is likely to be level, but may not be.
  | unknown

// The fuel that the sensors showed over the readings from `from` through `to`. It's free of
// sloshing, but a slope can still make it too high or too low.
pub data Level {
  from: Moment,
  to: Moment,
  liters: Liters,      // as of `to`
  odometer: Odometer,  // as of `to`
  millimeters: Int,    // the distance between `from` and `to`
  is_standing: Bool,
  ground: Ground,
  track: Track = Track {},  // filled in by the auditor
  surge: Surge? = none,     // the largest since the level before
}

// A rise from one reading to a later one at the same stop, which may be too quick for any level.
// `peak` is the later reading. quick_fills.stet says what it's for.
pub data Surge { liters: Liters, peak: Liters }

// Readings that haven't made a level yet. Each amount has the fuel that was burned since `from`
// added back, so that they can be compared.
data Window {
  from: Moment,
  start: Odometer,
  motion: Motion,
  mark: Mark,
  amounts: List<Liters> = [],
}

pub type Settler {
  window: Window? = none,
  calm_from: Moment? = none,
  gaps: Int = 0,
  lowest: Liters? = none,  // of the readings at this stop since the last level
  surge: Surge? = none,
}

pub Settler is Bytes

pub fn Settler.new() -> Settler { Settler {} }

// `liters` is what the reading shows in all of the supply's tanks.
pub fn Settler.add(
  edit self,
  gauge: Gauge,
  reading: Reading,
  totals: Odometer,
  liters: Liters,
) -> Level? {
  if totals.gaps != @gaps { self = Settler { gaps: totals.gaps } }
  motion: Motion = if reading.is_moving() { :moving } else { :standing }
  if @window?.motion != motion { @window = none }

  if motion is :moving {
    @calm_from = none
    @lowest = none
  } else {
    @note_surge(liters)
    calm_from = @calm_from else (reading.time + time_to_calm)
    @calm_from = calm_from
    if reading.time < calm_from { return none }
  }

  var window = @window.take()
    else Window { from: reading.time, start: totals, motion, mark: reading.mark }
  burned = gauge.rates.burn(window.start, totals).usual
  window.amounts.push(liters + burned)
  window.mark = shared_mark(window.mark, reading.mark)

  elapsed = reading.time - window.from
  if window.amounts.size >= motion.min_readings and elapsed >= motion.shortest {
    if window.steady_amount(gauge.noise()) is some(amount) {
      millimeters = totals.millimeters_since(window.start)
      if motion is :standing { @lowest = liters }
      return Level {
        from: window.from,
        to: reading.time,
        liters: max(amount - burned, 0),  // A dry tank had nothing to burn.
        odometer: totals,
        millimeters,
        is_standing: motion is :standing,
        ground: ground(window.mark, odometer.is_cruising(millimeters, elapsed)),
        surge: @surge.take(),
      }
    }

    if elapsed >= motion.longest { return none }
  }

  @window = window
  none
}

fn Settler.note_surge(edit self, liters: Liters) {
  lowest = min(@lowest else liters, liters)
  @lowest = lowest
  if liters - lowest > (@surge?.liters else 0) {
    @surge = Surge { liters: liters - lowest, peak: liters }
  }
}

// Returns the mean of the middle half of the amounts, or none if they're too spread out to trust.
fn Window.steady_amount(self, noise: Liters) -> Liters? {
  // **Sloshing.** However wild the highest and the lowest quarter are, the answer is among the
  // rest.
  spec in_order = @amounts.sorted()
  spec wild = in_order.size / 4
  claim if result is some(amount) {
    in_order[wild] <= amount <= in_order[in_order.size - wild - 1]
  }

  // In a standing truck, there's a level exactly when the rest are within the noise of each other.
  claim if @motion is :standing {
    (result is not none) == (in_order[in_order.size - wild - 1] - in_order[wild] <= noise)
  }

  sorted = @amounts.sorted()
  middle = sorted[sorted.size / 4..sorted.size - sorted.size / 4]
  spread = middle[middle.size - 1] - middle[0]
  is_steady = match @motion {
    // Fuel that's spread out in a standing truck is going in or out.
    :standing => spread <= noise
    // The waves on a rough road cancel out, so a mean's error falls with the root of the count.
    :moving => spread * 2 <= noise * sorted.size.isqrt()
  }

  if is_steady { mean(middle) } else { none }
}

fn mean(sorted: [Liters]) -> Liters {
  require sorted.size > 0
  proved require every amount in sorted { sorted[0] <= amount <= sorted[sorted.size - 1] }
  claim sorted[0] <= result <= sorted[sorted.size - 1]

  proof sum_is_between(sorted, sorted[0], sorted[sorted.size - 1])
  sorted.sum().div(sorted.size, :half_even)
}

proof fn sum_is_between(amounts: [Liters], low: Liters, high: Liters) {
  require every amount in amounts { low <= amount <= high }
  claim low.units * amounts.size <= amounts.sum().units <= high.units * amounts.size

  if amounts.size > 0 { sum_is_between(amounts[..amounts.size - 1], low, high) }
}

table shared_mark(earlier: Mark, latest: Mark) -> Mark {
  :slope | _      => :slope
  _      | :slope => :slope
  :level | :level => :level
  _      | _      => :unmarked
}

table ground(mark: Mark, is_cruising: Bool) -> Ground {
  :level    | _     => :level
  :slope    | _     => :slope
  :unmarked | true  => :open_road
  :unmarked | false => :unknown
}
