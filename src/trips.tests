// Drives a simulated truck whose true fuel is known, and compares the reports with the truth. The
// simulation shares no arithmetic with the server.
import random
import ./books { Books }
import ./calibration { Calibration, Point }
import ./changes { Kind }
import ./matching
import ./odometer { Rates }
import ./reading { Engine, Mark, Reading }
import ./receipts { Paid, Receipt }
import ./state { State }
import ./supply { Event }
import ./truck { Truck }
import ./units { Height, Liters, Name, Speed }
import ./verdicts { Verdict }

const interval = 20s

// The truck has two linked tanks of 300 liters, so its noise is 12 liters.
type Trip {
  rng: random.Rng,
  has_marks: Bool,  // whether its tracker knows when the ground is level
  thirst: F64,      // its burn, as a share of what the office said
  truck: Truck,
  fuel: F64 = 400.0,
  time: Moment = Moment.epoch(),
  events: List<Event> = [],
  silences: List<Moment> = [],  // the middle of each gap
  readings: List<Reading> = [],
  fills: List<(Moment, F64)> = [],  // when each ended, and the liters that went in
}

// `tilt` is the liters that a slope adds to what the sensors show. `flow` is liters a minute in.
data Stretch {
  minutes: Int,
  speed: Speed = 0,
  engine: Engine = :on,
  tilt: F64 = 0.0,
  effort: F64 = 1.0,
  flow: F64 = 0.0,
}

fn Trip.new(seed: u32, has_marks: Bool) -> Trip {
  var rng = random.new(seed), new_truck = Truck(Rates { idle_per_hour: 2.5, per_100_km: 35 })
  points: List<Point> = [Point { height: 0, liters: 0 }, Point { height: 3000, liters: 300 }]
  for name in ["left", "right"] {
    new_truck.add_tank(name, Calibration.from_points(points) else panic("it's valid"))
  }

  new_truck.link("left", "right")
  thirst = 0.85 + 0.3 * rng.float()
  Trip { rng, has_marks, thirst, truck: new_truck }
}

// The seeds are fixed, since random sloshing can put a size outside any margin once in a while.
fn each_trip() -> Trip { Trip(u32(each(0..100)), each(false, true)) }

fn Trip.between(edit self, low: F64, high: F64) -> F64 { low + (high - low) * @rng.float() }

fn Trip.go(edit self, stretch: Stretch) {
  hours = interval.float_seconds() / 3600.0
  per_hour = if stretch.engine is :off {
    0.0
  } else if stretch.speed == 0 {
    2.5
  } else {
    0.35 * F64(stretch.speed)
  }

  slosh = if stretch.speed == 0 { 1.0 } else { 25.0 }
  mark: Mark = if not @has_marks {
    :unmarked
  } else if stretch.tilt == 0.0 {
    :level
  } else {
    :slope
  }

  for _ in 0..stretch.minutes * 3 {
    @time += interval
    @fuel += (stretch.flow * 60.0 - per_hour * stretch.effort * @thirst) * hours
    shown = @fuel + stretch.tilt + @between(-slosh, slosh)
    crossflow = @between(-30.0, 30.0)
    heights: List<Height> = [height(shown / 2.0 + crossflow), height(shown / 2.0 - crossflow)]
    reading = Reading { time: @time, speed: stretch.speed, engine: stretch.engine, heights, mark }
    @events.append(@truck.add_reading(reading).events)
    @readings.push(reading)
  }
}

// A sensor can't read past the top or the bottom of its tank.
fn height(liters: F64) -> Height { (liters * 10.0).round().to_int_clamped(0, 3000) }

fn Trip.cruise(edit self, minutes: Int) { @go(Stretch { minutes, speed: 70 }) }

fn Trip.park(edit self, minutes: Int, tilt: F64 = 0.0) {
  @go(Stretch { minutes, engine: :off, tilt })
}

fn Trip.pump(edit self, liters: F64, minutes: Int, tilt: F64 = 0.0) {
  @go(Stretch { minutes, engine: :off, tilt, flow: liters / F64(minutes) })
  if liters > 0.0 { @fills.push((@time, liters)) }
}

fn Trip.go_silent(edit self, change: F64) {
  @silences.push(@time + 30m)
  @time += 1h
  @fuel += change
}

// One thing that happens on an honest trip, and then some flat road.
fn Trip.wander(edit self) {
  minutes = 5 + @rng.below(35)
  tilt = @between(-50.0, 50.0)
  match @rng.below(8) {
    0 => @go(Stretch { minutes: 2 * minutes, speed: 25, tilt: -tilt.abs(), effort: 2.4 })
    1 => @go(Stretch { minutes, speed: 30, tilt: tilt.abs(), effort: 0.2 })
    2 => @go(Stretch { minutes, speed: 60, tilt })
    3 => @park(3 * minutes, tilt)
    4 => {
      // The truck is jacked up, or its trailer comes off.
      @park(10)
      @park(minutes, tilt)
    }
    5 => @go(Stretch { minutes, tilt })
    6 => @go_silent(-tilt.abs())
    else => @go(Stretch { minutes, speed: 15 })
  }

  @cruise(minutes + @rng.below(30))
  if @fuel < 220.0 {
    @park(@rng.below(6))
    @pump(500.0 - @fuel, 5)
    @park(@rng.below(6))
  }
}

fn Trip.total(self, kind: Kind) -> Liters {
  changes.total(@events.map(event => event.change), kind)
}

fn Trip.books(self) -> Books {
  @truck.supplies[0].auditor?.books else panic("no level has settled")
}

fn is_near(reported: Liters, truth: F64, margin: F64) -> Bool {
  (F64(reported.units) / 100.0 - truth).abs() <= margin
}

test "an honest trip has no drop, and its books end at the true level" {
  var trip = each_trip()
  for _ in 0..10 { trip.wander() }

  trip.cruise(200)
  expect trip.total(:drop) == 0
  expect trip.truck.supplies[0].auditor is some(auditor)
    and is_near(auditor.cleaned, trip.fuel, 12.0)

  books = trip.books()
  expect books.start
      + trip.total(:refill)
      - books.consumption
      + trip.total(:unobserved)
      + trip.total(:adjustment)
    == books.end

  for event in trip.events {
    spans_silence =
      trip.silences.any(time => event.change.before.from < time < event.change.after.to)
    expect spans_silence == (event.change.kind() is :unobserved)
  }
}

test "fuel that's siphoned at a stop is reported, even on a slope" {
  var trip = each_trip()
  for _ in 0..3 { trip.wander() }

  trip.cruise(120)
  tilt = trip.between(-15.0, 15.0)
  trip.park(30, tilt)
  began = trip.time
  trip.pump(-70.0, 1 + trip.rng.below(60), tilt)
  trip.park(30, tilt)
  ended = trip.time
  trip.cruise(120)

  drops = trip.events.filter(event => event.change.kind() is :drop)
  expect drops is [found]
    and is_near(found.change.liters, -70.0, 20.0)
    and began - 30m <= found.change.before.from
    and found.change.after.to <= ended
}

test "a refill with no wait at the pump doesn't hide that night's drop" {
  var trip = each_trip()
  trip.cruise(300)
  trip.pump(250.0, 5)
  trip.cruise(15)
  trip.park(30)
  trip.pump(-60.0, 5)
  trip.park(30)
  trip.cruise(120)
  expect is_near(trip.total(:refill), 250.0, 24.0) and is_near(trip.total(:drop), -60.0, 12.0)
}

test "a leak on the road adds up to drops" {
  var trip = each_trip()
  trip.cruise(120)
  trip.go(Stretch { minutes: 120, speed: 70, flow: -1.0 })
  trip.cruise(200)

  // Twice the noise can be carried, and the engine is allowed some of the rest.
  expect -132 <= trip.total(:drop) <= -66 and trip.total(:refill) == 0
}

test "sloshing on a slow road doesn't hide a siphoning, even with a gap after it" {
  var trip = each_trip()
  trip.cruise(150)
  trip.park(30)
  trip.pump(-70.0, 10)
  trip.park(30)
  ended = trip.time
  trip.go(Stretch { minutes: 120, speed: 30 })
  trip.go_silent(-21.0)  // If any less went in this hour, the rest would be fuel coming back.
  trip.cruise(200)

  drops = trip.events.filter(event => event.change.kind() is :drop)

  // Now and then, sloshing this rough looks like a climb, which makes the drop smaller.
  expect drops is [found] and -82 <= found.change.liters <= -30 and found.change.after.to <= ended
}

test "a thousand more honest trips with no marks have no drop" {
  set_time_limit(120s)
  var trip = Trip(u32(each(100..1100)), has_marks: false)
  for _ in 0..10 { trip.wander() }

  trip.cruise(200)
  expect trip.total(:drop) == 0
}

test "these honest trips once gave a drop, from a lean and then a slope at the pump" {
  var trip = Trip(each(829, 2037, 3084, 3395, 3429, 3497, 5803, 13817), has_marks: false)
  for _ in 0..10 { trip.wander() }

  trip.cruise(200)
  expect trip.total(:drop) == 0
}

test "these honest trips once gave a refill, from a lean that the cleaned level had kept" {
  var trip = Trip(each(114, 1876, 2435, 4945, 15923, 25891, 27596), has_marks: false)
  for _ in 0..10 { trip.wander() }

  trip.cruise(200)
  expect trip.events.count(event => event.change.kind() is :refill) == trip.fills.size
}

// Takes 50 liters from a parked truck, and leaves it still on either side of that.
fn Trip.siphon(edit self, tilt: F64) {
  @park(5, tilt)
  @pump(-50.0, 1 + @rng.below(5), tilt)
  @park(8 + @rng.below(10), tilt)
}

test "at a first stop, the end of a marked slope is an adjustment, and only a siphoning is a drop" {
  var trip = Trip(u32(each(0..200)), has_marks: true), truth = List<(Kind, F64)>()
  tilt = trip.between(30.0, 60.0)
  trip.park(5 + trip.rng.below(20), tilt)
  if each(false, true) {
    trip.siphon(tilt)
    truth.push((:drop, -50.0))
  }

  // The slope ends at once, or over a few minutes.
  minutes = 1 + trip.rng.below(2) * trip.rng.below(6)
  for left in reverse 1..minutes { trip.park(1, tilt * F64(left) / F64(minutes)) }

  truth.push((:adjustment, -tilt))
  trip.park(5 + trip.rng.below(10))
  if each(false, true) {
    trip.siphon(0.0)
    truth.push((:drop, -50.0))
  }

  if each(false, true) {
    trip.go_silent(-30.0)
    truth.push((:unobserved, -30.0))
  }

  trip.park(15)
  found = trip.events.map(event => event.change)
  expect found.map(change => change.kind()) == truth.map(event => event.0)
  for index, change in found { expect is_near(change.liters, truth[index].1, 12.0) }
}

// Gives the server the trip's readings and a true receipt for each fill, and returns the verdict on
// the purchase that has the fill at `time`.
fn Trip.verdict_on_fill(self, time: Moment) -> Verdict {
  var server = State()
  server.add_truck("T", @truck.rates)
  for tank in @truck.tanks {
    server.truck_to_edit("T").add_tank(tank.name, tank.calibration)
  }

  server.truck_to_edit("T").link("left", "right")
  for reading in @readings { _ = server.add_reading("T", reading, @time) }

  for index, fill in @fills {
    number = Name.of("R{index}") else panic("it's a name")
    liters = Liters.read(fill.1.to_fixed(2)) else panic("it's an amount")
    server.add_receipt("T", Receipt { number, time: fill.0, liters: Paid(liters) }, @time)
  }

  begun = matching.purchases_in(server, "T", Moment.epoch(), to: time + 1s)
  begun[begun.size - 1].verdict
}

table Fill | least: F64 | most: F64 {
  small    | 30.0       | 120.0
  large    | 120.0      | 300.0
}

// The truck stands for up to 10 minutes on each side of the fill. A rough approach has up to 20
// minutes of slow road on each side, and a pump whose slope shows up to 50 liters either way.
fn trip_with_fill(seed: u32, has_marks: Bool, fill: Fill, is_rough: Bool) -> (Trip, Moment) {
  var trip = Trip(seed, has_marks)
  trip.cruise(150)
  for _ in 0..2 { trip.wander() }

  liters = trip.between(fill.least, fill.most)
  while trip.fuel + liters > 500.0 { trip.cruise(10) }

  tilt = if is_rough { trip.between(-50.0, 50.0) } else { 0.0 }
  if is_rough { trip.go(Stretch { minutes: trip.rng.below(21), speed: 30 }) }
  trip.park(trip.rng.below(11), tilt)
  trip.pump(liters, 2 + trip.rng.below(7), tilt)
  paid_at = trip.time
  trip.park(trip.rng.below(11), tilt)
  if is_rough { trip.go(Stretch { minutes: trip.rng.below(21), speed: 30 }) }
  (trip, paid_at)
}

fn honest_verdict(seed: u32, has_marks: Bool, fill: Fill, is_rough: Bool) -> Verdict {
  (begun, paid_at) = trip_with_fill(seed, has_marks, fill, is_rough)
  var trip = begun
  for _ in 0..2 { trip.wander() }

  trip.cruise(300)
  trip.verdict_on_fill(paid_at)
}

// How many of the first `trips` honest purchases get each verdict. README.md has this for 10,000.
fn honest_verdicts(trips: Size, has_marks: Bool, fill: Fill, is_rough: Bool) -> Text {
  found = List.filled_by(trips, seed => honest_verdict(u32(seed), has_marks, fill, is_rough))
  Verdict.all.map(verdict => "{verdict.name}={found.count(each => each == verdict)}").join(" ")
}

test "few honest purchases are short" {
  set_time_limit(120s)
  (has_marks, fill, is_rough, expected) = each(
    (false, Fill.small, false, "waiting=0 matched=91 unclear=9 short=0 extra=0"),
    (false, Fill.small, true, "waiting=0 matched=73 unclear=24 short=1 extra=2"),
    (false, Fill.large, false, "waiting=0 matched=95 unclear=3 short=2 extra=0"),
    (false, Fill.large, true, "waiting=0 matched=92 unclear=2 short=3 extra=3"),
    (true, Fill.small, false, "waiting=0 matched=99 unclear=1 short=0 extra=0"),
    (true, Fill.small, true, "waiting=0 matched=97 unclear=3 short=0 extra=0"),
    (true, Fill.large, false, "waiting=0 matched=97 unclear=3 short=0 extra=0"),
    (true, Fill.large, true, "waiting=0 matched=99 unclear=1 short=0 extra=0"),
  )
  expect honest_verdicts(100, has_marks, fill, is_rough) == expected
}

// The truck goes from the pump to a day on unmarked ground, whose slope shows up to 50 liters.
fn verdict_after_a_day(seed: u32, fill: Fill) -> Verdict {
  (begun, paid_at) = trip_with_fill(seed, false, fill, is_rough: true)
  var trip = begun
  trip.go(Stretch { minutes: 5, speed: 30 })
  trip.park(25 * 60, trip.between(-50.0, 50.0))
  trip.verdict_on_fill(paid_at)
}

// Of the first 1,000 seeds, 106 and 709 were once short, with a gap pending.
test "an honest purchase isn't short after a day parked, though its refill isn't posted" {
  set_time_limit(120s)
  (fill, expected) = each((Fill.small, Verdict.unclear), (Fill.large, Verdict.waiting))
  for seed in List.filled_by(60, i => i) + [106, 709] {
    expect verdict_after_a_day(u32(seed), fill) == expected
  }
}
