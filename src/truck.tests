import random
import ./calibration { Point }
import ./reading { Engine, Mark }
import ./units { Height, Speed, Volume }

// A box whose sensor reads from 0 to 1,000.
fn box_tank(capacity: Volume) -> Calibration {
  points: List<Point> = [Point { height: 0, liters: 0 }, Point { height: 1000, liters: capacity }]
  Calibration.from_points(points) else panic("it's valid")
}

fn truck_with(tanks: [Str]) -> Truck {
  var truck = Truck(Rates { idle_per_hour: 2, per_100_km: 30 })
  for name in tanks { truck.add_tank(name, box_tank(200)) }

  truck
}

test "a tank can be sent again only with the same table" {
  var truck = truck_with(["left", "left"])
  expect truck.tanks.size == 1
  expect truck.add_tank("left", box_tank(201)) fails Rejection.conflict
}

test "a truck has at most eight tanks" {
  var truck = truck_with(["a", "b", "c", "d", "e", "f", "g", "h"])
  expect truck.add_tank("i", box_tank(200)) fails Rejection.full
}

test "links join up" {
  var truck = truck_with(["a", "b", "c", "d"])
  truck.link("d", "c")
  expect truck.tanks.map(tank => tank.group) == [0, 1, 2, 2]
  truck.link("d", "a")
  expect truck.tanks.map(tank => tank.group) == [0, 1, 0, 0]
  expect truck.link("a", "e") fails Rejection.missing
}

fn parked_at(seconds: Int, heights: List<Height>) -> Reading {
  Reading { time: Moment.from_seconds(seconds), speed: 0, engine: :off, heights }
}

test "a reading has to fit the tanks, and come after the last one" {
  var truck = truck_with(["left", "right"])
  expect truck.add_reading(parked_at(10, [500])) fails Rejection.heights
  expect truck.add_reading(parked_at(10, [500, 1001])) fails Rejection.heights
  _ = truck.add_reading(parked_at(10, [500, 1000]))
  expect truck.add_reading(parked_at(each(9, 10), [500, 500])) fails Rejection.late
}

test "once there are readings, the setup can be repeated but not changed" {
  var truck = truck_with(["a", "b", "c"])
  truck.link("a", "b")
  _ = truck.add_reading(parked_at(10, [1, 2, 3]))
  truck.add_tank("a", box_tank(200))
  truck.link("b", "a")
  expect truck.add_tank("d", box_tank(200)) fails Rejection.started
  expect truck.link("a", "c") fails Rejection.started
}

test "linked tanks have one level, however the fuel swings between them" {
  var truck = truck_with(["left", "spare", "right"])
  truck.link("left", "right")
  for minute, left in [500, 900, 100] {
    _ = truck.add_reading(parked_at(minute * 60, [left, 250, 1000 - left]))
  }

  levels = truck.add_reading(parked_at(180, [300, 250, 700])).levels
  expect levels.map(level => "{level.supply} {level.settled.liters}")
    == ["left+right 200.00", "spare 50.00"]
}

// A reading every minute, in a level yard, of the fuel in two linked tanks.
fn findings_of(totals: [Height], lefts: [Height]) -> List<Findings> {
  var truck = truck_with(["left", "right"]), all = List<Findings>()
  truck.link("left", "right")
  for minute, total in totals {
    heights: List<Height> = [lefts[minute], total - lefts[minute]]
    all.push(truck.add_reading(Reading { ..parked_at(minute * 60, heights), mark: :level }))
  }

  all
}

test "no report depends on how the fuel is split between linked tanks" (splits: [u8; 30]) {
  totals = List.filled_by(30, i => Height(if i < 15 { 900 } else { 600 }))
  found = findings_of(totals, splits[..].map(split => Height(Int(split) * 2)))
  expect found == findings_of(totals, List.filled(30, Height(300)))
  expect found.flat_map(each => each.events).map(event => event.change.liters) == [-60]
}

test "however the tanks are linked, each is in exactly one supply" {
  names: List<Text> = ["a", "b", "c", "d"]
  var truck = truck_with(["a", "b", "c", "d"])
  for _ in 0..3 { truck.link(names[each(0..4)], names[each(0..4)]) }

  _ = truck.add_reading(parked_at(0, [1, 2, 3, 4]))
  expect truck.supplies.flat_map(each_supply => each_supply.tanks).sorted() == [0, 1, 2, 3]
}

// The stretches needn't make sense, since a tracker can send anything.
fn drawn_readings(seed: u32, stretches: Int, marks: [Mark]) -> List<Reading> {
  var rng = random.new(seed), readings = List<Reading>()
  var second = 0, height = 500
  speeds: List<Speed> = [0, 0, 0, 2, 30, 70]
  for _ in 0..stretches {
    speed = speeds[rng.below(speeds.size)]
    engine = Engine.all[rng.below(Engine.all.size)]
    mark = marks[rng.below(marks.size)]
    interval = [20, 60, 60, 300, 601][rng.below(5)]
    flow = (rng.below(21) - 10) * rng.below(2)
    height += (rng.below(401) - 200) * rng.below(2)
    for _ in 0..rng.below(40) {
      second += interval
      height = (height + flow).clamp(0, 1000)
      readings.push(Reading { ..parked_at(second, [Height(height)]), speed, engine, mark })
    }
  }

  readings
}

test "a truck takes every reading that's in order and within its table" {
  var truck = truck_with(["main"])
  for reading in drawn_readings(u32(each(0..300)), 30, Mark.all) {
    _ = truck.add_reading(reading)
    expect truck.latest == reading
  }
}

test "every gap between two levels is reported once or still pending, even if a closing is forced" {
  marks: List<Mark> = each([:level, :slope, :unmarked], [:slope])
  var truck = truck_with(["main"]), found = Findings {}
  for reading in drawn_readings(u32(each(0..20)), 300, marks) {
    findings = truck.add_reading(reading)
    found.levels.append(findings.levels)
    found.events.append(findings.events)
  }

  unbroken_runs = found.levels.chunks_by(level => level.settled.odometer.gaps)
  resumptions = unbroken_runs.map(run => run[0].settled.to)
  all = found.events.map(event => event.change) + truck.supplies[0].pending()
  expect found.events.size > 0
  expect all.filter(change => change.kind() is :unobserved).map(change => change.after.to)
    == resumptions[1..]
}

test "with the engine off, no report depends on speeds of up to 10 km/h" {
  seed = u32(each(0..200))
  var rng = random.new(seed), steady = truck_with(["main"]), drifting = truck_with(["main"])
  for reading in drawn_readings(seed, 30, Mark.all) {
    is_parked = reading.engine is :off and reading.speed <= 10
    (still, drift): (Speed, Speed) = if is_parked {
      (0, Speed(rng.below(11)))
    } else {
      (reading.speed, reading.speed)
    }

    expect drifting.add_reading(Reading { ..reading, speed: drift })
      == steady.add_reading(Reading { ..reading, speed: still })
  }
}

test "a slow truck is moving if its engine is on, and so is one that's towed at over 10 km/h" {
  (speed, engine): (Speed, Engine) = each((3, :on), (10, :on), (11, :off))
  var truck = truck_with(["main"]), levels = List<supply.LevelReport>()
  for minute in 0..6 {
    levels.append(
      truck.add_reading(Reading { ..parked_at(minute * 60, [500]), speed, engine }).levels
    )
  }

  expect levels is [level] and not level.settled.is_standing
}
