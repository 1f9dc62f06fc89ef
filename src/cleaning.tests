// How far slopes move the cleaned level, and whether it follows the engine.
import random
import ./lines
import ./office { Marks, Office, field, liters_in, moment_in }
import ./units { Liters }

// Ends the trip on open road, and returns the furthest that a cleaned level was from the truth.
fn Office.worst_error(edit self, from: Str = "") -> Liters {
  @drive(300, speed: 60)
  expect @ask("EVENTS T").is_empty()
  errors = @ask("LEVELS T {from}").map(line => {
    fuel = @fuel_at(moment_in(line, "time"))
    (liters_in(line, "cleaned") - fuel).abs()
  })

  errors.max() else panic("there are levels")
}

test "after a slow road, the cleaned level leaves out a hill, and follows a hard climb" {
  var desk = Office()
  desk.drive(180, speed: 60)
  desk.drive(240, speed: 40)
  desk.marks = each(:unmarked, :slope)
  (hill, per_km): (Liters, Liters) = each((-60, 0.4), (60, 0.4), (0, 1.2))
  desk.drive(30, speed: 40, hill, per_km)
  desk.marks = :unmarked
  desk.drive(30, speed: 40)
  expect desk.worst_error() <= 20
}

data Hill { minutes: Int, speed: Int, liters: Liters, onset: Int, marks: Marks }

// The hill comes on over its `onset` minutes.
fn Office.cross(edit self, hill: Hill) {
  @marks = hill.marks
  for minute in 1..=hill.minutes {
    @drive(1, hill.speed, (hill.liters * min(minute, hill.onset)).div(hill.onset, :half_up))
  }

  @marks = :unmarked
}

test "whatever road came before it, a slope moves the cleaned level no further than after open road" {
  set_time_limit(120s)
  var rng = random.new(u32(each(0..200)))
  hill = Hill {
    minutes: 6 * (2 + rng.below(14)),
    speed: 15 * (1 + rng.below(3)),
    liters: Liters.units((15 + rng.below(66)) * 100) * each(-1, 1),
    onset: 1 + rng.below(2) * rng.below(10),
    marks: if rng.below(2) == 0 { :unmarked } else { :slope },
  }

  var open = Office(), slow = Office()
  open.drive(180, speed: 60)
  open.cross(hill)

  // The slow road has any burn that the engine is allowed, and may have a stop or a hill of its
  // own.
  slow.fuel = [580]
  slow.drive(180, speed: 60)
  for _ in 0..1 + rng.below(3) {
    if rng.below(3) == 0 { slow.cross(Hill { ..hill, minutes: 12 }) }
    slow.park(rng.below(2) * rng.below(20), tilt: 0)
    slow.drive(30 + rng.below(70), hill.speed, per_km: Liters.units(30 + rng.below(71)))
  }

  slow.cross(hill)

  // The last level before the hill can be some 8 minutes old, and the engine burns up to 0.75 in
  // each.
  expect slow.worst_error() <= open.worst_error() + 6
}

test "when open road shows that a lean ended hours before, the cleaned level doesn't jump" {
  var desk = Office()
  desk.drive(180, speed: 60)
  desk.park(10)
  desk.lean(-50, minutes: 1)
  desk.park(9)
  desk.drive(400, speed: 40, per_km: each(0.2, 0.4))
  began = lines.timestamp(desk.time)
  expect desk.worst_error(from: began) <= 12
}

test "after a slow road, the cleaned level is right again once a lean that raised it is over" {
  var desk = Office()
  desk.drive(180, speed: 60)
  desk.drive(240, speed: 40)
  desk.park(10)
  desk.lean(45, minutes: 1)
  desk.park(9)
  desk.drive(1, speed: 40)
  left = lines.timestamp(desk.time)
  desk.drive(30, speed: 40)
  expect desk.worst_error(from: left) <= 3
}

test "after a slow road, a climb straight after a small fill doesn't move the cleaned level far" {
  var desk = Office()
  desk.drive()
  desk.drive(240, speed: 40)
  desk.stop_to_fill(80)
  desk.drive(30, speed: 40, hill: -60)
  expect (liters_in(desk.ask("STATUS T")[0], "cleaned") - desk.fuel[0]).abs() <= 20
}
