// Fills with leans, hills and slow roads around them, as the office sees them.
import random
import ./changes { Kind }
import ./lines
import ./office { Marks, Office, at, draw, field, just_parked, liters_in }
import ./units { Liters }

fn Office.fill_at_next_pump(edit self, minutes_away: Int) {
  @drive(minutes_away, speed: 20)
  @park(2)
  @buy(200, minutes: 10)
  @park(10)
}

test "a lean that's over for seven readings before a fill is no drop, and no part of the refill" {
  (level, slope): (Marks, Marks) = each((:unmarked, :unmarked), (:level, :slope))
  var desk = just_parked(10, level)
  desk.marks = slope
  desk.lean(-50, minutes: 2)
  desk.park(10)
  desk.drive(1, speed: 20)
  desk.marks = level
  desk.fill_at_next_pump(minutes_away: 4)
  desk.ends_with([(:refill, 200)])
}

test "a siphoning in its place is still a drop" {
  var desk = just_parked(10)
  desk.siphon(50, minutes: 2)
  desk.park(10)
  desk.fill_at_next_pump(minutes_away: 5)
  desk.ends_with([(:drop, -50), (:refill, 200)])
}

type Way = same_stop | next_pump | stop_and_go

// Sends this many readings on the way to a pump, which all show the true fuel.
fn Office.approach(edit self, edit rng: random.Rng, way: Way, readings: Int) {
  @tilt = 0
  moving = 1 + rng.below(readings)
  for index in 0..readings {
    is_moving = match way {
      :same_stop => false
      :next_pump => index < moving
      :stop_and_go => rng.below(2) == 0
    }

    if is_moving { @drive(1, speed: 20) } else { @park(1) }
  }
}

test "however a truck gets from a fall to a fill, only fuel that didn't come back is a drop" {
  set_time_limit(120s)
  var rng = random.new(u32(each(0..150))), desk = just_parked(10), truth = List<(Kind, Liters)>()
  (taken, leaned) = (draw(edit rng, 30, 60) * each(0, 1), draw(edit rng, 30, 80) * rng.below(2))
  if taken > 0 { truth.push((:drop, -taken)) }
  desk.siphon(taken, minutes: 1)
  desk.lean(if taken > 0 { -leaned } else { -draw(edit rng, 30, 100) }, minutes: 2)
  desk.park(10 + rng.below(3))
  way = each(Way.all)
  desk.approach(edit rng, way, readings: 5 + rng.below(6))

  // A fill that's no larger than the fall can cancel a siphoning, as README.md says. A slow or a
  // small one is only measured in full if a level settles at the pump after it.
  added = draw(edit rng, if taken > 0 { 160 } else { 80 }, 250)
  is_slow = way is :same_stop and rng.below(2) == 0
  desk.buy(added, minutes: 1 + rng.below(if is_slow { 60 } else { 10 }))
  desk.park(if is_slow or added < 130 { 10 } else { rng.below(11) })
  desk.margin = if is_slow { 12 } else { 5 }
  desk.ends_with(truth + [(:refill, added)])
}

test "a slow fill doesn't forgive a siphoning on its way past the old level, though it jitters" {
  var rng = random.new(u32(each(0..50))), desk = just_parked(10)
  desk.siphon(50, minutes: 2)
  desk.park(10)
  for _ in 0..120 {
    desk.tilt = Liters.units(rng.below(201) - 100)
    desk.pump(1.6, minutes: 1)
  }

  desk.park(10)
  desk.tell("RECEIPT T A1 {at("04:00")} 192")
  desk.margin = 12
  desk.ends_with([(:drop, -50), (:refill, 192)])
}

test "nor does a descent that ends at the pump" {
  var desk = just_parked(10)
  desk.siphon(50, minutes: 2)
  desk.park(10)
  desk.drive(5, speed: 20, hill: 50)
  desk.tilt = 0
  desk.fill_at_next_pump(minutes_away: 0)
  desk.ends_with([(:drop, -50), (:refill, 200)])
}

fn filled_and_on_road() -> Office {
  var desk = just_parked(10)
  desk.buy(80, minutes: 10)
  desk.park(10)
  desk.drive(40)
  desk
}

// Stops on a hill, whose slope then ends.
fn Office.park_on_hill(edit self, hill: Liters) {
  @drive(30, speed: 30, hill)
  @park(10)
  @lean(-hill, minutes: 2)
}

test "after a fill, the end of a slope at a stop is no drop, and adds nothing to the refill" {
  var desk = filled_and_on_road()
  (slope, level, minutes): (Marks, Marks, Int) =
    each((:unmarked, :unmarked, 10), (:slope, :level, 20))
  desk.marks = slope
  desk.park_on_hill(each(40, 60))
  desk.marks = level
  desk.park(minutes)
  desk.marks = :unmarked
  desk.ends_with([(:refill, 80)])
}

test "it's the same after a quick fill" {
  var desk = Office()
  desk.drive()
  desk.buy(130, minutes: 3)
  desk.drive(30, speed: 30)
  desk.park_on_hill(40)
  desk.park(10)
  desk.ends_with([(:refill, 130)])
}

test "after a fill, a siphoning with no hill is still a drop" {
  var desk = filled_and_on_road()
  desk.drive(30, speed: 30)
  desk.park(10)
  desk.siphon(40, minutes: 2)
  desk.park(10)
  desk.ends_with([(:refill, 80), (:drop, -40)])
}

// A fill of any size and pace, or something at a stop that's no loss, and then some road. Returns
// the liters that went in.
fn Office.visit(edit self, edit rng: random.Rng) -> Liters {
  var added: Liters = 0
  match rng.below(6) {
    0 | 1 => {
      added = draw(edit rng, 30, 130)
      @park(10)
      @buy(added, minutes: 1 + rng.below(10))
      @park(10)
    }
    2 => {
      added = draw(edit rng, 128, 138)
      @buy(added, minutes: 1 + rng.below(3))
    }
    3 => {
      @park_on_hill(draw(edit rng, 20, 80))
      @park(10)
    }
    else => {
      liters = draw(edit rng, 30, 60)
      @park(10)
      @lean(-liters, minutes: 1)
      @park(10)
      @lean(liters * rng.below(2), minutes: 1)
      @park(10)
    }
  }

  @drive(12 + rng.below(30), speed: 30 + 30 * rng.below(2))
  added
}

test "whatever came before a stop, the end of its slope is nothing, and a siphoning is a drop" {
  set_time_limit(120s)
  var rng = random.new(u32(each(0..300))), desk = Office(), truth = List<(Kind, Liters)>()
  desk.fuel = [320]
  desk.drive()
  for _ in 0..2 {
    added = desk.visit(edit rng)
    if added > 0 { truth.push((:refill, added)) }
  }

  liters = draw(edit rng, 20, 80)
  if each(true, false) {
    desk.park_on_hill(liters)
  } else {
    desk.park(10)
    desk.siphon(liters, minutes: 2)
    truth.push((:drop, -liters))
  }

  desk.park(10)
  desk.ends_with(truth)
}

// Open road, and then `minutes` at 40 km/h.
fn after_slow_road(minutes: Int, per_km: Liters = 0.4) -> Office {
  var desk = Office()
  desk.drive()
  desk.drive(minutes, speed: 40, per_km: per_km)
  desk
}

test "a quick fill after a slow road is a refill at its stop, and not less consumption" {
  (minutes, liters, burned, first, last): (Int, Liters, Liters, Str, Str) =
    each((180, 80, 237.6, "06:01", "06:03"), (420, 121, 301.6, "10:01", "10:03"))
  var desk = after_slow_road(minutes)
  desk.buy(liters, minutes: 3)
  desk.ends_with([(:refill, liters)])
  refill = desk.ask("EVENTS T")[0]
  expect field(refill, "from") <= at(first) and at(last) <= field(refill, "to")
  expect (liters_in(desk.ask("BALANCE T")[0], "consumption") - burned).abs() <= 5
}

test "a thrifty engine before a quick stop is no refill, and nor is a climb that ends at one" {
  is_thrifty = each(true, false)
  var desk = if is_thrifty { after_slow_road(420, per_km: 0.3) } else { after_slow_road(390) }
  if not is_thrifty { desk.drive(30, speed: 40, hill: -60) }
  desk.tilt = if is_thrifty { 0 } else { each(0, -60) }
  desk.park(3)
  desk.ends_with([])
}

// Up to 7 hours of slow road, at any burn that the engine is allowed.
fn Office.crawl_at_random(edit self, edit rng: random.Rng, most_per_km: Int) {
  (speed, per_km) = (15 * (1 + rng.below(3)), Liters.units(30 + rng.below(most_per_km - 29)))
  minutes = 30 + rng.below(if per_km > 0.4 { 120 } else { 390 })
  @drive(minutes, speed, per_km: per_km)
}

type Around = nothing | hill_before | hill_after | lean_before | fill_before | top_up | siphoning

test "however slow the road, a quick fill of a tenth of the capacity is a refill at its stop" {
  set_time_limit(120s)
  var rng = random.new(u32(each(0..80))), desk = Office(), truth = List<(Kind, Liters)>()
  (around, other) = (each(Around.all), draw(edit rng, 60, 70))
  desk.fuel = [480]
  desk.drive()
  if around is :lean_before | :fill_before { desk.park(10) }
  if around is :lean_before { desk.lean(-other, minutes: 2) }
  if around is :fill_before | :top_up {
    desk.buy(other, minutes: 3)
    truth.push((:refill, other))
  }

  if around is :lean_before | :fill_before { desk.park(10) }
  if around is :hill_before {
    desk.drive(20, speed: 30, hill: other * (2 * rng.below(2) - 1))
  }

  desk.drive(40, speed: 30)

  // A fill in one reading can't be seen to go in, so after a hard climb it passes for the end of a
  // slope.
  minutes = 1 + rng.below(5)
  is_seen = minutes > 1 or around is :siphoning
  desk.crawl_at_random(
    edit rng,
    most_per_km: if is_seen and around is not :hill_after { 120 } else { 40 },
  )

  desk.park(if is_seen and minutes == 1 { 1 } else { 0 })
  (began, added) = (desk.time + 1m, draw(edit rng, 60, 120))
  desk.buy(added, minutes)
  (ended, at_fill) = (desk.time, truth.size)
  truth.push((:refill, added))
  desk.park(rng.below(2) * rng.below(10))

  desk.drive(12 + rng.below(60), speed: 30)
  if around is :hill_after {
    desk.drive(20, speed: 30, hill: other * (2 * rng.below(2) - 1))
  }

  if around is :siphoning {
    desk.park(10)
    desk.siphon(other, minutes: 2)
    desk.park(10)
    truth.push((:drop, -other))
  }

  desk.margin = 12
  desk.ends_with(truth)
  refill = desk.ask("EVENTS T")[at_fill]
  expect field(refill, "from") <= lines.timestamp(began)
  expect lines.timestamp(ended) <= field(refill, "to")
}

test "on a slow road, no hill or lean at a quick stop is a refill, however thrifty the engine" {
  set_time_limit(120s)
  var rng = random.new(u32(each(0..300))), desk = Office()
  desk.fuel = [520]
  desk.drive()
  for _ in 0..2 {
    desk.crawl_at_random(edit rng, most_per_km: 50)
    tilt = draw(edit rng, 30, 80) * (2 * rng.below(2) - 1)

    // The slope comes on in a step or over half an hour, and ends at the stop or after it.
    for step in 1..=10 * rng.below(2) { desk.drive(3, 30, (tilt * step).div(10, :half_up)) }

    desk.drive(rng.below(2) * 30, speed: 30, hill: tilt)
    desk.tilt = if rng.below(2) == 0 { tilt } else { 0 }
    desk.park(1 + rng.below(3))
    if desk.tilt == 0 and rng.below(2) == 0 { desk.lean(tilt, minutes: 2) }
    desk.drive(rng.below(2) * 20, speed: 30, hill: tilt)
    desk.drive(15, speed: 30)
  }

  desk.ends_with([])
}

test "a hill that begins as the truck leaves a quick fill is no drop, and adds nothing to the refill" {
  var desk = after_slow_road(each(0, 180))
  liters: Liters = each(80, 130, 200)
  desk.buy(liters, minutes: each(2..=4))
  desk.park_on_hill(each(30, 60))
  desk.park(10)
  desk.ends_with([(:refill, liters)])
}

test "leaving a pump that's on a slope doesn't hide a later siphoning" {
  (slow_road, liters, minutes): (Int, Liters, Int) = each((0, 130, 0), (180, 130, 0), (0, 200, 10))
  var desk = after_slow_road(slow_road)
  desk.tilt = -40
  desk.park(1)
  desk.buy(liters, minutes: 2)
  desk.park(minutes)
  desk.drive(30, speed: 30)
  desk.park(10)
  desk.siphon(40, minutes: 2)
  desk.park(10)
  desk.ends_with([(:refill, liters), (:drop, -40)])
}
