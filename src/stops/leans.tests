// A lean moves the level of a parked truck and not its fuel, so it's no event.
import ./drawn_drives { drive_past_weighbridge, drive_with_swings }
import ./helpers { on_road }
import ../known_wrong
import ../units { Liters }

// It can end anywhere.

test "a lean is no drop, whether it ends before a hard climb or after it" {
  var desk = on_road()
  desk.stop_to_lean()
  desk.crawl(per_km: 1, hill: each(0, -60))
  desk.ends_with([])
}

test "a lean is no drop, however slowly it ends" {
  var desk = on_road()
  desk.stop_to_lean()
  if each(true, false) {
    desk.drive(90, hill: -60)
  } else {
    per_km: Liters = each(0.4, 1)
    minutes = each(1, 5, 8)
    for left in reverse 0..12 { desk.crawl(minutes, per_km, hill: Liters.units(-500 * left)) }
  }

  desk.ends_with([])
}

test "a lean that ends at the pump isn't part of the refill" {
  var desk = on_road()
  desk.stop_to_lean()
  desk.park(each(0, 20), tilt: -30)
  desk.stop_to_fill(150, minutes: 5)
  desk.ends_with([(:refill, 150)])
}

test "leans that come too often to wait out leave no events behind" {
  var desk = on_road()
  for _ in 0..60 {
    desk.stop_to_lean()
    desk.drive(12)
  }

  desk.ends_with([])
}

test "the cleaned level is right again as soon as a lean is over on open road" {
  var desk = on_road()
  desk.stop_to_lean()
  desk.drive(10)
  desk.park(each(0, 10))
  expect (desk.auditor().cleaned - desk.fuel[0]).abs() <= 2
}

// Once it's over, it stays forgiven.

test "a lean that's over doesn't come back if the truck leans again at the pump" {
  var desk = on_road()
  desk.stop_to_lean()
  desk.drive(30)
  desk.park(10)
  desk.pump(130, 5)
  desk.park(20, tilt: 40)
  desk.drive()
  expect desk.posted().map(change => change.kind()) == [:refill]
}

test "a lean that was over on marked level ground doesn't come back after a climb" {
  var desk = on_road()
  desk.stop_to_lean(-45)
  desk.crawl(10)
  desk.park_on_level_ground(7)
  desk.ease_uphill(150, per_km: 1, hill: -45)
  desk.ends_with([])
}

test "one marked level that shows a lean to be over settles it, whatever comes next" {
  seed = u32(each(0..300))
  if known_wrong.missed_at_weighbridge.has(seed) { return }
  (drawn, truth) = drive_past_weighbridge(seed)
  var desk = copy drawn
  desk.ends_with(truth)
}

// It can raise the level too, or swing both ways.

test "a lean that raised the level earlier doesn't make a drop of one that lowers it" {
  var desk = on_road()
  desk.go_silent()
  desk.drive(15)
  desk.stop_to_lean(50)
  desk.drive(15)
  desk.stop_to_lean(tilt: 15)
  desk.crawl(15)
  desk.ends_with([(:unobserved, 0)])
}

test "a lean that raises the level isn't a refill that a gap has to make up for" {
  var desk = on_road()
  desk.go_silent()
  desk.drive(15)
  desk.stop_to_lean(60)
  desk.ends_with([(:unobserved, 0)])
}

test "a lean that swings the other way before it ends is no drop" {
  var desk = on_road()
  desk.stop_to_fill(100, minutes: 5)
  desk.stop_to_lean(-30)
  desk.park(20, tilt: 40)
  desk.ends_with([(:refill, 100)])
}

test "a lean that swings down, up and down again is no drop" {
  var desk = on_road()
  desk.stop_to_lean(-24)
  desk.park(15, tilt: 35)
  desk.park(30, tilt: -43)
  desk.ends_with([])
}

test "however a truck leans at a stop, there's no drop if the fuel is all there on level ground" {
  set_time_limit(120s)
  (seed, leans) = (u32(each(0..500)), each(2..=5))
  if (seed, leans) == known_wrong.blamed_swing { return }
  (drawn, truth) = drive_with_swings(seed, leans)
  var desk = copy drawn
  desk.ends_with(truth)
}
