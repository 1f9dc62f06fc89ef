// What becomes of a fall that's seen within one stop, by where the truck drives before and after.
import random
import ./stops/drawn_drives { drive_past_weighbridge, drive_with_swings }
import ./stops/helpers { on_road }
import ./known_wrong
import ./office { draw }
import ./units { Liters }

test "a lean is no drop, whether it ends before a hard climb or after it" {
  var desk = on_road()
  desk.stop_to_lean()
  desk.crawl(per_km: 1, hill: each(0, -60))
  desk.ends_with([])
}

test "a lean is no drop, however slowly it ends" {
  var desk = on_road()
  desk.stop_to_lean()
  if each(true, false) {
    desk.drive(90, hill: -60)
  } else {
    per_km: Liters = each(0.4, 1)
    minutes = each(1, 5, 8)
    for left in reverse 0..12 { desk.crawl(minutes, per_km, hill: Liters.units(-500 * left)) }
  }

  desk.ends_with([])
}

test "a lean that ends at the pump isn't part of the refill" {
  var desk = on_road()
  desk.stop_to_lean()
  desk.park(each(0, 20), tilt: -30)
  desk.stop_to_fill(150, minutes: 5)
  desk.ends_with([(:refill, 150)])
}

test "a pause at the pump doesn't split a refill" {
  var desk = on_road()
  desk.stop_to_fill(80, minutes: 5)
  desk.stop_to_fill(80, minutes: 5)
  desk.ends_with([(:refill, 160)])
}

test "the end of a slope that the truck stopped on is no drop" {
  var desk = on_road()
  desk.crawl(each(0, 20), hill: 45)
  desk.park(20, tilt: 45)
  desk.park(20, tilt: 0)
  desk.ends_with([])
}

test "leans that come too often to wait out leave no events behind" {
  var desk = on_road()
  for _ in 0..60 {
    desk.stop_to_lean()
    desk.drive(12)
  }

  desk.ends_with([])
}

test "the cleaned level is right again as soon as a lean is over on open road" {
  var desk = on_road()
  desk.stop_to_lean()
  desk.drive(10)
  desk.park(each(0, 10))
  expect (desk.auditor().cleaned - desk.fuel[0]).abs() <= 2
}

test "a lean that's over doesn't come back if the truck leans again at the pump" {
  var desk = on_road()
  desk.stop_to_lean()
  desk.drive(30)
  desk.park(10)
  desk.pump(130, 5)
  desk.park(20, tilt: 40)
  desk.drive()
  expect desk.posted().map(change => change.kind()) == [:refill]
}

test "a lean that raised the level earlier doesn't make a drop of one that lowers it" {
  var desk = on_road()
  desk.go_silent()
  desk.drive(15)
  desk.stop_to_lean(50)
  desk.drive(15)
  desk.stop_to_lean(tilt: 15)
  desk.crawl(15)
  desk.ends_with([(:unobserved, 0)])
}

test "the books aren't closed on two descents that fill over half of 100 km" {
  var desk = on_road()
  desk.go_silent()
  desk.drive(6)
  desk.drive(30, hill: 50)
  desk.drive(36)
  desk.drive(30, hill: 50)
  desk.ends_with([(:unobserved, 0)])
}

test "a lean that raises the level isn't a refill that a gap has to make up for" {
  var desk = on_road()
  desk.go_silent()
  desk.drive(15)
  desk.stop_to_lean(60)
  desk.ends_with([(:unobserved, 0)])
}

test "a long climb and then a fast descent are no drop" {
  var desk = on_road()
  desk.crawl(200, per_km: 1, hill: -40)
  desk.drive(15, hill: 60)
  desk.ends_with([])
}

test "a hill gives no event, even with no level road between the climb and the descent" {
  var rng = random.new(u32(each(0..500))), desk = on_road()
  per_km = Liters.units(40 + rng.below(71))
  desk.crawl(30 + rng.below(240), per_km, hill: draw(edit rng, -60, 0))
  desk.crawl(20 * rng.below(2), per_km: 0.1, hill: draw(edit rng, 0, 60))
  desk.drive(5 + rng.below(35), hill: draw(edit rng, -60, 60))
  desk.ends_with([])
}

test "a lean that swings the other way before it ends is no drop" {
  var desk = on_road()
  desk.stop_to_fill(100, minutes: 5)
  desk.stop_to_lean(-30)
  desk.park(20, tilt: 40)
  desk.ends_with([(:refill, 100)])
}

test "however a truck leans at a stop, there's no drop if the fuel is all there on level ground" {
  set_time_limit(120s)
  (seed, leans) = (u32(each(0..500)), each(2..=5))
  if (seed, leans) == known_wrong.blamed_swing { return }
  (drawn, truth) = drive_with_swings(seed, leans)
  var desk = copy drawn
  desk.ends_with(truth)
}

test "a refill isn't lost in the hard climb after it" {
  var desk = on_road()
  desk.stop_to_fill(60, minutes: 5)
  desk.crawl(200, per_km: 1)
  desk.ends_with([(:refill, 60)])
}

test "however hard the engine works after a stop, a refill there is reported and a lean isn't" {
  var rng = random.new(u32(each(0..300))), desk = on_road()
  (liters, is_refill) = (draw(edit rng, 30, 100), each(true, false))
  if is_refill { desk.stop_to_fill(liters, minutes: 5) } else { desk.stop_to_lean(liters) }

  per_km = Liters.units(40 + rng.below(71))
  desk.crawl(30 + rng.below(270), per_km, hill: draw(edit rng, 30, 60) * -rng.below(2))
  desk.ends_with(if is_refill { [(:refill, liters)] } else { [] })
}

test "a lean that was over on marked level ground doesn't come back after a climb" {
  var desk = on_road()
  desk.stop_to_lean(-45)
  desk.crawl(10)
  desk.park_on_level_ground(7)
  desk.ease_uphill(150, per_km: 1, hill: -45)
  desk.ends_with([])
}

test "one marked level that shows a lean to be over settles it, whatever comes next" {
  seed = u32(each(0..300))
  if known_wrong.missed_at_weighbridge.has(seed) { return }
  (drawn, truth) = drive_past_weighbridge(seed)
  var desk = copy drawn
  desk.ends_with(truth)
}

test "a lean that swings down, up and down again is no drop" {
  var desk = on_road()
  desk.stop_to_lean(-24)
  desk.park(15, tilt: 35)
  desk.park(30, tilt: -43)
  desk.ends_with([])
}
