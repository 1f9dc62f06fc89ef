// Hills give no event, and don't take a refill away.
import random
import ./helpers { on_road }
import ../office { draw }
import ../units { Liters }

test "the end of a slope that the truck stopped on is no drop" {
  var desk = on_road()
  desk.crawl(each(0, 20), hill: 45)
  desk.park(20, tilt: 45)
  desk.park(20, tilt: 0)
  desk.ends_with([])
}

test "a long climb and then a fast descent are no drop" {
  var desk = on_road()
  desk.crawl(200, per_km: 1, hill: -40)
  desk.drive(15, hill: 60)
  desk.ends_with([])
}

test "a hill gives no event, even with no level road between the climb and the descent" {
  var rng = random.new(u32(each(0..500))), desk = on_road()
  per_km = Liters.units(40 + rng.below(71))
  desk.crawl(30 + rng.below(240), per_km, hill: draw(edit rng, -60, 0))
  desk.crawl(20 * rng.below(2), per_km: 0.1, hill: draw(edit rng, 0, 60))
  desk.drive(5 + rng.below(35), hill: draw(edit rng, -60, 60))
  desk.ends_with([])
}

test "the books aren't closed on two descents that fill over half of 100 km" {
  var desk = on_road()
  desk.go_silent()
  desk.drive(6)
  desk.drive(30, hill: 50)
  desk.drive(36)
  desk.drive(30, hill: 50)
  desk.ends_with([(:unobserved, 0)])
}

test "a pause at the pump doesn't split a refill" {
  var desk = on_road()
  desk.stop_to_fill(80, minutes: 5)
  desk.stop_to_fill(80, minutes: 5)
  desk.ends_with([(:refill, 160)])
}

test "a refill isn't lost in the hard climb after it" {
  var desk = on_road()
  desk.stop_to_fill(60, minutes: 5)
  desk.crawl(200, per_km: 1)
  desk.ends_with([(:refill, 60)])
}

test "however hard the engine works after a stop, a refill there is reported and a lean isn't" {
  var rng = random.new(u32(each(0..300))), desk = on_road()
  (liters, is_refill) = (draw(edit rng, 30, 100), each(true, false))
  if is_refill { desk.stop_to_fill(liters, minutes: 5) } else { desk.stop_to_lean(liters) }

  per_km = Liters.units(40 + rng.below(71))
  desk.crawl(30 + rng.below(270), per_km, hill: draw(edit rng, 30, 60) * -rng.below(2))
  desk.ends_with(if is_refill { [(:refill, liters)] } else { [] })
}
