// Fuel that's taken at a stop is a drop there, and nothing before or after it may hide that.
import random
import ./drawn_drives { drawn_drive }
import ./helpers { on_road }
import ../changes { Kind }
import ../known_wrong
import ../office { draw }
import ../units { Liters }

// The engine doesn't get its liters.

test "a siphoning isn't put down to the slow road after it" {
  var desk = on_road()
  desk.stop_to_siphon()
  desk.crawl()
  desk.ends_with([(:drop, -60)])
  expect (desk.auditor().books.consumption - 165).abs() <= 12
}

test "the engine's allowance doesn't hide a siphoning, however long or steep the slow road" {
  var desk = on_road()
  liters: Liters = each(20, 60)
  desk.stop_to_siphon(liters)
  desk.crawl(200, per_km: each(0.4, 1.2), hill: each(0, -45))
  desk.ends_with([(:drop, -liters)])
}

test "a long coast downhill doesn't hide a siphoning" {
  var desk = on_road()
  desk.stop_to_siphon()
  desk.crawl(per_km: 0.1)
  desk.ends_with([(:drop, -60)])
}

test "a siphoning isn't hidden by what a thrifty engine saved before it" {
  var desk = on_road()
  desk.crawl(900, per_km: 0.31)
  desk.stop_to_siphon(40)
  desk.ends_with([(:drop, -40)])
}

test "a siphoning is reported, whatever the engine burned on the way to it" {
  var rng = random.new(u32(each(0..300))), desk = on_road()
  liters = draw(edit rng, 30, 60)
  desk.crawl(300 + rng.below(700), per_km: Liters.units(30 + rng.below(21)))
  desk.stop_to_siphon(liters)
  desk.ends_with([(:drop, -liters)])
}

test "a siphoning in a level yard is reported at any pace, with the engine on or off" {
  var desk = on_road()
  desk.marks = :by_tilt
  desk.is_idling = each(true, false)
  desk.park(each(30..33))
  desk.siphon(60, minutes: each(1, 5, 20, 60, 200))
  desk.park(30)
  desk.drive()

  // A slow one is reported in parts. A part that the idling engine could about explain is carried
  // forward, as far as twice the noise.
  found = desk.posted()
  expect found.all(change => change.kind() is :drop)
  expect -61 <= changes.net(found) <= if desk.is_idling { -36 } else { -48 }
}

// A slope or a lean isn't the fuel coming back.

test "a descent doesn't forgive a siphoning, even if it's 90 km long" {
  var desk = on_road()
  desk.stop_to_siphon()
  (minutes, tilt): (Int, Liters) = each((10, 45), (45, 45), (10, 80), (90, 60))
  desk.drive(minutes, hill: tilt)
  desk.crawl()
  desk.ends_with([(:drop, -60)])
}

test "a descent that has ended doesn't help to forgive a small siphoning" {
  var desk = on_road()
  desk.stop_to_siphon(22)
  desk.drive(30, hill: 45)
  desk.ends_with([(:drop, -22)])
}

test "a rise at a stop doesn't forgive a siphoning if it goes away" {
  var desk = on_road()
  desk.stop_to_siphon()
  desk.drive(each(0, 20))
  desk.park(each(0, 20))
  desk.park(20, tilt: 60)
  desk.park(each(0, 20), tilt: 0)
  desk.crawl()
  desk.ends_with([(:drop, -60)])
}

test "leaving a sloping stop isn't fuel coming back" {
  var desk = on_road()
  desk.stop_to_siphon(tilt: each(-60, 60))
  desk.crawl()
  desk.ends_with([(:drop, -60)])
}

test "a fall is forgiven only as far as it comes back" {
  var desk = on_road()
  desk.stop_to_siphon()
  desk.park(20, tilt: -40)
  desk.crawl(per_km: each(0.4, 1))
  desk.ends_with([(:drop, -60)])
}

test "a lean doesn't take the place of a siphoning at another stop" {
  var desk = on_road()
  desk.stop_to_lean()
  desk.crawl(20)
  desk.stop_to_siphon()
  desk.crawl(20)
  desk.stop_to_lean()
  desk.crawl()
  desk.ends_with([(:drop, -60)])
}

test "a siphoning on a slope isn't blamed on the lean at the stop before it" {
  var desk = on_road()
  desk.stop_to_lean(-40)
  desk.drive(15)
  desk.stop_to_siphon(30, tilt: -20)
  desk.crawl(15)
  desk.ends_with([(:drop, -30)])
}

// Nor is a refill.

test "a siphoning isn't taken off the refill after a descent" {
  var desk = on_road()
  desk.stop_to_siphon()
  desk.drive(20)
  desk.drive(10, hill: 45)
  desk.stop_to_fill(200, minutes: 5)
  desk.ends_with([(:drop, -60), (:refill, 200)])
}

test "a refill doesn't forgive a siphoning, even on a slope or at a slow pump" {
  var desk = on_road()
  tilt: Liters = each(0, 45)
  desk.stop_to_siphon()
  desk.drive(20)
  desk.drive(10, hill: tilt)
  desk.park(10, tilt)
  desk.pump(150, each(5, 30))
  desk.park(10, tilt)
  desk.ends_with([(:drop, -60), (:refill, 150)])
}

test "fuel that went in earlier doesn't make up for a siphoning" {
  var desk = on_road()
  kind: Kind = each(:refill, :unobserved)
  if kind is :refill { desk.stop_to_fill(60, minutes: 5) } else { desk.go_silent(change: 60) }
  desk.drive(20)
  desk.stop_to_siphon()
  desk.ends_with([(kind, 60), (:drop, -60)])
}

test "the start of a refill at a marked pump isn't a siphoning coming back" {
  var desk = on_road()
  desk.stop_to_siphon()
  desk.crawl(20)
  desk.marks = :by_tilt
  desk.park(5)
  desk.pump(150, 40)
  desk.park(5)
  desk.ends_with([(:drop, -60), (:refill, 150)])
}

test "a large refill never forgives a siphoning, whatever its pace and its marks" {
  var rng = random.new(u32(each(0..200))), desk = on_road()
  (taken, added) = (draw(edit rng, 30, 80), draw(edit rng, 130, 190))
  desk.stop_to_siphon(taken)
  desk.crawl(10 + rng.below(100))
  desk.marks = each(:by_tilt, :unmarked)
  desk.park(4 + rng.below(10))
  desk.pump(added, 1 + rng.below(60))
  desk.park(4 + rng.below(10))
  desk.ends_with([(:drop, -taken), (:refill, added)])
}

// These draw all that's around it, with a lean in its place for comparison.

test "wherever the truck drives, a siphoning is a drop at its stop and a lean is nothing" {
  set_time_limit(120s)
  is_siphoned = each(true, false)
  first = 100 * each(0..30)
  for seed in first..first + 100 {
    if is_siphoned and known_wrong.missed_siphonings.any(miss => miss.0 == seed) { continue }
    (drawn, truth) = drawn_drive(u32(seed), is_siphoned)
    var desk = copy drawn
    desk.ends_with(truth)
  }
}

test "these drawn drives once blamed a lean or a slope" {
  (drawn, truth) =
    drawn_drive(each(6853, 8297, 9370, 10029, 11620, 17365, 25470), each(true, false))
  var desk = copy drawn
  desk.ends_with(truth)
}
