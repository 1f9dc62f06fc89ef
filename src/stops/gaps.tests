// A gap after a stop can hide the end of a lean, but mustn't take all of a siphoning for that.
import random
import ./drawn_drives { LeanEnd, drive_into_gaps }
import ./helpers { on_road }
import ../changes { Kind }
import ../office { Office, draw }
import ../units { Liters }

// What goes in a gap is its own.

test "fuel that goes in a gap is no drop" {
  var desk = on_road()
  desk.go_silent(change: -60)
  desk.crawl()
  desk.ends_with([(:unobserved, -60)])
}

test "a siphoning isn't put in a later gap" {
  var desk = on_road()
  desk.stop_to_siphon()
  desk.crawl()
  desk.go_silent()
  desk.ends_with([(:drop, -60), (:unobserved, 0)])
}

test "a siphoning isn't put in an earlier gap" {
  var desk = on_road()
  desk.go_silent()
  desk.drive(20)
  desk.stop_to_siphon()
  desk.crawl()
  desk.ends_with([(:unobserved, 0), (:drop, -60)])
}

test "a rise that went away before a gap doesn't forgive a siphoning" {
  var desk = on_road()
  desk.stop_to_siphon()
  desk.drive(30, hill: 60)
  desk.crawl()
  change: Liters = each(0, -40)
  desk.go_silent(change: change)
  desk.ends_with([(:drop, -60), (:unobserved, change)])
}

// A lean can end in a gap, or around one.

test "a lean is no drop if it ends in a gap, or fuel goes in a gap after it has ended" {
  var desk = on_road()
  desk.stop_to_lean()
  desk.crawl(each(0, 30), hill: -60)
  is_back = each(true, false)
  if is_back { desk.crawl(15) }
  change: Liters = if is_back { -60 } else { 0 }
  desk.go_silent(change: change)
  desk.ends_with([(:unobserved, change)])
}

test "a lean that ends in a gap is no drop, if the truck could have burned what went" {
  var desk = on_road(each(:unmarked, :by_tilt))
  desk.stop_to_lean()
  desk.drive(each(0, 20), speed: 25, hill: -60)
  desk.go_silent(100, change: -40)
  desk.ends_with([(:unobserved, -40)])
}

test "a lean that has been over for 50 km doesn't come back in a climb that ends in a gap" {
  var desk = on_road()
  desk.stop_to_lean()
  desk.drive(60)
  desk.crawl(20, hill: -45)
  desk.go_silent(change: -45)
  desk.ends_with([(:unobserved, -45)])
}

test "a fast road that's marked as a slope doesn't show a fall to be real" {
  var desk = on_road(:by_tilt)
  desk.stop_to_lean()
  desk.drive(30, hill: -60)
  desk.go_silent(100, change: -40)
  desk.ends_with([(:unobserved, -40)])
}

test "a rise that comes next after a gap is the end of a lean, unless the gap has explained that" {
  var desk = on_road()
  is_still_leaning = each(true, false)
  desk.stop_to_lean()
  desk.go_silent(100, change: -40)
  desk.park(15, tilt: if is_still_leaning { -60 } else { 0 })
  if is_still_leaning { desk.park(15, tilt: 0) } else { desk.stop_to_fill(60, minutes: 5) }
  desk.ends_with(
    if is_still_leaning { [(:unobserved, -40)] } else { [(:unobserved, -40), (:refill, 60)] }
  )
}

// known_wrong.tests has the lean that ends at a later stop.
test "wherever a lean ends before the next stop, it's no drop if the gaps could have burned the rest" {
  set_time_limit(120s)
  ending: LeanEnd = each(:at_its_stop, :before_gap, :in_gap, :on_later_road)
  (drawn, truth) = drive_into_gaps(u32(each(0..400)), ending)
  var desk = copy drawn
  desk.ends_with(truth)
}

test "however a truck swings at a stop, a lean that lowers the level and ends in a gap is no drop" {
  var rng = random.new(u32(each(0..500))), desk = on_road()
  desk.park(20)
  for _ in 0..1 + rng.below(3) { desk.park(10 + rng.below(30), tilt: draw(edit rng, -60, 60)) }

  desk.park(20, tilt: draw(edit rng, -60, 0))
  minutes = 15 + rng.below(150)
  desk.go_silent(minutes, change: -draw(edit rng, 0, minutes * 2 / 5))
  desk.drive()
  expect desk.posted().all(change => change.kind() is not :drop)
}

// So an early gap takes something off a siphoning.

test "a siphoning just before a gap loses what the truck could have burned there, and didn't" {
  var desk = on_road()
  (taken, change): (Liters, Liters) = each((100, 0), (60, -40))
  desk.stop_to_siphon(taken)
  desk.go_silent(100, change)
  desk.ends_with([(:drop, -60), (:unobserved, -40)])
}

test "a long gap takes nothing off a siphoning that open road or marked level ground has shown" {
  var desk = on_road(each(:unmarked, :by_tilt))
  desk.stop_to_siphon()
  if desk.marks is :unmarked { desk.drive(30) }
  desk.go_silent(240)
  desk.ends_with([(:drop, -60), (:unobserved, 0)])
}

test "gaps count by their silence alone, and add up even with no level between them" {
  var desk = on_road()
  desk.stop_to_siphon(100)
  for _ in 0..2 {
    for _ in 0..20 {
      desk.park(2)
      desk.crawl(1)
    }

    desk.go_silent(50)
  }

  desk.ends_with([(:drop, -60), (:unobserved, -40)])
}

data Expected {
  kind: Kind,
  liters: Liters,
  is_in_doubt: Bool = false,  // for a drop, whether a gap can still take something off it
  km: Int = 0,                // the open road since then
}

// Returns a drive with siphonings and gaps, and the events that it should give. Every amount is a
// multiple of 30 liters, so that the noise decides nothing.
fn siphon_around_gaps(seed: u32) -> (Office, List<Expected>) {
  var rng = random.new(seed), desk = on_road(), truth = List<Expected>()
  for _ in 0..8 {
    if desk.fuel[0] < 200 { break }
    liters = draw(edit rng, 1, 3) * 30
    match rng.below(8) {
      0 | 1 => {
        desk.park(20)
        desk.siphon(liters, minutes: 1)
        desk.park(20)
        desk.crawl(10)
        desk.park(5)
        truth.push(Expected { kind: :drop, liters: -liters, is_in_doubt: true })
      }
      2 | 3 | 4 => {
        // At 60 km/h, the truck would burn 30 liters in 75 minutes.
        spans = 1 + rng.below(2)
        var change = 30 - liters
        var back = max(Liters.units(3_000 * spans) + change, 0)
        desk.go_silent(75 * spans - 1, change)
        desk.park(5)
        for index in reverse 0..truth.size {
          if not truth[index].is_in_doubt { continue }
          part = min(back, -truth[index].liters)
          truth[index].liters += part
          back -= part
          change -= part
        }

        truth.push(Expected { kind: :unobserved, liters: change })
      }
      else => {
        km = [5, 5, 15, 0][rng.below(4)]
        if km > 0 { desk.drive(km * 6 / 5) } else { desk.park_on_level_ground(5) }
        desk.park(5)
        for edit earlier in truth {
          earlier.km += km
          if km == 0 or earlier.km >= 10 { earlier.is_in_doubt = false }
        }
      }
    }
  }

  (desk, truth.filter(event => event.kind is :unobserved or event.liters < 0))
}

test "a gap's liters come off the falls that are still in doubt, once, and off no others" {
  set_time_limit(120s)
  (drawn, truth) = siphon_around_gaps(u32(each(0..1000)))
  var desk = copy drawn
  desk.drive()
  found = desk.posted()
  expect found.map(change => change.kind()) == truth.map(event => event.kind)
  for index, change in found { expect (change.liters - truth[index].liters).abs() <= 12 }
}
