// The answers that are known to be wrong, which README.md gives as limits. Each test expects what
// the server says today, so it fails when that changes. If the new answer is right, move the case
// to the tests of its kind, and take the limit out of README.md.
import ./changes
import ./office { Office, just_parked }
import ./stops/drawn_drives {
  drawn_drive, drive_into_gaps, drive_past_weighbridge, drive_with_swings,
}
import ./stops/helpers { on_road }
import ./units { Liters }

// These blame an honest driver.

test "known wrong: in a level yard, a sensor that reads 0 for a quarter of an hour is a drop" {
  var desk = just_parked(10, :level)
  desk.park(15, tilt: -desk.fuel[0])
  desk.park(10, tilt: 0)
  expect desk.final_events() == ["drop -328.00", "refill 328.00"]
}

test "known wrong: a heavy load is a drop" {
  var desk = Office()
  desk.drive()
  desk.drive(240, per_km: 0.64)
  expect desk.final_events() == ["drop -25.20"]
}

test "known wrong: a hill of a fill's size, soon after it, moves the refill and makes it short" {
  var desk = just_parked(10)
  desk.park(20)
  desk.buy(60, minutes: 10)
  desk.park(40)
  desk.drive(60)
  desk.drive(12, hill: -60)
  desk.drive(30)
  desk.park(10)
  expect desk.final_events() == ["refill 60.00"]
  expect desk.fields("PURCHASES T", ["seen", "verdict"]) == ["0.00 short", "60.00 extra"]
}

test "known wrong: a lean that ends in a gap, in which too much fuel goes, is a drop" {
  var desk = on_road()
  desk.stop_to_lean()
  desk.go_silent(change: -60)
  desk.drive()
  expect desk.posted().map(change => change.kind()) == [:drop, :unobserved]
}

test "known wrong: a lean that's over for under five readings before a fill is a drop" {
  var desk = just_parked(10)
  desk.lean(-50, minutes: 2)
  desk.park(10)
  desk.drive(3, speed: 20)
  desk.buy(200, minutes: 10)
  desk.drive(300)
  expect desk.posted().map(change => change.kind()) == [:drop, :refill]
}

// A seed and its number of leans. The rise is too little to be spotted.
pub const blamed_swing: (u32, Int) = (174, 2)

test "known wrong: a lean that first rises by just the noise is a drop" {
  var desk = drive_with_swings(blamed_swing.0, blamed_swing.1).0
  desk.drive()
  expect desk.posted().map(change => change.liters) == [100, -16]
}

test "known wrong: a small siphoning on a slope is put down to the lean at the stop before it" {
  var desk = drawn_drive(11949, is_siphoned: true).0
  desk.drive()
  expect desk.posted() is [change] and change.after.to < desk.siphonings[0].from
}

// These miss a loss.

test "known wrong: a later lean that raises the level, and then a fill, hide a siphoning" {
  var desk = just_parked(10)
  desk.siphon(60, minutes: 5)
  desk.park(10)
  desk.drive(40)
  desk.park(10)
  desk.lean(60, minutes: 2)
  desk.park(10)
  desk.drive(1, speed: 20)
  desk.drive(40)
  desk.park(10)
  desk.buy(200, minutes: 10)
  desk.park(1)
  expect desk.final_events() == ["refill 150.06"]
  expect desk.fields("PURCHASES T", ["verdict"]) == ["short"]
}

test "known wrong: a fill that about equals two siphonings hides them both" {
  var desk = just_parked(10)
  for _ in 0..2 {
    desk.siphon(75, minutes: 5)
    desk.park(10)
    desk.drive(40)
    desk.park(10)
  }

  desk.buy(160, minutes: 10)
  desk.park(10)
  expect desk.final_events().is_empty()
  expect desk.fields("PURCHASES T", ["verdict"]) == ["short"]
}

test "known wrong: long idling hides a siphoning" {
  var desk = just_parked(10)
  (liters, hours): (Liters, Int) = each((20, 16), (30, 30))
  desk.siphon(liters, minutes: 5)
  desk.park(10)
  desk.is_idling = true
  desk.park(hours * 60)
  expect desk.final_events().is_empty()
}

// The seeds below 3,000 whose siphoning is missed or made smaller, and how much of it is reported.
// The first three are small ones just before a gap, which takes off so much that the rest is
// forgiven.
pub const missed_siphonings: List<(u32, Liters)> = [
  (1031, 0),
  (1416, 0),
  (2601, 0),
  (2743, 0),
  (2751, -60.48),
  (2895, -23.93),
]

test "known wrong: a few drawn siphonings are missed, or made smaller" {
  (seed, reported) = each(missed_siphonings)
  var desk = drawn_drive(seed, is_siphoned: true).0
  desk.drive()
  expect changes.total(desk.posted(), :drop) == reported
}

// The seeds below 300 whose climb looks like a lean fading.
pub const missed_at_weighbridge: List<u32> = [13, 242]

test "known wrong: a gentle climb that flattens out hides a siphoning" {
  var desk = drive_past_weighbridge(each(missed_at_weighbridge)).0
  desk.drive()
  expect desk.posted().all(change => change.kind() is :unobserved)
}

// These get a refill wrong.

// That's if the gaps alone can explain the fall.
test "known wrong: a lean that outlasts a gap and ends at a stop can be a refill, though no drop" {
  set_time_limit(120s)
  var desk = drive_into_gaps(u32(each(0..400)), :at_later_stop).0
  desk.drive()
  expect desk.posted().all(change => change.kind() is :unobserved | :refill)
}
