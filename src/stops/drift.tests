// With the engine off, the GPS can give a parked truck a small speed, which doesn't end its stop.
import ./helpers { on_road }

test "a siphoning is measured while the GPS drifts" {
  var desk = on_road()
  desk.drift = each(4, 10)
  desk.stop_to_siphon()
  desk.crawl()
  desk.ends_with([(:drop, -60)])
  expect (desk.auditor().books.consumption - 166).abs() <= 12
}

test "a level settles in a marked yard while the GPS drifts" {
  var desk = on_road(:by_tilt)
  desk.drift = 4
  desk.stop_to_siphon()
  expect desk.posted() is [change] and change.kind() is :drop and (change.liters + 60).abs() <= 12
  expect desk.auditor().latest_level().liters == 368
}
