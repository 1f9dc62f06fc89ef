import ./changes { add_pending, net, summary }
import ./samples { cruising, in_yard, parked, tank }

// Returns what's pending after these levels, if the first is right and the rest may be on slopes.
fn spotted(levels: [Level]) -> Text {
  var spotter = Spotter(levels[0]), pending = List<Change>()
  for level in levels[1..] {
    base_for_fills = levels[0].liters + net(pending)
    if spotter.spot(tank, level, base_for_fills) is some(change) {
      add_pending(edit pending, change, tank.noise())
    }
  }

  summary(pending, tank.noise()).map(change => "{change.kind().name} {change.liters}").join(", ")
}

fn at_one_stop(amounts: [Liters]) -> Text { spotted(amounts.map(liters => parked(liters))) }

expect at_one_stop([200, 208, 200, 192]) == ""
expect at_one_stop([200, 191.99]) == "drop -8.01"
expect at_one_stop([200, 250, 300]) == "refill 100.00"
expect at_one_stop([200, 300, 260]) == "refill 100.00, drop -40.00"
expect at_one_stop([200, 160, 300]) == "drop -40.00, refill 140.00"

test "a slow drain is one drop" {
  expect at_one_stop([200, 197, 194, 191, 188, 185, 182]) == "drop -18.00"
}

test "a drop includes the start and the end of the siphoning" {
  expect at_one_stop([200, 200, 195, 175, 155, 150, 150]) == "drop -50.00"
}

test "a drop that recovers is taken back, in whole or in part" {
  expect at_one_stop([200, 160, 203]) == ""
  expect at_one_stop([200, 160, 180]) == "drop -20.00"
}

test "a fall between two stops may be a slope, and so may the rise after it" {
  expect spotted([parked(200), parked(100, km: 1), parked(200, km: 2)]) == ""
  expect spotted([cruising(200, km: 10), parked(160, km: 10)]) == ""
}

test "a rise between two stops is a refill if no slope could explain it" {
  expect spotted([parked(100), parked(180, km: 10)]) == ""
  expect spotted([parked(100), parked(181, km: 10)]) == "refill 85.00"
  expect spotted([in_yard(100), in_yard(120, km: 10)]) == "refill 24.00"
  expect spotted([cruising(100, km: 10), cruising(300, km: 20)]) == ""
}

test "any change across a gap is unobserved" {
  liters: Liters = each(100, 200, 300)
  expect spotted([parked(200), parked(liters, gaps: 1)]) == "unobserved {liters - 200}"
}
