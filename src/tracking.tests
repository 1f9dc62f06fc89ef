import ./odometer { Odometer }
import ./samples { cruising, tank }

// Returns the likely and the possible burn along a slow road with a level every `meters`. Over each
// 2.5 km, the engine usually burns a liter and may burn three.
fn burns(amounts: [Liters], meters: Int = 2_500) -> Text {
  var levels = List<Level>()
  for index, liters in amounts {
    totals = Odometer { slow_millimeters: index * meters * 1_000, moving_readings: index }
    var level = Level { ..cruising(liters, km: 0), odometer: totals }
    if levels.last() is some(previous) { level.track = follow(tank, previous, level) }
    levels.push(level)
  }

  (first, last) = (levels[0], levels[levels.size - 1])
  "{likely_burn(tank, first, last)} {possible_burn(tank, first, last)}"
}

test "a steady fall is what the engine burned" {
  expect burns([300, 299, 298, 297, 296]) == "4.00 4.00"
  expect burns([300, 297.5, 295, 292.5, 290]) == "10.00 10.00"
}

test "a step isn't, though the engine keeps its allowance across one" {
  expect burns([300, 299, 258, 257, 256]) == "4.00 6.00"
  expect burns([300, 299, 338, 337, 336]) == "4.00 6.00"
}

test "one stray level isn't a step" { expect burns([300, 299, 308, 297, 296]) == "4.00 4.00" }

test "levels that are far apart rule nothing out" {
  expect burns([300, 280], meters: 50_000) == "20.00 60.00"
}
