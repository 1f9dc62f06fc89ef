import ./samples { cruising, parked, tank }
import ./settling { Level }

// The levels in samples.tests have no counts of silence or open road, as in older saved data.
const fall = Change { before: parked(300), after: parked(240), liters: -60 }

fn gap_after(km: Int) -> Change {
  after = Level { ..cruising(260, km, gaps: 1), from: Moment.epoch() + 100m }
  Change { before: cruising(240, km), after, liters: 20 }
}

test "a fall and a gap that were saved without their counts are judged by distance and time" {
  expect hidden_recovery(tank, fall, gap_after(km: 9)) == 60
  expect hidden_recovery(tank, fall, gap_after(km: 10)) == 0
}
