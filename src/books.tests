import ./changes { Change }
import ./samples { parked }

test "each kind of change goes to its own total" {
  seen = Change { before: parked(0), after: parked(0), liters: 200 }
  var books = Books(100)
  books.post(Closing {
    consumption: 40.25,
    changes: [
      seen,
      Change { ..seen, liters: -30 },
      Change { ..seen, liters: -20, after: parked(0, gaps: 1) },
      Change { ..seen, liters: 9, is_adjustment: true },
    ],
  })

  expect books == Books {
    start: 100,
    refills: 200,
    consumption: 40.25,
    drops: 30,
    unobserved: 20,
    adjustments: -9,
    end: 218.75,
  }

  expect books.unexplained() == 41
}
