// These tests break each rule in `State.rules` on purpose, which the commands never do.
import ./calibration { Calibration, Point }
import ./units { Height }

fn in_yard(minute: Int, height: Height) -> Reading {
  Reading {
    time: Moment.from_seconds(minute * 60),
    speed: 0,
    engine: :off,
    heights: [height],
    mark: :level,
  }
}

fn paid(number: Name) -> Receipt { Receipt { number, time: Moment.epoch(), liters: 100 } }

// Returns whether the rules allow this edit, starting from a truck that has had one drop, and has a
// receipt A1 and a void one A2.
fn is_allowed(make_edit: fn(edit State) fails Rejection) -> Bool {
  var before = State {}
  points: List<Point> = [Point { height: 0, liters: 0 }, Point { height: 400, liters: 400 }]
  before.add_truck("KBX1", Rates { idle_per_hour: 2, per_100_km: 30 })
  before.truck_to_edit("KBX1")
    .add_tank("main", Calibration.from_points(points) else panic("it's valid"))
  for minute in 0..13 {
    _ = before.add_reading(
      "KBX1",
      in_yard(minute, if minute < 4 { 300 } else { 250 }),
      Moment.epoch(),
    )
  }

  before.add_receipt("KBX1", paid("A1"), Moment.epoch())
  before.add_receipt("KBX1", paid("A2"), Moment.epoch())
  before.void_receipt("KBX1", "A2")

  var after = copy before, tx = saved_state.fake_tx("", Moment.epoch())
  make_edit(edit after)
  saved_state.run_rules(before, after, edit tx)
  tx.broken_rule is none
}

test "readings and reports can only be added" {
  expect is_allowed(state => {
    _ = state.add_reading("KBX1", in_yard(13, 250), Moment.epoch())
  })

  expect not is_allowed(state => state.readings.put(("KBX1", Moment.epoch()), in_yard(0, 1)))
  expect not is_allowed(state => state.levels.remove(("KBX1", Moment.from_seconds(180))))
  expect not is_allowed(
    state => state.statements.remove(("KBX1", "main", Moment.from_seconds(180)))
  )
  expect not is_allowed(state => {
    _ = state.events.update(("KBX1", 1), row => { row.event.supply = "other" })
  })
}

test "a receipt can only be added, or voided for good" {
  expect is_allowed(state => state.add_receipt("KBX1", paid("A3"), Moment.epoch()))
  expect is_allowed(state => state.void_receipt("KBX1", "A1"))
  expect not is_allowed(state => state.receipts.remove(("KBX1", Moment.epoch(), "A1")))
  expect not is_allowed(state => state.receipts.put(("KBX1", Moment.epoch(), "A2"), paid("A2")))
  expect not is_allowed(state => state.receipts.put(("KBX1", Moment.epoch(), "A1"), Receipt {
    ..paid("A1"),
    liters: 99,
    is_void: true,
  }))
}

test "an event can't be added without the books" {
  expect not is_allowed(state => {
    first = state.events.get(("KBX1", 1)) else panic("there was a drop")
    state.events.insert(("KBX1", 2), first)
  })
}
