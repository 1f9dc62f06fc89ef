import ./lines
import ./office { Office, at, field }
import ./rejection { Rejection }

test "receipts are listed from a time on, by time and then number" {
  var desk = Office()
  for number in ["A2", "a1", "A10", "A1", "A-"] { desk.tell("RECEIPT T {number} {at("03:20")} 5") }

  desk.tell("RECEIPT T Z {at("03:19")} 0.01")
  desk.tell("RECEIPT T 0 2026-09-21T06:21:00+03:00 100000")
  desk.tell("TRUCK T2 2.5 40")
  desk.tell("RECEIPT T2 other {at("03:30")} 5")
  expect desk.ask("RECEIPTS T").map(line => field(line, "number")).join(" ")
    == "Z A- A1 A10 A2 a1 0"
  expect desk.ask("RECEIPTS T {at("03:21")}")
    == ["receipt number=0 time=2026-09-21T03:21:00Z liters=100000.00 void=no"]
  expect desk.ask("RECEIPTS U") fails Rejection.missing
}

test "a number is taken across the fleet, and only an exact repeat is accepted" {
  var desk = Office()
  desk.tell("TRUCK U 2.5 40")
  desk.tell("RECEIPT T C1 {at("03:20")} 200")
  desk.tell("RECEIPT T C1 2026-09-21T06:20:00+03:00 200.00")
  expect desk.ask("RECEIPT T C1 {at("03:20")} 200.01") fails Rejection.conflict
  expect desk.ask("RECEIPT T C1 {at("03:21")} 200") fails Rejection.conflict
  expect desk.ask("RECEIPT U C1 {at("03:20")} 200") fails Rejection.conflict
  expect desk.ask("RECEIPT V C1 {at("03:20")} 200") fails Rejection.missing
  expect desk.ask("RECEIPTS T").size == 1 and desk.ask("RECEIPTS U").is_empty()
}

test "a receipt can be up to an hour ahead of the server's clock" {
  var desk = Office()
  desk.tell("RECEIPT T A1 2027-01-01T01:00:00Z 200")
  expect desk.ask("RECEIPT T A2 2027-01-01T01:00:01Z 200") fails Rejection.future
}

test "a void receipt stays listed and void, and its number stays taken" {
  var desk = Office()
  desk.tell("TRUCK U 2.5 40")
  for _ in 0..2 {
    desk.tell("RECEIPT T C1 {at("03:20")} 2000")
    desk.tell("VOID T C1")
  }

  desk.tell("RECEIPT T C1 {at("03:20")} 2000")
  desk.tell("RECEIPT T C2 {at("03:20")} 200")
  expect desk.ask("RECEIPT T C1 {at("03:20")} 200") fails Rejection.conflict
  for request in ["VOID U C2", "VOID V C2", "VOID T C3"] {
    expect desk.ask(request) fails Rejection.missing
  }

  expect desk.ask("RECEIPTS T") == [
    "receipt number=C1 time=2026-09-21T03:20:00Z liters=2000.00 void=yes",
    "receipt number=C2 time=2026-09-21T03:20:00Z liters=200.00 void=no",
  ]
}

test "no receipt is skipped or repeated between pages, even among those of one time" {
  var desk = Office()
  per_time = each(1, 7, 1_000, 2_100)
  numbers = List.filled_by(2_100, i => "R{i.zero_pad(4)}")
  for index, number in reverse numbers {
    desk.tell("RECEIPT T {number} {lines.timestamp(Moment.from_seconds(index / per_time))} 5")
  }

  expect desk.ask("RECEIPTS T").size == 1_001
  expect desk.all_pages("RECEIPTS T").map(line => field(line, "number")) == numbers
}
