expect parse("TRUCK KBX1 2.5 35")
  == :command(:add_truck("KBX1", Rates { idle_per_hour: 2.5, per_100_km: 35 }))

expect parse("TRUCK KBX1 2.5") fails Rejection.args
expect parse("TRUCK KBX/1 2.5 35") fails Rejection.bad
expect parse("TRUCK KBX1 -1 35") fails Rejection.bad
expect parse("TRUCK KBX1 2.555 35") fails Rejection.bad
expect parse("TANK KBX1 left 0:0 600:300.5") is :command(:add_tank("KBX1", "left", _))
expect parse("TANK KBX1 left 0:0") fails Rejection.points

expect parse(
  "TANK KBX1 left 0:0 {each("600", "600:", "65536:1", "1:100000.01", "1:-1")}"
) fails Rejection.bad

expect parse("LINK KBX1 left right") == :command(:link("KBX1", "left", "right"))
expect parse("LINK KBX1 left") fails Rejection.args
expect parse("") fails Rejection.unknown

test "a reading's time can be in any zone" {
  expected = Reading {
    time: Moment.from_seconds(60),
    speed: 72,
    engine: :on,
    heights: [5, 6],
    mark: :slope,
  }

  expect parse("READ KBX1 1970-01-01T03:01:00+03:00 72 on 5,6 slope")
    == :command(:add_reading("KBX1", expected))
}

test "a malformed reading is rejected" {
  fields = each(
    "yesterday 0 on 5",
    "2027-01-05T06:00:00.5Z 0 on 5",
    "1969-12-31T23:59:59Z 0 on 5",
    "2027-01-05T06:00:00Z 251 on 5",
    "2027-01-05T06:00:00Z -1 on 5",
    "2027-01-05T06:00:00Z 0 idle 5",
    "2027-01-05T06:00:00Z 0 on 5,",
    "2027-01-05T06:00:00Z 0 on 5 flat",
  )
  expect parse("READ KBX1 {fields}") fails Rejection.bad
}

expect parse("READ KBX1 2027-01-05T06:00:00Z 0 on 5 level 6") fails Rejection.args

expect parse("BALANCE KBX1 2027-01-05T06:00:01Z 2027-01-05T06:00:00Z") fails Rejection.bad

test "no line makes the parser panic" (line: List<u8>) {
  _ = parse(line) catch _ { return }
}

expect parse("RECEIPT KBX1 A1 1970-01-01T00:00:00Z 250")
  == :command(:add_receipt("KBX1", Receipt { number: "A1", time: Moment.epoch(), liters: 250 }))

expect parse(
  "RECEIPT KBX1 A1 2027-01-05T06:00:00Z {each("0", "-1", "0.001", "100000.01", "full")}"
) fails Rejection.bad

expect parse("RECEIPT KBX1 A,1 2027-01-05T06:00:00Z 5") fails Rejection.bad
expect parse("RECEIPTS KBX1 {each("A1", ",A1", "2027-01-05T06:00:00Z,")}") fails Rejection.bad

expect parse(
  each("RECEIPT KBX1 A1 5", "VOID KBX1", "VOID KBX1 A1 A2", "RECEIPTS", "RECEIPTS KBX1 1 2")
) fails Rejection.args

expect parse("SPENDING KBX1 2027-01-05T06:00:00Z") fails Rejection.args
expect parse("SPENDING KBX1 2027-01-05T06:00:01Z 2027-01-05T06:00:00Z") fails Rejection.bad
