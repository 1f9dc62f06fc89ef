expect parse("TRUCK KBX1 2.5 35")
  == :add_truck("KBX1", Rates { idle_per_hour: 2.5, per_100_km: 35 })

expect parse("TRUCK KBX1 2.5") fails Rejection.args
expect parse("TRUCK KBX/1 2.5 35") fails Rejection.bad
expect parse("TRUCK KBX1 -1 35") fails Rejection.bad
expect parse("TRUCK KBX1 2.555 35") fails Rejection.bad
expect parse("") fails Rejection.unknown

test "no line makes the parser panic" (line: List<u8>) {
  _ = parse(line) catch _ { return }
}
