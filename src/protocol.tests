expect parse("TRUCK KBX1 2.5 35")
  == :add_truck("KBX1", Rates { idle_per_hour: 2.5, per_100_km: 35 })

expect parse("TRUCK KBX1 2.5") fails Rejection.args
expect parse("TRUCK KBX/1 2.5 35") fails Rejection.bad
expect parse("TRUCK KBX1 -1 35") fails Rejection.bad
expect parse("TRUCK KBX1 2.555 35") fails Rejection.bad
expect parse("TANK KBX1 left 0:0 600:300.5") is :add_tank("KBX1", "left", _)
expect parse("TANK KBX1 left 0:0") fails Rejection.points

expect parse(
  "TANK KBX1 left 0:0 {each("600", "600:", "65536:1", "1:100000.01", "1:-1")}"
) fails Rejection.bad

expect parse("LINK KBX1 left right") == :link("KBX1", "left", "right")
expect parse("LINK KBX1 left") fails Rejection.args
expect parse("") fails Rejection.unknown

test "no line makes the parser panic" (line: List<u8>) {
  _ = parse(line) catch _ { return }
}
