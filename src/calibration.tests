fn table_of(points: [(Height, Volume)]) -> Calibration? {
  Calibration.from_points(points.map(((height, liters)) => Point { height, liters }))
}

// A round tank holds the most for each millimeter in its middle.
fn round_tank() -> Calibration {
  table_of([(10, 0), (110, 30), (410, 230), (510, 260), (600, 260)]) else panic("it's valid")
}

expect round_tank().capacity() == 260
expect round_tank().liters_at(10) == 0
expect round_tank().liters_at(60) == 15
expect round_tank().liters_at(110) == 30
expect round_tank().liters_at(111) == 30.67
expect round_tank().liters_at(600) == 260
expect round_tank().liters_at(each(9, 601)) is none

expect table_of([(0, 0)]) is none
expect table_of([(0, 0), (0, 5)]) is none
expect table_of([(5, 0), (0, 5)]) is none
expect table_of([(0, 5), (5, 0)]) is none

test "a higher sensor never means less fuel" {
  height = each(10..600)
  expect round_tank().liters_at(height) is some(lower)
    and round_tank().liters_at(height + 1) is some(higher)
    and lower <= higher
}
