// A tank's table, which converts its sensor's height to liters.
import bytes { Bytes }
import ./units { Height, Volume }

pub data Point { height: Height, liters: Volume }

pub type Calibration { pub readonly points: List<Point> }
  where points.size >= 2 and every i in 1..points.size {
    points[i - 1].height < points[i].height and points[i - 1].liters <= points[i].liters
  }

pub Calibration is Bytes

// Returns none unless there are at least two points, the heights rise and the liters never fall.
pub fn Calibration.from_points(take points: List<Point>) -> Calibration? {
  if points.size < 2 { return none }
  for i in 1..points.size {
    low = points[i - 1]
    if points[i].height <= low.height or points[i].liters < low.liters { return none }
  }

  Calibration { points }
}

pub fn Calibration.capacity(self) -> Volume { @points[@points.size - 1].liters }

// Whether `liters` is between two points, and within half a hundredth of the line that joins them.
spec fn is_on_line(low: Point, high: Point, height: Height, liters: Volume) -> Bool {
  run = high.height - low.height
  error = (liters.units - low.liters.units) * run
    - (high.liters.units - low.liters.units) * (height - low.height)
  low.height <= height <= high.height
    and low.liters <= liters <= high.liters
    and -run <= error * 2 <= run
}

// Interpolates between the two nearest points. Returns none for a height outside the table.
pub fn Calibration.liters_at(self, height: Height) -> Volume? {
  // Every height that the table covers has an answer, and no other does.
  claim (result is not none) == (@points[0].height <= height <= @points[@points.size - 1].height)

  // **Interpolation.** The answer is on the line between the two points around that height.
  claim if result is some(liters) {
    any i in 1..@points.size { is_on_line(@points[i - 1], @points[i], height, liters) }
  }

  if height < @points[0].height { return none }
  above = try @points[1..].find_where(point => height <= point.height)
  low = @points[above]
  high = @points[above + 1]
  share =
    ((high.liters - low.liters) * (height - low.height)).div(high.height - low.height, :half_up)
  low.liters + share
}
