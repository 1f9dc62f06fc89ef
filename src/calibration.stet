// A tank's table, which converts its sensor's height to liters.
import bytes { Bytes }
import ./units { Height, Volume }

pub data Point { height: Height, liters: Volume }

pub type Calibration { pub readonly points: List<Point> }
  where points.size >= 2 and every i in 1..points.size {
    points[i - 1].height < points[i].height and points[i - 1].liters <= points[i].liters
  }

pub Calibration is Bytes

// Returns none unless there are at least two points, the heights rise and the liters never fall.
pub fn Calibration.from_points(take points: List<Point>) -> Calibration? {
  if points.size < 2 { return none }
  for i in 1..points.size {
    low = points[i - 1]
    if points[i].height <= low.height or points[i].liters < low.liters { return none }
  }

  Calibration { points }
}

pub fn Calibration.capacity(self) -> Volume { @points[@points.size - 1].liters }

// Interpolates between the two nearest points. Returns none for a height outside the table.
pub fn Calibration.liters_at(self, height: Height) -> Volume? {
  if height < @points[0].height { return none }
  above = try @points[1..].find_where(point => height <= point.height)
  low = @points[above]
  high = @points[above + 1]
  share =
    ((high.liters - low.liters) * (height - low.height)).div(high.height - low.height, :half_up)
  low.liters + share
}
