// Fills with leans, hills and slow roads around them, as the office sees them.
import ./office { Office }

// Open road, and then the first 10 minutes of a stop.
fn stopped(mark: Str = "") -> Office {
  var desk = Office()
  desk.mark = mark
  desk.drive()
  desk.park(10)
  desk
}

fn Office.fill_at_next_pump(edit self, minutes_away: Int) {
  @drive(minutes_away, speed: 20)
  @park(2)
  @buy(200, minutes: 10)
  @park(10)
}

test "a lean that's over for seven readings before a fill is no drop, and no part of the refill" {
  (level, slope) = each(("", ""), ("level", "slope"))
  var desk = stopped(level)
  desk.mark = slope
  desk.lean(-50, minutes: 2)
  desk.park(10)
  desk.drive(1, speed: 20)
  desk.mark = level
  desk.fill_at_next_pump(minutes_away: 4)
  desk.ends_with([(:refill, 200)])
}

test "a siphoning in its place is still a drop" {
  var desk = stopped()
  desk.read(2, 0, [-50])
  desk.park(10)
  desk.fill_at_next_pump(minutes_away: 5)
  desk.ends_with([(:drop, -50), (:refill, 200)])
}
