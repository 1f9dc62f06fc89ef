// How far slopes move the cleaned level, and whether it follows the engine.
import ./lines
import ./office { Office, field, liters_in }
import ./units { Liters }

// An office that also knows the true fuel at the time of each reading.
type Chart { desk: Office, truth: Map<Text, Liters> = Map() }

fn Chart.go(edit self, minutes: Int, speed: Int, hill: Liters = 0, per_km: Liters = 0.4) {
  @desk.tilt = hill
  (start, burned) = (@desk.fuel[0], per_km * speed)
  for minute in 1..=minutes {
    @desk.read(1, speed, [start - (burned * minute).div(60, :half_up) - @desk.fuel[0]])
    @truth[lines.timestamp(@desk.time)] = @desk.fuel[0]
  }
}

// Ends the trip on open road, and returns the furthest that a cleaned level was from the truth.
fn Chart.worst_error(edit self) -> Liters {
  @go(300, speed: 60)
  expect @desk.ask("EVENTS T").is_empty()
  errors = @desk.all_pages("LEVELS T").map(line => {
    fuel = @truth.get(field(line, "time")) else panic("a level ends at a reading")
    (liters_in(line, "cleaned") - fuel).abs()
  })

  errors.max() else panic("there are levels")
}

test "after a slow road, the cleaned level leaves out a hill, and follows a hard climb" {
  var chart = Chart { desk: Office() }
  chart.go(180, speed: 60)
  chart.go(240, speed: 40)
  chart.desk.mark = each("", "slope")
  (hill, per_km): (Liters, Liters) = each((-60, 0.4), (60, 0.4), (0, 1.2))
  chart.go(30, speed: 40, hill, per_km)
  chart.desk.mark = ""
  chart.go(30, speed: 40)
  expect chart.worst_error() <= 20
}
