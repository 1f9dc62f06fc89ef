import ./reading { Engine }
import ./units { Speed }

const rates = Rates { idle_per_hour: 2, per_100_km: 40 }

// Returns the odometer after six intervals of this length.
fn after(interval: Duration, speed: Speed, engine: Engine) -> Odometer {
  var odometer = Odometer {}
  first = Reading { time: Moment.epoch(), speed, engine, heights: [] }
  for _ in 0..6 {
    odometer.advance(first, Reading { ..first, time: first.time + interval })
  }

  odometer
}

fn burn_in_an_hour(speed: Speed, engine: Engine) -> Burn {
  rates.burn(Odometer {}, after(10m, speed, engine))
}

expect burn_in_an_hour(each(0, 2), :on) == Burn { least: 1.5, usual: 2, most: 2.5 }
expect burn_in_an_hour(60, :on) == Burn { least: 18, usual: 24, most: 30 }
expect burn_in_an_hour(30, :on) == Burn { least: 9, usual: 12, most: 36 }
expect burn_in_an_hour(each(0, 60), :off).most == 0

test "nothing is taken to be burned in a gap" {
  odometer = after(601s, 60, :on)
  expect odometer.gaps == 6
  expect rates.burn(Odometer {}, odometer).most == 0
}

expect is_cruising(5_000_000, 6m) and not is_cruising(4_999_999, 6m)

expect rates.burn_in_gap(after(20m, 0, :off).silent_seconds) == 48
expect after(10m, 0, :off).silent_seconds == 0
