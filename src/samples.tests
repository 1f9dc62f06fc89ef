// Levels for the tests of the modules that compare them.
import ./gauge { Gauge }
import ./odometer { Odometer, Rates }
import ./settling { Level }
import ./units { Liters }

// Its noise is 8 liters, and it usually burns 0.4 liters a kilometer.
pub const tank = Gauge { capacity: 400, rates: Rates { idle_per_hour: 2, per_100_km: 40 } }

// A level in a truck that has cruised for `km`, and then stopped.
pub fn parked(liters: Liters, km: Int = 0, gaps: Int = 0) -> Level {
  Level {
    from: Moment.epoch(),
    to: Moment.epoch(),
    liters,
    odometer: Odometer {
      fast_millimeters: km * odometer.millimeters_per_km,
      moving_readings: km,
      gaps,
    },
    millimeters: 0,
    is_standing: true,
    ground: :unknown,
  }
}

pub fn in_yard(liters: Liters, km: Int = 0, gaps: Int = 0) -> Level {
  Level { ..parked(liters, km, gaps), ground: :level }
}

// A level over the 10 km that end at `km`.
pub fn cruising(liters: Liters, km: Int, gaps: Int = 0) -> Level {
  Level {
    ..parked(liters, km, gaps),
    millimeters: 10 * odometer.millimeters_per_km,
    is_standing: false,
    ground: :open_road,
  }
}
