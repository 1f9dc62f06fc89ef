// How far a supply's readings can be trusted, and what draws on it.
import ./odometer { Rates }
import ./units { Liters }

const min_noise: Liters = 5

pub data Gauge { capacity: Liters, rates: Rates }

// Settled levels can differ by this much with no change in the fuel, from the sensors' error and
// the heat of the day.
pub fn Gauge.noise(self) -> Liters {
  claim result >= 5

  max(@capacity.div(50, :up), min_noise)
}

// The most that a slope is expected to add to a level.
pub fn Gauge.slope_error(self) -> Liters { max(@capacity.div(5, :up), @noise()) }
