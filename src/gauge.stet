// How far a supply's readings can be trusted, and what draws on it.
import ./odometer { Rates }
import ./units { Liters }

const min_noise: Liters = 5

pub data Gauge { capacity: Liters, rates: Rates }

// Settled levels can differ by this much with no change in the fuel, from the sensors' error and
// the heat of the day.
pub fn Gauge.noise(self) -> Liters {
  claim result >= 5

  max(@capacity.div(50, :up), min_noise)
}

// Two levels can each be off by the noise, in opposite directions. So unless one stop showed both,
// this much between them may be nothing.
pub fn Gauge.noise_of_two_levels(self) -> Liters { @noise() * 2 }

// Amounts that are this close are as good as equal. The sensors wander by this much from one level
// to the next, even in a parked truck.
pub fn Gauge.jitter(self) -> Liters { @noise().div(4, :down) }

// The most that a slope is expected to add to a level.
pub fn Gauge.slope_error(self) -> Liters { max(@capacity.div(5, :up), @noise()) }
