// Follows one supply of fuel, which is a tank along with all those that are linked to it. Only
// their total is looked at, so fuel that moves between them changes nothing.
import bytes { Bytes }
import ./gauge { Gauge }
import ./odometer { Odometer }
import ./reading { Reading }
import ./settling { Level, Settler }
import ./units { Liters }

pub data LevelReport { supply: Text, settled: Level }

// What one reading brought to light.
pub data Findings { levels: List<LevelReport> = [] }

pub type Supply {
  pub readonly name: Text,
  pub readonly tanks: List<Size>,  // their positions in the truck
  gauge: Gauge,
  settler: Settler = Settler.new(),
}

pub Supply is Bytes

pub fn Supply.new(take name: Text, take tanks: List<Size>, gauge: Gauge) -> Supply {
  Supply { name, tanks, gauge }
}

// `liters` is what the reading shows in all of the supply's tanks.
pub fn Supply.add_reading(
  edit self,
  reading: Reading,
  totals: Odometer,
  liters: Liters,
  edit findings: Findings,
) {
  level = @settler.add(@gauge, reading, totals, liters) else return
  findings.levels.push(LevelReport { supply: @name, settled: level })
}
