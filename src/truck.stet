// One truck, as the office described it.
import server/store
import ./units { Rate }

// What the engine usually burns.
pub data Rates { idle_per_hour: Rate, per_100_km: Rate }

pub type Truck { pub readonly rates: Rates }

pub Truck is store.Row

pub fn Truck.new(rates: Rates) -> Truck { Truck { rates } }
