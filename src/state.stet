// The stored data, and the rules that every change to it has to follow.
import server/saved_state
import server/store
import ./odometer { Rates }
import ./reading { Reading }
import ./rejection { Rejection }
import ./supply { Findings, LevelReport }
import ./truck { Truck }
import ./units { Name }

const max_trucks = 10_000

// Readings have to be in order, so one with a wild date would shut out all those after it.
const max_time_ahead = 1h

// The levels that settled at one reading.
pub data Levels { time: Moment, reports: List<LevelReport> }

pub type State {
  trucks: store.Table<Name, Truck> = store.Table(max_rows: max_trucks),
  pub readonly readings: store.Table<(Name, Moment), Reading, store.OnDisk> = store.Table(),
  pub readonly levels: store.Table<(Name, Moment), Levels, store.OnDisk> = store.Table(),
}

pub State is store.Tables

pub const database = saved_state.Database<State>.new()

pub State is saved_state.Stored {
  // This runs after every change, and nothing is saved if a rule is broken.
  fn rules(before: State, after: State, edit tx: saved_state.Tx) {
    readings_are_fixed = after.readings.all_old_rows(before.readings, _ => false)
    tx.guard_rule("a reading is never changed or removed", readings_are_fixed)
  }
}

// Adding the same truck again does nothing, so that a client can retry.
pub fn State.add_truck(edit self, name: Name, rates: Rates) {
  if @trucks.get(name) is some(known) {
    if known.rates != rates { fail Rejection.conflict }
    return
  }

  if @trucks.size() >= max_trucks { fail Rejection.full }
  @trucks.insert(name, Truck(rates))
}

pub fn State.truck(self, name: Name) -> Truck { @trucks.get(name) else fail Rejection.missing }

pub fn State.truck_to_edit(edit self, name: Name) -> edit Truck fails Rejection {
  edit found = @trucks.get_to_edit(name) else fail Rejection.missing
  found
}

// Adding the same reading again does nothing, so that a client can retry.
pub fn State.add_reading(edit self, name: Name, reading: Reading, now: Moment) -> Findings {
  if reading.time > now + max_time_ahead { fail Rejection.future }
  if @readings.get((name, reading.time)) is some(known) {
    if known != reading { fail Rejection.conflict }
    return Findings {}
  }

  findings = @truck_to_edit(name).add_reading(reading)
  @readings.insert((name, reading.time), reading)
  if not findings.levels.is_empty() {
    @levels.insert((name, reading.time), Levels { time: reading.time, reports: findings.levels })
  }

  findings
}
