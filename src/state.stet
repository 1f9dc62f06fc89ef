// The stored data, and the rules that every change to it has to follow.
import server/saved_state
import server/store
import ./rejection { Rejection }
import ./truck { Rates, Truck }
import ./units { Name }

const max_trucks = 10_000

pub type State { trucks: store.Table<Name, Truck> = store.Table(max_rows: max_trucks) }

pub State is store.Tables

pub const database = saved_state.Database<State>.new()

pub State is saved_state.Stored {
  fn rules(_before: State, _after: State, edit _tx: saved_state.Tx) {}
}

// Adding the same truck again does nothing, so that a client can retry.
pub fn State.add_truck(edit self, name: Name, rates: Rates) {
  if @trucks.get(name) is some(known) {
    if known.rates != rates { fail Rejection.conflict }
    return
  }

  if @trucks.size() >= max_trucks { fail Rejection.full }
  @trucks.insert(name, Truck(rates))
}

pub fn State.truck_to_edit(edit self, name: Name) -> edit Truck fails Rejection {
  edit found = @trucks.get_to_edit(name) else fail Rejection.missing
  found
}
