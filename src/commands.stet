// The requests that write. Each edits a draft of the State, which is discarded if it's rejected.
import ./lines
import ./protocol { Command }
import ./state { State }

// Returns the lines of the reply.
pub fn run(edit state: State, command: Command, now: Moment) -> List<Text> {
  match command {
    :add_truck(truck, rates) => state.add_truck(truck, rates)
    :add_tank(truck, tank, calibration) => state.truck_to_edit(truck).add_tank(tank, calibration)
    :link(truck, first, second) => state.truck_to_edit(truck).link(first, second)
    :add_reading(truck, reading) => {
      news = state.add_reading(truck, reading, now)
      return news.levels.map(report => lines.level(report))
        + news.events.map(row => lines.event(row))
    }
    :add_receipt(truck, receipt) => state.add_receipt(truck, receipt, now)
    :void_receipt(truck, number) => state.void_receipt(truck, number)
  }

  []
}
