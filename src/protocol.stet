// Parses a line into a request. Every number's range is checked here.
import ./rejection { Rejection }
import ./truck { Rates }
import ./units { Liters, Name, Rate }

// A request that writes.
pub type Command = | add_truck(truck: Name, rates: Rates)

// Returns the token in a connection's first line.
pub fn parse_auth(line: [u8]) -> Str? { (try line.utf8()).trim().strip_prefix("AUTH ") }

pub fn parse(line: [u8]) -> Command {
  text = line.utf8() else fail Rejection.unknown
  match text.words().list() {
    ["TRUCK", truck, idle, driving] =>
      :add_truck(name(truck), Rates { idle_per_hour: rate(idle), per_100_km: rate(driving) })
    ["TRUCK", ..] => fail Rejection.args
    else => fail Rejection.unknown
  }
}

fn name(word: Str) -> Name { Name.of(word) else fail Rejection.bad }

fn liters(word: Str) -> Liters { Liters.read(word) else fail Rejection.bad }

fn rate(word: Str) -> Rate { Rate.of(liters(word)) else fail Rejection.bad }
