// Parses a line into a request. Every number's range is checked here.
import ./calibration { Calibration, Point }
import ./rejection { Rejection }
import ./truck { Rates }
import ./units { Height, Liters, Name, Rate, Volume }

// A request that writes.
pub type Command =
  | add_truck(truck: Name, rates: Rates)
  | add_tank(truck: Name, tank: Name, calibration: Calibration)
  | link(truck: Name, first: Name, second: Name)

// Returns the token in a connection's first line.
pub fn parse_auth(line: [u8]) -> Str? { (try line.utf8()).trim().strip_prefix("AUTH ") }

pub fn parse(line: [u8]) -> Command {
  text = line.utf8() else fail Rejection.unknown
  words = text.words().list()
  match words {
    ["TRUCK", truck, idle, driving] =>
      :add_truck(name(truck), Rates { idle_per_hour: rate(idle), per_100_km: rate(driving) })
    ["TANK", truck, tank, ..] => :add_tank(name(truck), name(tank), tank_table(words[3..]))
    ["LINK", truck, first, second] => :link(name(truck), name(first), name(second))
    ["TRUCK" | "TANK" | "LINK", ..] => fail Rejection.args
    else => fail Rejection.unknown
  }
}

fn name(word: Str) -> Name { Name.of(word) else fail Rejection.bad }

fn liters(word: Str) -> Liters { Liters.read(word) else fail Rejection.bad }

fn rate(word: Str) -> Rate { Rate.of(liters(word)) else fail Rejection.bad }

fn whole_number(word: Str) -> Int { word.parse_digits(10) else fail Rejection.bad }

fn height(word: Str) -> Height { Height.of(whole_number(word)) else fail Rejection.bad }

fn tank_table(words: [Str]) -> Calibration {
  Calibration.from_points(words.map(word => point(word))) else fail Rejection.points
}

// A point is written as HEIGHT:LITERS.
fn point(word: Str) -> Point {
  (before, some(after)) = word.cut(':') else fail Rejection.bad
  Point { height: height(before), liters: Volume.of(liters(after)) else fail Rejection.bad }
}
