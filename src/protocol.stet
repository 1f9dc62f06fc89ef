// Parses a line into a request. Every number's range is checked here.
import time
import ./calibration { Calibration, Point }
import ./odometer { Rates }
import ./reading { Engine, Mark, Reading }
import ./receipts { Paid, Receipt }
import ./rejection { Rejection }
import ./units { Height, Liters, Name, Rate, Speed, Volume }

pub type Request = command(Command) | query(Query)

// A request that writes.
pub type Command =
  | add_truck(truck: Name, rates: Rates)
  | add_tank(truck: Name, tank: Name, calibration: Calibration)
  | link(truck: Name, first: Name, second: Name)
  | add_reading(truck: Name, reading: Reading)
  | add_receipt(truck: Name, receipt: Receipt)
  | void_receipt(truck: Name, number: Name)

pub data Period { from: Moment, to: Moment } where from <= to

// A request that only reads.
pub type Query =
  | readings(truck: Name, from: Moment)
  | levels(truck: Name, from: Moment)
  | events(truck: Name, from: Int)
  | evidence(truck: Name, event: Int, from: Moment)
  | status(truck: Name)
  | balance(truck: Name, period: Period?)
  | receipts(truck: Name, from: Moment, number: Name?)
  | purchases(truck: Name, from: Moment)
  | spending(truck: Name, period: Period?)

// Returns the token in a connection's first line.
pub fn parse_auth(line: [u8]) -> Str? { (try line.utf8()).trim().strip_prefix("AUTH ") }

pub fn parse(line: [u8]) -> Request {
  text = line.utf8() else fail Rejection.unknown
  words = text.words().list()
  match words {
    ["TRUCK" | "TANK" | "LINK" | "READ" | "RECEIPT" | "VOID", ..] => :command(command(words))
    ["READINGS" | "LEVELS" | "EVENTS" | "EVIDENCE" | "STATUS" | "BALANCE", ..] =>
      :query(query(words))
    ["RECEIPTS" | "PURCHASES" | "SPENDING", ..] => :query(query(words))
    else => fail Rejection.unknown
  }
}

fn command(words: [Str]) -> Command {
  match words {
    ["TRUCK", truck, idle, driving] =>
      :add_truck(name(truck), Rates { idle_per_hour: rate(idle), per_100_km: rate(driving) })
    ["TANK", truck, tank, ..] => :add_tank(name(truck), name(tank), tank_table(words[3..]))
    ["LINK", truck, first, second] => :link(name(truck), name(first), name(second))
    ["READ", truck, at, speed, engine, heights, ..] => :add_reading(name(truck), Reading {
      time: moment(at),
      speed: Speed.of(whole_number(speed)) else fail Rejection.bad,
      engine: Engine.from_name(engine) else fail Rejection.bad,
      heights: heights.split(',').list().map(word => height(word)),
      mark: mark(words[6..]),
    })
    ["RECEIPT", truck, number, at, paid] => :add_receipt(name(truck), Receipt {
      number: name(number),
      time: moment(at),
      liters: Paid.of(liters(paid)) else fail Rejection.bad,
    })
    ["VOID", truck, number] => :void_receipt(name(truck), name(number))
    else => fail Rejection.args
  }
}

fn query(words: [Str]) -> Query {
  match words {
    ["READINGS", truck, ..] => :readings(name(truck), start_time(words[2..]))
    ["LEVELS", truck, ..] => :levels(name(truck), start_time(words[2..]))
    ["EVENTS", truck, ..] => :events(name(truck), whole_number(optional(words[2..]) else "1"))
    ["EVIDENCE", truck, event, ..] =>
      :evidence(name(truck), whole_number(event), start_time(words[3..]))
    ["STATUS", truck] => :status(name(truck))
    ["BALANCE", truck] => :balance(name(truck), none)
    ["BALANCE", truck, from, to] => :balance(name(truck), period(moment(from), moment(to)))
    ["RECEIPTS", truck] => :receipts(name(truck), Moment.epoch(), none)
    ["RECEIPTS", truck, from] => {
      // A page can end among the receipts of one time, so the next is asked for as TIME,NUMBER.
      (at, number) = from.cut(',')
      :receipts(name(truck), moment(at), number.map(word => name(word)))
    }
    ["PURCHASES", truck, ..] => :purchases(name(truck), start_time(words[2..]))
    ["SPENDING", truck] => :spending(name(truck), none)
    ["SPENDING", truck, from, to] => :spending(name(truck), period(moment(from), moment(to)))
    else => fail Rejection.args
  }
}

fn name(word: Str) -> Name { Name.of(word) else fail Rejection.bad }

fn liters(word: Str) -> Liters { Liters.read(word) else fail Rejection.bad }

fn rate(word: Str) -> Rate { Rate.of(liters(word)) else fail Rejection.bad }

fn whole_number(word: Str) -> Int { word.parse_digits(10) else fail Rejection.bad }

fn height(word: Str) -> Height { Height.of(whole_number(word)) else fail Rejection.bad }

fn tank_table(words: [Str]) -> Calibration {
  Calibration.from_points(words.map(word => point(word))) else fail Rejection.points
}

// A point is written as HEIGHT:LITERS.
fn point(word: Str) -> Point {
  (before, some(after)) = word.cut(':') else fail Rejection.bad
  Point { height: height(before), liters: Volume.of(liters(after)) else fail Rejection.bad }
}

// Whole seconds put a limit on how many readings it takes to settle a level.
fn moment(word: Str) -> Moment {
  at = time.parse(word) else fail Rejection.bad
  if at < Moment.epoch() or at != Moment.from_seconds(at.seconds()) { fail Rejection.bad }
  at
}

fn period(from: Moment, to: Moment) -> Period {
  if to < from { fail Rejection.bad }
  Period { from, to }
}

// Returns a request's last argument, if it has one.
fn optional(rest: [Str]) -> Str? {
  if rest.size > 1 { fail Rejection.args }
  rest.first()
}

fn start_time(rest: [Str]) -> Moment { moment(optional(rest) else return Moment.epoch()) }

fn mark(rest: [Str]) -> Mark {
  Mark.from_name(optional(rest) else return :unmarked) else fail Rejection.bad
}
