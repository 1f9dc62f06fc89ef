// An office that sends its requests straight to a State, with no connection or disk.
import random
import time
import ./changes { Kind }
import ./commands
import ./lines
import ./protocol
import ./queries
import ./state { State }
import ./units { Liters }

pub type Office {
  state: State = State(),
  // of T's last reading
  pub readonly time: Moment = time.parse(at("00:00")) else panic("it's valid"),
  pub fuel: List<Liters> = [400],  // in each of T's tanks
  pub drift: Int = 0,              // the speed of every third parked reading
  pub mark: Text = "",
  pub tilt: Liters = 0,                  // what the first tank shows too much
  pub is_idling: Bool = false,           // whether the engine runs at a stop
  pub readonly writes: List<Text> = [],  // the requests that have changed the State, in order
  history: List<(Moment, Liters)> = [],  // the true fuel in the first tank, at each reading
}

// It has the truck T, with one tank of 600 liters in which a height is a hundredth of a liter.
pub fn Office.new() -> Office {
  var office = Office {}
  office.tell("TRUCK T 2.5 40")
  office.tell("TANK T main 0:0 60000:600")
  office
}

// Returns the lines of the reply. The server's clock says that it's 2027-01-01.
pub fn Office.ask(edit self, request: Str) -> List<Text> {
  now = time.parse("2027-01-01T00:00:00Z") else panic("it's valid")
  match protocol.parse(request) {
    :query(query) => queries.run(@state, query)
    :command(command) => {
      reply = commands.run(edit @state, command, now)
      @writes.push(request)
      reply
    }
  }
}

// Sends a request whose reply is `OK 0`.
pub fn Office.tell(edit self, request: Str) { expect @ask(request).is_empty() }

pub fn Office.all_pages(edit self, request: Str) -> List<Text> {
  var found = @ask(request)
  while found.last()?.strip_prefix("more from=") is some(cursor) {
    found = found[..found.size - 1] + @ask("{request} {cursor}")
  }

  found
}

// Sends a reading a minute from T, as `liters` go evenly into its first tanks.
pub fn Office.read(edit self, minutes: Int, speed: Int, liters: [Liters]) {
  for minute in 0..minutes {
    @time += 1m
    for tank, amount in liters { @fuel[tank] += share(amount, minute, minutes) }

    drift = if @time.seconds() % 180 == 0 { @drift } else { 0 }
    motion = if speed > 0 or @is_idling { "{speed} on" } else { "{drift} off" }
    shown = [@fuel[0] + @tilt] + @fuel[1..]
    heights = shown.map(amount => "{amount.units}").join(",")
    _ = @ask("READ T {lines.timestamp(@time)} {motion} {heights} {@mark}")
    @history.push((@time, @fuel[0]))
  }
}

// The true fuel in the first tank at the reading with this time.
pub fn Office.fuel_at(self, moment: Moment) -> Liters {
  @history.first_where(entry => entry.0 == moment)?.1 else panic("there was a reading then")
}

// What one minute gets of an amount that's spread over all of them.
fn share(amount: Liters, minute: Int, minutes: Int) -> Liters {
  (amount * (minute + 1)).div(minutes, :half_up) - (amount * minute).div(minutes, :half_up)
}

// Ends any lean. A `hill` is what the tank shows too much, and lasts through a stop that comes
// next.
pub fn Office.drive(
  edit self,
  minutes: Int = 180,
  speed: Int = 60,
  hill: Liters = 0,
  per_km: Liters = 0.4,
) {
  @tilt = hill
  for minute in 0..minutes { @read(1, speed, [-share(per_km * speed, minute, 60)]) }
}

pub fn Office.park(edit self, minutes: Int) { @read(minutes, 0, []) }

// Parks until the reading at these hours and minutes on 2026-09-22.
pub fn Office.park_until(edit self, clock: Str) {
  end = time.parse(at(clock)) else panic("it's valid")
  @park((end + 24h - @time).seconds() / 60)
}

pub fn Office.pump(edit self, liters: Liters, minutes: Int) { @read(minutes, 0, [liters]) }

pub fn Office.siphon(edit self, liters: Liters, minutes: Int) { @read(minutes, 0, [-liters]) }

// A fill with time for a level to settle on each side of it.
pub fn Office.stop_to_fill(edit self, liters: Liters) {
  @park(10)
  @pump(liters, minutes: 10)
  @park(10)
}

pub fn Office.stop_to_siphon(edit self, liters: Liters) {
  @park(10)
  @siphon(liters, minutes: 10)
  @park(10)
}

// Moves the level of a parked truck, and not its fuel.
pub fn Office.lean(edit self, liters: Liters, minutes: Int) {
  for minute in 0..minutes {
    @tilt += share(liters, minute, minutes)
    @park(1)
  }
}

// A fill with an exact receipt, which is timed at its last minute.
pub fn Office.buy(edit self, liters: Liters, minutes: Int) {
  @pump(liters, minutes)
  @tell("RECEIPT T R{@time.seconds()} {lines.timestamp(@time)} {liters}")
}

pub fn Office.go_silent(edit self, minutes: Int, change: Liters) {
  @time += 1m * minutes
  @fuel[0] += change
}

// Ends the trip on open road. Expects just these events, and no purchase that isn't matched.
pub fn Office.ends_with(edit self, expected: [(Kind, Liters)], margin: Liters = 5) {
  @drive(300)
  found = @ask("EVENTS T")
  expect found.map(line => field(line, "kind")) == expected.map(each => Text(each.0.name))
  for index, line in found {
    expect (liters_in(line, "liters") - expected[index].1).abs() <= margin
  }

  for line in @ask("PURCHASES T") { expect field(line, "verdict") == "matched" }
}

// A time on 2026-09-21, from its hours and minutes.
pub fn at(clock: Str) -> Text { "2026-09-21T{clock}:00Z" }

// The value that a line of a reply has for `name`.
pub fn field(line: Str, name: Str) -> Text {
  values = line.words().filter_map(word => word.strip_prefix("{name}="))
  values.first() else panic("the line has that field")
}

pub fn liters_in(line: Str, name: Str) -> Liters {
  Liters.read(field(line, name)) else panic("it's an amount")
}

pub fn moment_in(line: Str, name: Str) -> Moment {
  time.parse(field(line, name)) else panic("it's a time")
}

// A whole number of liters, from `low` through `high`.
pub fn draw(edit rng: random.Rng, low: Int, high: Int) -> Liters {
  Liters.units((low + rng.below(high - low + 1)) * 100)
}
