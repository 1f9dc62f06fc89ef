// The tests' truck, and an office that sends its requests straight to a State, with no connection
// or disk. The truck is called T, and sends a reading a minute with no sloshing, so every size can
// be checked. trips.tests has a rougher one, which shares nothing with this.
import random
import time
import ./auditor { Auditor }
import ./changes { Change, Kind }
import ./commands
import ./lines
import ./protocol
import ./queries
import ./reading { Mark, Reading }
import ./spans { Span }
import ./state { State }
import ./supply { Event }
import ./units { Height, Liters, Speed }

const server_clock = time.parse("2027-01-01T00:00:00Z") else panic("it's valid")

// What the tracker says of the ground. `by_tilt` is `level` or `slope`, whichever is true.
pub type Marks = unmarked | level | slope | by_tilt

pub type Office {
  state: State = State(),
  pub readonly writes: List<Text> = [],  // the requests that have changed the State, in order

  // These can be set between readings.
  pub fuel: List<Liters> = [400],  // in each tank
  pub tilt: Liters = 0,            // what the first tank shows too much
  pub marks: Marks = :unmarked,
  pub is_idling: Bool = false,  // whether the engine runs at a stop
  pub drift: Speed = 0,         // the speed of every third reading with the engine off

  // What really happened.
  pub readonly time: Moment = time.parse(at("00:00")) else panic("it's valid"),  // so far
  pub readonly siphonings: List<Span> = [],
  history: List<(Moment, Liters)> = [],  // the fuel in the first tank, at each reading
  unusual: Liters = 0,  // how far the engine has strayed from its usual burn, in all

  // How `ends_with` ends the trip: its minutes of open road, and how far off an event may be.
  pub last_road: Int = 300,
  pub margin: Liters = 5,

  // Tests with thousands of drives can hand each reading to the truck, which is much quicker.
  // Nothing else is then stored, so `ask` doesn't see its readings or reports.
  pub is_direct: Bool = false,
  direct_events: List<Event> = [],
}

// T has one tank of 600 liters, in which a height is a hundredth of a liter. Its noise is 12
// liters.
pub fn Office.new() -> Office {
  var office = Office {}
  office.tell("TRUCK T 2.5 40")
  office.tell("TANK T main 0:0 60000:600")
  office
}

// Open road, and then the first `minutes` of a stop.
pub fn just_parked(minutes: Int, marks: Marks = :unmarked) -> Office {
  var desk = Office()
  desk.marks = marks
  desk.drive()
  desk.park(minutes)
  desk
}

// Returns the lines of the reply.
pub fn Office.ask(edit self, request: Str) -> List<Text> {
  match protocol.parse(request) {
    :query(query) => queries.run(@state, query)
    :command(command) => {
      reply = commands.run(edit @state, command, server_clock)
      @writes.push(request)
      reply
    }
  }
}

// Sends a request whose reply is `OK 0`.
pub fn Office.tell(edit self, request: Str) { expect @ask(request).is_empty() }

pub fn Office.all_pages(edit self, request: Str) -> List<Text> {
  var found = @ask(request)
  while found.last()?.strip_prefix("more from=") is some(cursor) {
    found = found[..found.size - 1] + @ask("{request} {cursor}")
  }

  found
}

// The change in each of T's events so far.
pub fn Office.posted(self) -> List<Change> {
  if @is_direct { return @direct_events.map(event => event.change) }
  @state.events.all().under("T").values().map(row => row.event.change)
}

pub fn Office.auditor(self) -> Auditor {
  @state.truck("T").supplies[0].auditor else panic("a level has settled")
}

// Sends a reading a minute, as `liters` go evenly into the first tanks.
pub fn Office.read(edit self, minutes: Int, speed: Speed, liters: [Liters]) {
  for minute in 0..minutes {
    @time += 1m
    for tank, amount in liters { @fuel[tank] += share(amount, minute, minutes) }

    if speed == 0 and @is_idling { @fuel[0] -= share(2.5, @history.size, 60) }
    @history.push((@time, @fuel[0]))
    @send(@reading(speed))
  }
}

fn Office.reading(self, speed: Speed) -> Reading {
  is_off = speed == 0 and not @is_idling
  Reading {
    time: @time,
    speed: if is_off and @time.seconds() % 180 == 0 { @drift } else { speed },
    engine: if is_off { :off } else { :on },
    heights: List.filled_by(@fuel.size, tank => {
      shown = @fuel[tank] + if tank == 0 { @tilt } else { 0 }
      Height.of(shown.units) else panic("the fuel fits in the tank")
    }),
    mark: mark_for(@marks, @tilt == 0),
  }
}

table mark_for(marks: Marks, is_level: Bool) -> Mark {
  :unmarked | _     => :unmarked
  :level    | _     => :level
  :slope    | _     => :slope
  :by_tilt  | true  => :level
  :by_tilt  | false => :slope
}

fn Office.send(edit self, sent: Reading) {
  if @is_direct {
    return @direct_events.append(@state.truck_to_edit("T").add_reading(sent).events)
  }

  heights = sent.heights.map(height => "{height}").join(",")
  mark = if sent.mark is :unmarked { "" } else { sent.mark.name }
  _ = @ask("READ T {lines.timestamp(sent.time)} {sent.speed} {sent.engine.name} {heights} {mark}")
}

// The true fuel in the first tank at the reading with this time.
pub fn Office.fuel_at(self, moment: Moment) -> Liters {
  @history.first_where(entry => entry.0 == moment)?.1 else panic("there was a reading then")
}

// What one minute gets, if each run of this many `minutes` gets `amount`.
fn share(amount: Liters, minute: Int, minutes: Int) -> Liters {
  (amount * (minute + 1)).div(minutes, :half_up) - (amount * minute).div(minutes, :half_up)
}

// Ends any lean. A `hill` is what the tank shows too much, and lasts through a stop that comes
// next.
pub fn Office.drive(
  edit self,
  minutes: Int = 180,
  speed: Speed = 60,
  hill: Liters = 0,
  per_km: Liters = 0.4,
) {
  @tilt = hill
  @unusual += ((per_km - 0.4).abs() * speed * minutes).div(60, :up)
  for minute in 0..minutes { @read(1, speed, [-share(per_km * speed, minute, 60)]) }
}

// Drives too slowly for the road to be taken as level.
pub fn Office.crawl(edit self, minutes: Int = 120, per_km: Liters = 0.4, hill: Liters = 0) {
  @drive(minutes, speed: 30, hill, per_km)
}

// The tilt stays as it is, unless a new one is given.
pub fn Office.park(edit self, minutes: Int, tilt: Liters? = none) {
  @tilt = tilt else @tilt
  @read(minutes, 0, [])
}

// Parks until the reading at these hours and minutes on 2026-09-22.
pub fn Office.park_until(edit self, clock: Str) {
  end = time.parse(at(clock)) else panic("it's valid")
  @park((end + 24h - @time).seconds() / 60)
}

// Raises the level of a parked truck by `liters`, and not its fuel.
pub fn Office.lean(edit self, liters: Liters, minutes: Int) {
  for minute in 0..minutes {
    @tilt += share(liters, minute, minutes)
    @park(1)
  }
}

pub fn Office.pump(edit self, liters: Liters, minutes: Int) { @read(minutes, 0, [liters]) }

// A fill with an exact receipt, which is timed at its last minute.
pub fn Office.buy(edit self, liters: Liters, minutes: Int) {
  @pump(liters, minutes)
  @tell("RECEIPT T R{@time.seconds()} {lines.timestamp(@time)} {liters}")
}

pub fn Office.siphon(edit self, liters: Liters, minutes: Int) {
  if liters > 0 {
    @siphonings.push(Span { from: @time, to: @time + 1m * minutes })
  }

  @read(minutes, 0, [-liters])
}

// These three stops have time for a level to settle on each side of what happens. Each is on ground
// that shows `tilt` too much, whatever came before it.
pub fn Office.stop_to_fill(edit self, liters: Liters, tilt: Liters = 0, minutes: Int = 10) {
  @park(10, tilt)
  @pump(liters, minutes)
  @park(10)
}

pub fn Office.stop_to_siphon(edit self, liters: Liters = 60, tilt: Liters = 0, wait: Int = 30) {
  @park(wait, tilt)
  @siphon(liters, minutes: 10)
  @park(wait)
}

pub fn Office.stop_to_lean(edit self, liters: Liters = -60, tilt: Liters = 0) {
  @park(30, tilt)
  @lean(liters, minutes: 1)
  @park(39)
}

// A stop on ground that the office knows to be level, such as a weighbridge.
pub fn Office.park_on_level_ground(edit self, minutes: Int) {
  @marks = :level
  @park(minutes, tilt: 0)
  @marks = :unmarked
}

// A climb that's steep at first, and flattens out toward the top.
pub fn Office.ease_uphill(edit self, minutes: Int, per_km: Liters, hill: Liters) {
  for left in reverse 0..minutes { @crawl(1, per_km, (hill * left).div(minutes, :half_up)) }
}

pub fn Office.go_silent(edit self, minutes: Int = 20, change: Liters = 0) {
  @time += 1m * minutes
  @fuel[0] += change
}

// Ends the trip on open road, and expects just these events, with a drop for each siphoning. If
// there are receipts, every purchase has to be matched.
pub fn Office.ends_with(edit self, expected: [(Kind, Liters)]) {
  @drive(@last_road)
  found = @posted()
  expect found.map(change => change.kind()) == expected.map(each => each.0)
  for index, change in found {
    // A gap also takes whatever the engine burned beyond its usual rate.
    margin = @margin + if change.kind() is :unobserved { @unusual } else { 0 }
    expect (change.liters - expected[index].1).abs() <= margin
  }

  // A drop's evidence has the whole siphoning, and nothing from outside its stop.
  drops = found.filter(change => change.kind() is :drop)
  expect drops.size == @siphonings.size
  for index, siphoning in @siphonings {
    Change { before, after, .. } = drops[index]
    expect before.from <= siphoning.from and siphoning.to <= after.to
    expect before.is_standing and before.odometer.moving_readings == after.odometer.moving_readings
  }

  if @ask("RECEIPTS T").is_empty() { return }
  for line in @ask("PURCHASES T") { expect field(line, "verdict") == "matched" }
}

// The named fields of each line in the reply.
pub fn Office.fields(edit self, request: Str, names: [Str]) -> List<Text> {
  @ask(request).map(line => names.map(name => field(line, name)).join(" "))
}

// Ends the trip on open road, and returns the kind and the liters of each event.
pub fn Office.final_events(edit self) -> List<Text> {
  @drive(@last_road)
  @fields("EVENTS T", ["kind", "liters"])
}

// A time on 2026-09-21, from its hours and minutes.
pub fn at(clock: Str) -> Text { "2026-09-21T{clock}:00Z" }

// The value that a line of a reply has for `name`.
pub fn field(line: Str, name: Str) -> Text {
  values = line.words().filter_map(word => word.strip_prefix("{name}="))
  values.first() else panic("the line has that field")
}

pub fn liters_in(line: Str, name: Str) -> Liters {
  Liters.read(field(line, name)) else panic("it's an amount")
}

pub fn moment_in(line: Str, name: Str) -> Moment {
  time.parse(field(line, name)) else panic("it's a time")
}

// A whole number of liters, from `low` through `high`.
pub fn draw(edit rng: random.Rng, low: Int, high: Int) -> Liters {
  Liters.units((low + rng.below(high - low + 1)) * 100)
}
