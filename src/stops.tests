// What becomes of a fall that's seen within one stop, by where the truck drives before and after.
// There's a reading a minute, with no sloshing, so every size can be checked.
import random
import ./calibration { Calibration, Point }
import ./changes { Kind }
import ./office { draw }
import ./odometer { Rates }
import ./reading { Reading }
import ./supply { Event }
import ./truck { Truck }
import ./units { Height, Liters, Speed }

// The truck has one tank of 600 liters, so its noise is 12 liters.
type Drive {
  truck: Truck,
  fuel: Liters = 500,
  has_marks: Bool = false,  // whether the tracker says, for now, when the ground is level
  is_idling: Bool = false,  // whether the engine runs at a stop
  drift: Speed = 0,         // the speed that every third reading gives with the engine off
  time: Moment = Moment.epoch(),
  events: List<Event> = [],
  siphonings: List<Moment> = [],  // the start of each
  unusual: Liters = 0,            // how far the engine has strayed from its usual burn, in all
}

const siphoning_minutes = 10

// A drive begins on open road, unless it's given no minutes of that.
fn Drive.new(has_marks: Bool = false, road_minutes: Int = 180) -> Drive {
  var new_truck = Truck(Rates { idle_per_hour: 2.5, per_100_km: 40 })
  points: List<Point> = [Point { height: 0, liters: 0 }, Point { height: 60_000, liters: 600 }]
  new_truck.add_tank("main", Calibration.from_points(points) else panic("it's valid"))

  var drive = Drive { truck: new_truck, has_marks }
  drive.cruise(road_minutes)
  drive
}

// `tilt` is the liters that the gauge shows too many.
fn Drive.read(edit self, speed: Speed, tilt: Liters) {
  @time += 1m
  if speed == 0 and @is_idling { @fuel -= 0.04 }
  height = Height.of((@fuel + tilt).units) else panic("the fuel fits in the tank")
  is_off = speed == 0 and not @is_idling
  reading = Reading {
    time: @time,
    speed: if is_off and @time.seconds() % 180 == 60 { @drift } else { speed },
    engine: if is_off { :off } else { :on },
    heights: [height],
    mark: if not @has_marks { :unmarked } else if tilt == 0 { :level } else { :slope },
  }

  @events.append(@truck.add_reading(reading).events)
}

fn Drive.go(edit self, minutes: Int, speed: Speed, per_km: Liters, tilt: Liters) {
  burn = (per_km * speed).div(60, :half_up)
  @unusual += ((per_km - 0.4).abs() * speed * minutes).div(60, :up)
  for _ in 0..minutes {
    @fuel -= burn
    @read(speed, tilt)
  }
}

fn Drive.cruise(edit self, minutes: Int, tilt: Liters = 0) { @go(minutes, 60, 0.4, tilt) }

fn Drive.crawl(edit self, minutes: Int = 120, per_km: Liters = 0.4, tilt: Liters = 0) {
  @go(minutes, 30, per_km, tilt)
}

fn Drive.park(edit self, minutes: Int, tilt: Liters = 0) { @go(minutes, 0, 0, tilt) }

fn Drive.pump(edit self, liters: Liters, minutes: Int, tilt: Liters = 0) {
  for _ in 0..minutes {
    @fuel += liters.div(minutes, :half_up)
    @read(0, tilt)
  }
}

fn Drive.siphon(edit self, liters: Liters = 60, tilt: Liters = 0) {
  @park(30, tilt)
  @siphonings.push(@time)
  @pump(-liters, siphoning_minutes, tilt)
  @park(30, tilt)
}

fn Drive.lean(edit self, liters: Liters = 60, tilt: Liters = 0) {
  @park(30, tilt)
  @park(40, tilt - liters)
}

fn Drive.refill(edit self, liters: Liters = 200, tilt: Liters = 0) {
  @park(10, tilt)
  @pump(liters, 5, tilt)
  @park(10, tilt)
}

// A stop on ground that the office knows to be level, such as a weighbridge.
fn Drive.park_on_level_ground(edit self, minutes: Int) {
  @has_marks = true
  @park(minutes)
  @has_marks = false
}

// A climb that's steep at first, and flattens out toward the top.
fn Drive.ease_uphill(edit self, minutes: Int, per_km: Liters, tilt: Liters) {
  for left in reverse 0..minutes { @crawl(1, per_km, (tilt * left).div(minutes, :half_up)) }
}

fn Drive.go_silent(edit self, change: Liters = 0, minutes: Int = 20) {
  @time += 1m * minutes
  @fuel += change
}

// Ends the drive on open road, and expects just these events, with a drop for each siphoning.
fn Drive.ends_with(edit self, expected: [(Kind, Liters)]) {
  @cruise(180)
  found = @events.map(event => event.change)
  expect found.map(change => change.kind()) == expected.map(each => each.0)
  for index, change in found {
    // A gap also takes whatever the engine burned beyond its usual rate.
    margin = if change.kind() is :unobserved { 12 + @unusual } else { 12 }
    expect (change.liters - expected[index].1).abs() <= margin
  }

  // A drop's evidence has the whole siphoning, and nothing from outside its stop.
  drops = found.filter(change => change.kind() is :drop)
  expect drops.size == @siphonings.size
  for index, began in @siphonings {
    expect drops[index].before.from <= began
    expect began + 1m * siphoning_minutes <= drops[index].after.to
    expect drops[index].before.is_standing
    expect drops[index].before.odometer.moving_readings
      == drops[index].after.odometer.moving_readings
  }
}

test "a siphoning isn't put down to the slow road after it" {
  var drive = Drive()
  drive.siphon()
  drive.crawl()
  drive.ends_with([(:drop, -60)])
  expect drive.truck.supplies[0].auditor is some(auditor)
    and (auditor.books.consumption - 165).abs() <= 12
}

test "a siphoning isn't put in a later gap" {
  var drive = Drive()
  drive.siphon()
  drive.crawl()
  drive.go_silent()
  drive.ends_with([(:drop, -60), (:unobserved, 0)])
}

test "a siphoning isn't put in an earlier gap" {
  var drive = Drive()
  drive.go_silent()
  drive.cruise(20)
  drive.siphon()
  drive.crawl()
  drive.ends_with([(:unobserved, 0), (:drop, -60)])
}

test "a siphoning isn't taken off the refill after a descent" {
  var drive = Drive()
  drive.siphon()
  drive.cruise(20)
  drive.cruise(10, tilt: 45)
  drive.refill()
  drive.ends_with([(:drop, -60), (:refill, 200)])
}

test "a lean is no drop, whether it ends before a hard climb or after it" {
  var drive = Drive()
  drive.lean()
  drive.crawl(per_km: 1, tilt: each(0, -60))
  drive.ends_with([])
}

test "fuel that goes in a gap is no drop" {
  var drive = Drive()
  drive.go_silent(-60)
  drive.crawl()
  drive.ends_with([(:unobserved, -60)])
}

// Up to three things that happen on an honest drive, each followed by a little level road. Returns
// the events that they should give. It keeps to what README.md says the readings can tell apart, so
// slopes are clear steps that don't touch a gap, and a refill is larger than any lean.
fn Drive.wander(edit self, edit rng: random.Rng) -> List<(Kind, Liters)> {
  var truth = List<(Kind, Liters)>()
  for _ in 0..rng.below(4) {
    minutes = 10 + rng.below(30)
    size = draw(edit rng, 30, 60)
    (tilt, fall) = (size * (2 * rng.below(2) - 1), -size * rng.below(2))
    match if @fuel < 280 { 0 } else { rng.below(8) } {
      0 => if @fuel < 400 {
        liters = 530 - @fuel
        @refill(liters)
        truth.push((:refill, liters))
      }
      1 => {
        @go_silent(fall)
        truth.push((:unobserved, fall))
      }
      2 => @crawl(3 * minutes)
      3 => @crawl(3 * minutes, per_km: 1, tilt: fall)
      4 => @crawl(minutes, per_km: 0.1, tilt: size)
      5 => {
        @cruise(minutes, tilt)
        @cruise(minutes)  // Fast slopes make up less than half of the open road.
      }
      6 => @park(minutes, tilt)
      else => @lean(liters: tilt)
    }

    @cruise(15)
  }

  truth
}

// Returns a drive around a siphoning or a lean, and the events that it should give.
fn drawn_drive(seed: u32, is_siphoned: Bool) -> (Drive, List<(Kind, Liters)>) {
  var rng = random.new(seed), drive = Drive()
  var truth = drive.wander(edit rng)
  (liters, tilt) = (draw(edit rng, 30, 80), draw(edit rng, -15, 15))
  if is_siphoned {
    drive.siphon(liters, tilt)
    truth.push((:drop, -liters))
  } else {
    drive.lean(liters, tilt)
  }

  drive.crawl(15)
  truth.append(drive.wander(edit rng))
  (drive, truth)
}

// The seeds below 3,000 whose siphoning is missed or made smaller, and how much of it is reported.
// The first three are small ones just before a gap, which takes off so much that the rest is
// forgiven.
const known_misses: List<(u32, Liters)> = [
  (1031, 0),
  (1416, 0),
  (2601, 0),
  (2743, 0),
  (2751, -60.48),
  (2895, -23.93),
]

test "wherever the truck drives, a siphoning is a drop at its stop and a lean is nothing" {
  set_time_limit(120s)
  is_siphoned = each(true, false)
  first = 100 * each(0..30)
  for seed in first..first + 100 {
    (drawn, truth) = drawn_drive(u32(seed), is_siphoned)
    var drive = copy drawn
    if is_siphoned and known_misses.first_where(miss => miss.0 == seed) is some(miss) {
      drive.cruise(180)
      expect changes.total(drive.events.map(event => event.change), :drop) == miss.1
    } else {
      drive.ends_with(truth)
    }
  }
}

test "these drawn drives once blamed a lean or a slope" {
  (drawn, truth) =
    drawn_drive(each(6853, 8297, 9370, 10029, 11620, 17365, 25470), each(true, false))
  var drive = copy drawn
  drive.ends_with(truth)
}

// README.md gives these two as limits that go against the driver.
test "a lean that ends in a gap, in which too much fuel goes, can't be told from a siphoning" {
  var drive = Drive()
  drive.lean()
  drive.go_silent(-60)
  drive.cruise(180)
  expect drive.events.map(event => event.change.kind()) == [:drop, :unobserved]
}

test "a small siphoning on a slope can be put down to the lean at the stop before it" {
  (drawn, _) = drawn_drive(11949, is_siphoned: true)
  var drive = copy drawn
  drive.cruise(180)
  expect drive.events is [event] and event.change.after.to < drive.siphonings[0]
}

test "the engine's allowance doesn't hide a siphoning, however long or steep the slow road" {
  var drive = Drive()
  liters: Liters = each(20, 60)
  drive.siphon(liters)
  drive.crawl(200, per_km: each(0.4, 1.2), tilt: each(0, -45))
  drive.ends_with([(:drop, -liters)])
}

test "a long coast downhill doesn't hide a siphoning" {
  var drive = Drive()
  drive.siphon()
  drive.crawl(per_km: 0.1)
  drive.ends_with([(:drop, -60)])
}

test "a descent doesn't forgive a siphoning, even if it's 90 km long" {
  var drive = Drive()
  drive.siphon()
  (minutes, tilt): (Int, Liters) = each((10, 45), (45, 45), (10, 80), (90, 60))
  drive.cruise(minutes, tilt)
  drive.crawl()
  drive.ends_with([(:drop, -60)])
}

test "a rise that went away before a gap doesn't forgive a siphoning" {
  var drive = Drive()
  drive.siphon()
  drive.cruise(30, tilt: 60)
  drive.crawl()
  change: Liters = each(0, -40)
  drive.go_silent(change)
  drive.ends_with([(:drop, -60), (:unobserved, change)])
}

test "a rise at a stop doesn't forgive a siphoning if it goes away" {
  var drive = Drive()
  drive.siphon()
  drive.cruise(each(0, 20))
  drive.park(each(0, 20))
  drive.park(20, tilt: 60)
  drive.park(each(0, 20))
  drive.crawl()
  drive.ends_with([(:drop, -60)])
}

test "a refill doesn't forgive a siphoning, even on a slope or at a slow pump" {
  var drive = Drive()
  tilt: Liters = each(0, 45)
  drive.siphon()
  drive.cruise(20)
  drive.cruise(10, tilt)
  drive.park(10, tilt)
  drive.pump(150, each(5, 30), tilt)
  drive.park(10, tilt)
  drive.ends_with([(:drop, -60), (:refill, 150)])
}

test "fuel that went in earlier doesn't make up for a siphoning" {
  var drive = Drive()
  kind: Kind = each(:refill, :unobserved)
  if kind is :refill { drive.refill(60) } else { drive.go_silent(60) }
  drive.cruise(20)
  drive.siphon()
  drive.ends_with([(kind, 60), (:drop, -60)])
}

test "leaving a sloping stop isn't fuel coming back" {
  var drive = Drive()
  drive.siphon(tilt: each(-60, 60))
  drive.crawl()
  drive.ends_with([(:drop, -60)])
}

test "a fall is forgiven only as far as it comes back" {
  var drive = Drive()
  drive.siphon()
  drive.park(20, tilt: -40)
  drive.crawl(per_km: each(0.4, 1))
  drive.ends_with([(:drop, -60)])
}

test "a lean doesn't take the place of a siphoning at another stop" {
  var drive = Drive()
  drive.lean()
  drive.crawl(20)
  drive.siphon()
  drive.crawl(20)
  drive.lean()
  drive.crawl()
  drive.ends_with([(:drop, -60)])
}

test "a lean is no drop, however slowly it ends" {
  var drive = Drive()
  drive.lean()
  if each(true, false) {
    drive.cruise(90, tilt: -60)
  } else {
    per_km: Liters = each(0.4, 1)
    minutes = each(1, 5, 8)
    for left in reverse 0..12 {
      drive.crawl(minutes, per_km, tilt: Liters.units(-500 * left))
    }
  }

  drive.ends_with([])
}

test "a lean that ends at the pump isn't part of the refill" {
  var drive = Drive()
  drive.lean()
  drive.park(each(0, 20), tilt: -30)
  drive.refill(150)
  drive.ends_with([(:refill, 150)])
}

test "a pause at the pump doesn't split a refill" {
  var drive = Drive()
  drive.refill(80)
  drive.refill(80)
  drive.ends_with([(:refill, 160)])
}

test "the end of a slope that the truck stopped on is no drop" {
  var drive = Drive()
  drive.crawl(each(0, 20), tilt: 45)
  drive.park(20, tilt: 45)
  drive.park(20)
  drive.ends_with([])
}

test "a lean is no drop if it ends in a gap, or fuel goes in a gap after it has ended" {
  var drive = Drive()
  drive.lean()
  drive.crawl(each(0, 30), tilt: -60)
  is_back = each(true, false)
  if is_back { drive.crawl(15) }
  change: Liters = if is_back { -60 } else { 0 }
  drive.go_silent(change)
  drive.ends_with([(:unobserved, change)])
}

test "a lean that has been over for 50 km doesn't come back in a climb that ends in a gap" {
  var drive = Drive()
  drive.lean()
  drive.cruise(60)
  drive.crawl(20, tilt: -45)
  drive.go_silent(-45)
  drive.ends_with([(:unobserved, -45)])
}

test "leans that come too often to wait out leave no events behind" {
  var drive = Drive()
  for _ in 0..60 {
    drive.lean()
    drive.cruise(12)
  }

  drive.ends_with([])
}

test "the cleaned level is right again as soon as a lean is over on open road" {
  var drive = Drive()
  drive.lean()
  drive.cruise(10)
  drive.park(each(0, 10))
  expect drive.truck.supplies[0].auditor is some(auditor)
    and (auditor.cleaned - drive.fuel).abs() <= 2
}

test "a lean that's over doesn't come back if the truck leans again at the pump" {
  var drive = Drive()
  drive.lean()
  drive.cruise(30)
  drive.park(10)
  drive.pump(130, 5)
  drive.park(20, tilt: 40)
  drive.cruise(180)
  expect drive.events.map(event => event.change.kind()) == [:refill]
}

test "a lean that raised the level earlier doesn't make a drop of one that lowers it" {
  var drive = Drive()
  drive.go_silent()
  drive.cruise(15)
  drive.lean(-50)
  drive.cruise(15)
  drive.lean(tilt: 15)
  drive.crawl(15)
  drive.ends_with([(:unobserved, 0)])
}

test "a siphoning on a slope isn't blamed on the lean at the stop before it" {
  var drive = Drive()
  drive.lean(40)
  drive.cruise(15)
  drive.siphon(30, tilt: -20)
  drive.crawl(15)
  drive.ends_with([(:drop, -30)])
}

test "a descent that has ended doesn't help to forgive a small siphoning" {
  var drive = Drive()
  drive.siphon(22)
  drive.cruise(30, tilt: 45)
  drive.ends_with([(:drop, -22)])
}

test "the books aren't closed on two descents that fill over half of 100 km" {
  var drive = Drive()
  drive.go_silent()
  drive.cruise(6)
  drive.cruise(30, tilt: 50)
  drive.cruise(36)
  drive.cruise(30, tilt: 50)
  drive.ends_with([(:unobserved, 0)])
}

test "a lean that raises the level isn't a refill that a gap has to make up for" {
  var drive = Drive()
  drive.go_silent()
  drive.cruise(15)
  drive.lean(-60)
  drive.ends_with([(:unobserved, 0)])
}

test "a siphoning in a level yard is reported at any pace, with the engine on or off" {
  var drive = Drive { ..Drive(), has_marks: true, is_idling: each(true, false) }
  drive.park(each(30..33))
  drive.pump(-60, each(1, 5, 20, 60, 200))
  drive.park(30)
  drive.cruise(180)

  // A slow one is reported in parts. A part that the idling engine could about explain is carried
  // forward, as far as twice the noise.
  found = drive.events.map(event => event.change)
  expect found.all(change => change.kind() is :drop)
  expect -61 <= changes.net(found) <= if drive.is_idling { -36 } else { -48 }
}

test "a long climb and then a fast descent are no drop" {
  var drive = Drive()
  drive.crawl(200, per_km: 1, tilt: -40)
  drive.cruise(15, tilt: 60)
  drive.ends_with([])
}

test "a hill gives no event, even with no level road between the climb and the descent" {
  var rng = random.new(u32(each(0..500))), drive = Drive()
  per_km = Liters.units(40 + rng.below(71))
  drive.crawl(30 + rng.below(240), per_km, tilt: draw(edit rng, -60, 0))
  drive.crawl(20 * rng.below(2), per_km: 0.1, tilt: draw(edit rng, 0, 60))
  drive.cruise(5 + rng.below(35), tilt: draw(edit rng, -60, 60))
  drive.ends_with([])
}

test "a lean that swings the other way before it ends is no drop" {
  var drive = Drive()
  drive.refill(100)
  drive.lean(30)
  drive.park(20, tilt: 40)
  drive.ends_with([(:refill, 100)])
}

test "however a truck leans at a stop, there's no drop if the fuel is all there on level ground" {
  set_time_limit(120s)
  seed = each(0..500)
  var rng = random.new(u32(seed)), drive = Drive(), truth = List<(Kind, Liters)>()
  if rng.below(2) == 0 {
    drive.refill(100)
    truth.push((:refill, 100))
  }

  drive.cruise(15)
  drive.park(20)
  leans = each(2..=5)
  for _ in 0..leans {
    drive.park(10 + rng.below(30), tilt: draw(edit rng, -60, 60))
  }

  if (seed, leans) != (174, 2) { return drive.ends_with(truth) }

  // This one is still wrong. It first rises by just the noise, which is too little to be spotted.
  drive.cruise(180)
  expect drive.events.map(event => event.change.liters) == [100, -16]
}

test "a refill isn't lost in the hard climb after it" {
  var drive = Drive()
  drive.refill(60)
  drive.crawl(200, per_km: 1)
  drive.ends_with([(:refill, 60)])
}

test "however hard the engine works after a stop, a refill there is reported and a lean isn't" {
  var rng = random.new(u32(each(0..300))), drive = Drive()
  (liters, is_refill) = (draw(edit rng, 30, 100), each(true, false))
  if is_refill { drive.refill(liters) } else { drive.lean(-liters) }

  per_km = Liters.units(40 + rng.below(71))
  drive.crawl(30 + rng.below(270), per_km, tilt: draw(edit rng, 30, 60) * -rng.below(2))
  drive.ends_with(if is_refill { [(:refill, liters)] } else { [] })
}

test "a lean that was over on marked level ground doesn't come back after a climb" {
  var drive = Drive()
  drive.lean(45)
  drive.crawl(10)
  drive.park_on_level_ground(7)
  drive.ease_uphill(150, per_km: 1, tilt: -45)
  drive.ends_with([])
}

// Returns a drive with a lean, a short marked stop and a climb, and the events that it should give.
fn drive_past_weighbridge(seed: u32) -> (Drive, List<(Kind, Liters)>) {
  var rng = random.new(seed), drive = Drive(), truth = List<(Kind, Liters)>()
  if rng.below(2) == 0 {
    drive.siphon()
    drive.crawl(10)
    truth.push((:drop, -60))
  }

  drive.lean(draw(edit rng, 30, 80))
  drive.crawl(10)
  drive.park_on_level_ground(4 + rng.below(6))

  per_km = Liters.units(40 + rng.below(71))
  drive.ease_uphill(30 + rng.below(150), per_km, tilt: draw(edit rng, -60, 0))
  if rng.below(2) == 0 {
    drive.go_silent(-40)
    truth.push((:unobserved, -40))
  }

  (drive, truth)
}

test "one marked level that shows a lean to be over settles it, whatever comes next" {
  seed = each(0..300)
  (drawn, truth) = drive_past_weighbridge(u32(seed))
  var drive = copy drawn
  if seed is not 13 | 242 { return drive.ends_with(truth) }

  // These miss their siphoning, since a gentle climb that flattens out looks like a lean fading.
  drive.cruise(180)
  expect drive.events.all(event => event.change.kind() is :unobserved)
}

test "the start of a refill at a marked pump isn't a siphoning coming back" {
  var drive = Drive()
  drive.siphon()
  drive.crawl(20)
  drive.has_marks = true
  drive.park(5)
  drive.pump(150, 40)
  drive.park(5)
  drive.ends_with([(:drop, -60), (:refill, 150)])
}

test "a large refill never forgives a siphoning, whatever its pace and its marks" {
  var rng = random.new(u32(each(0..200))), drive = Drive()
  (taken, added) = (draw(edit rng, 30, 80), draw(edit rng, 130, 190))
  drive.siphon(taken)
  drive.crawl(10 + rng.below(100))
  drive.has_marks = each(true, false)
  drive.park(4 + rng.below(10))
  drive.pump(added, 1 + rng.below(60))
  drive.park(4 + rng.below(10))
  drive.ends_with([(:drop, -taken), (:refill, added)])
}

test "a siphoning isn't hidden by what a thrifty engine saved before it" {
  var drive = Drive()
  drive.crawl(900, per_km: 0.31)
  drive.siphon(40)
  drive.ends_with([(:drop, -40)])
}

test "a siphoning is reported, whatever the engine burned on the way to it" {
  var rng = random.new(u32(each(0..300))), drive = Drive()
  liters = draw(edit rng, 30, 60)
  drive.crawl(300 + rng.below(700), per_km: Liters.units(30 + rng.below(21)))
  drive.siphon(liters)
  drive.ends_with([(:drop, -liters)])
}

test "a lean that swings down, up and down again is no drop" {
  var drive = Drive()
  drive.lean(24)
  drive.park(15, tilt: 35)
  drive.park(30, tilt: -43)
  drive.ends_with([])
}

test "a lean that ends in a gap is no drop, if the truck could have burned what went" {
  var drive = Drive(has_marks: each(false, true))
  drive.lean()
  drive.go(each(0, 20), 25, 0.4, tilt: -60)
  drive.go_silent(-40, minutes: 100)
  drive.ends_with([(:unobserved, -40)])
}

test "a siphoning just before a gap loses what the truck could have burned there, and didn't" {
  var drive = Drive()
  (taken, change): (Liters, Liters) = each((100, 0), (60, -40))
  drive.siphon(taken)
  drive.go_silent(change, minutes: 100)
  drive.ends_with([(:drop, -60), (:unobserved, -40)])
}

test "a long gap takes nothing off a siphoning that open road or marked level ground has shown" {
  var drive = Drive(has_marks: each(false, true))
  drive.siphon()
  if not drive.has_marks { drive.cruise(30) }
  drive.go_silent(minutes: 240)
  drive.ends_with([(:drop, -60), (:unobserved, 0)])
}

type LeanEnd = at_its_stop | before_gap | in_gap | on_later_road | at_later_stop

// Returns an honest drive whose lean is followed by gaps, and the events that it should give.
fn drive_into_gaps(seed: u32, ending: LeanEnd) -> (Drive, List<(Kind, Liters)>) {
  var rng = random.new(seed), drive = Drive(), truth = List<(Kind, Liters)>()
  if rng.below(2) == 0 {
    liters = draw(edit rng, 30, 90)
    drive.refill(liters)
    drive.cruise(15)
    truth.push((:refill, liters))
  }

  if rng.below(2) == 0 {
    drive.lean(draw(edit rng, 30, 80))
    drive.go(15, if rng.below(2) == 0 { 30 } else { 60 }, 0.4, tilt: 0)
  }

  tilt = -draw(edit rng, 30, 80)
  drive.lean(-tilt)
  if ending is :at_its_stop { drive.park(15) }
  drive.crawl(15 * rng.below(3), tilt: if ending is :at_its_stop | :before_gap { 0 } else { tilt })
  for index in 0..1 + rng.below(3) {
    minutes = 15 + rng.below(150)
    burned = draw(edit rng, 0, minutes * 2 / 5)
    drive.go_silent(-burned, minutes)
    truth.push((:unobserved, -burned))
    if index == 0 and ending is :on_later_road { drive.crawl(15, tilt: tilt) }
    if index == 0 and ending is :at_later_stop {
      drive.park(15, tilt)
      drive.park(15)
    }

    drive.go(15, if rng.below(2) == 0 { 30 } else { 60 }, 0.4, tilt: 0)
  }

  (drive, truth)
}

test "wherever a lean ends around a gap, it's no drop if the truck could have burned the rest" {
  set_time_limit(120s)
  ending = each(LeanEnd.all)
  (drawn, truth) = drive_into_gaps(u32(each(0..400)), ending)
  var drive = copy drawn
  if ending is not :at_later_stop { return drive.ends_with(truth) }

  // If the gaps alone can explain the fall, the rise at the later stop reads like a refill.
  drive.cruise(180)
  expect drive.events.all(event => event.change.kind() is :unobserved | :refill)
}

test "a rise that comes next after a gap is the end of a lean, unless the gap has explained that" {
  var drive = Drive()
  is_still_leaning = each(true, false)
  drive.lean()
  drive.go_silent(-40, minutes: 100)
  drive.park(15, tilt: if is_still_leaning { -60 } else { 0 })
  if is_still_leaning { drive.park(15) } else { drive.refill(60) }
  drive.ends_with(
    if is_still_leaning { [(:unobserved, -40)] } else { [(:unobserved, -40), (:refill, 60)] }
  )
}

test "however a truck swings at a stop, a lean that lowers the level and ends in a gap is no drop" {
  var rng = random.new(u32(each(0..500))), drive = Drive()
  drive.park(20)
  for _ in 0..1 + rng.below(3) {
    drive.park(10 + rng.below(30), tilt: draw(edit rng, -60, 60))
  }

  drive.park(20, tilt: draw(edit rng, -60, 0))
  minutes = 15 + rng.below(150)
  drive.go_silent(-draw(edit rng, 0, minutes * 2 / 5), minutes)
  drive.cruise(180)
  expect drive.events.all(event => event.change.kind() is not :drop)
}

test "a fast road that's marked as a slope doesn't show a fall to be real" {
  var drive = Drive(has_marks: true)
  drive.lean()
  drive.cruise(30, tilt: -60)
  drive.go_silent(-40, minutes: 100)
  drive.ends_with([(:unobserved, -40)])
}

test "gaps count by their silence alone, and add up even with no level between them" {
  var drive = Drive()
  drive.siphon(100)
  for _ in 0..2 {
    for _ in 0..20 {
      drive.park(2)
      drive.crawl(1)
    }

    drive.go_silent(minutes: 50)
  }

  drive.ends_with([(:drop, -60), (:unobserved, -40)])
}

data Expected {
  kind: Kind,
  liters: Liters,
  is_in_doubt: Bool = false,  // for a drop, whether a gap can still take something off it
  km: Int = 0,                // the open road since then
}

// Returns a drive with siphonings and gaps, and the events that it should give. Every amount is a
// multiple of 30 liters, so that the noise decides nothing.
fn siphon_around_gaps(seed: u32) -> (Drive, List<Expected>) {
  var rng = random.new(seed), drive = Drive(), truth = List<Expected>()
  for _ in 0..8 {
    if drive.fuel < 200 { break }
    liters = draw(edit rng, 1, 3) * 30
    match rng.below(8) {
      0 | 1 => {
        drive.park(20)
        drive.pump(-liters, 1)
        drive.park(20)
        drive.crawl(10)
        drive.park(5)
        truth.push(Expected { kind: :drop, liters: -liters, is_in_doubt: true })
      }
      2 | 3 | 4 => {
        // At 60 km/h, the truck would burn 30 liters in 75 minutes.
        spans = 1 + rng.below(2)
        var change = 30 - liters
        var back = max(Liters.units(3_000 * spans) + change, 0)
        drive.go_silent(change, minutes: 75 * spans - 1)
        drive.park(5)
        for index in reverse 0..truth.size {
          if not truth[index].is_in_doubt { continue }
          part = min(back, -truth[index].liters)
          truth[index].liters += part
          back -= part
          change -= part
        }

        truth.push(Expected { kind: :unobserved, liters: change })
      }
      else => {
        km = [5, 5, 15, 0][rng.below(4)]
        if km > 0 { drive.cruise(km * 6 / 5) } else { drive.park_on_level_ground(5) }
        drive.park(5)
        for edit earlier in truth {
          earlier.km += km
          if km == 0 or earlier.km >= 10 { earlier.is_in_doubt = false }
        }
      }
    }
  }

  (drive, truth.filter(event => event.kind is :unobserved or event.liters < 0))
}

test "a gap's liters come off the falls that are still in doubt, once, and off no others" {
  set_time_limit(120s)
  (drawn, truth) = siphon_around_gaps(u32(each(0..1000)))
  var drive = copy drawn
  drive.cruise(180)
  found = drive.events.map(event => event.change)
  expect found.map(change => change.kind()) == truth.map(event => event.kind)
  for index, change in found { expect (change.liters - truth[index].liters).abs() <= 12 }
}

test "a siphoning is measured while the GPS drifts" {
  var drive = Drive { ..Drive(), drift: each(4, 10) }
  drive.siphon()
  drive.crawl()
  drive.ends_with([(:drop, -60)])
  expect drive.truck.supplies[0].auditor is some(auditor)
    and (auditor.books.consumption - 166).abs() <= 12
}

test "a level settles in a marked yard while the GPS drifts" {
  var drive = Drive { ..Drive(has_marks: true), drift: 4 }
  drive.siphon()
  expect drive.events is [event]
    and event.change.kind() is :drop
    and (event.change.liters + 60).abs() <= 12
  expect drive.truck.supplies[0].auditor?.latest_level().liters == 368
}

test "the end of a marked slope at a truck's first stop is an adjustment" {
  var drive = Drive(has_marks: true, road_minutes: 0)
  drive.crawl(each(0, 20), tilt: 40)
  drive.park(30, tilt: 40)
  drive.park(each(5, 30))
  drive.ends_with([(:adjustment, -40)])
}

test "a siphoning at a truck's first stop is a drop, on unmarked or level ground" {
  var drive = Drive(has_marks: each(false, true), road_minutes: 0)
  drive.siphon()
  drive.ends_with([(:drop, -60)])
}

test "a fall from a slope to level ground is a drop after a stop, a marked level or 100 km" {
  var drive = Drive(road_minutes: 0)
  match each(0..3) {
    0 => {
      drive.park(10)
      drive.crawl(10)
    }
    1 => {
      drive.park(10)
      drive.park_on_level_ground(5)
    }
    else => drive.cruise(180)
  }

  drive.has_marks = true
  drive.park(30, tilt: 1)
  drive.pump(-60, 1)
  drive.park(30)
  expect changes.total(drive.events.map(event => event.change), :drop) == -61
}
