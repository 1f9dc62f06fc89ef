// Purchases from end to end, as the office sees them.
import ./lines
import ./office { Office, at, field, just_parked }
import ./rejection { Rejection }
import ./units { Liters }

const filled = "purchase from=2026-09-21T03:08:00Z to=2026-09-21T03:22:00Z"

// Open road, a fill of 200, and then `minutes` at 60 km/h.
fn after_fill(minutes: Int = 180) -> Office {
  var desk = Office()
  desk.drive()
  desk.stop_to_fill(200)
  desk.drive(minutes)
  desk
}

fn after_stop(minutes: Int, drift: Int = 0) -> Office {
  var desk = Office()
  desk.drift = drift
  desk.drive()
  desk.park(minutes)
  desk.drive()
  desk
}

// Each purchase's missing liters and its verdict.
fn outcomes(edit desk: Office, from: Str = "") -> Text {
  listed = desk.ask("PURCHASES T {from}")
  listed.map(line => "{field(line, "missing")} {field(line, "verdict")}").join(", ")
}

test "a receipt for more than reached the tank is short, and changes no other report" {
  var desk = after_fill()
  expect desk.ask("PURCHASES T")
    == ["{filled} receipts= refills=1 paid=0.00 seen=200.00 missing=-200.00 verdict=extra"]

  requests = ["EVENTS T", "BALANCE T", "LEVELS T", "STATUS T"]
  before = requests.map(request => desk.ask(request))
  desk.tell("RECEIPT T A1 {at("03:20")} 250")
  expect desk.ask("PURCHASES T")
    == ["{filled} receipts=A1 refills=1 paid=250.00 seen=200.00 missing=50.00 verdict=short"]
  expect requests.map(request => desk.ask(request)) == before
}

test "a receipt is matched up to 5% of the capacity" {
  var desk = after_fill()
  (liters, expected) = each(("230", "30.00 matched"), ("230.01", "30.01 short"))
  desk.tell("RECEIPT T A1 {at("03:20")} {liters}")
  expect outcomes(edit desk) == expected
}

test "two receipts for one fill make one purchase" {
  var desk = after_fill()
  desk.tell("RECEIPT T B1 {at("03:20")} 120")
  desk.tell("RECEIPT T B2 {at("03:40")} 80")
  expect desk.ask("PURCHASES T") == [
    "purchase from=2026-09-21T03:08:00Z to=2026-09-21T03:40:00Z receipts=B1,B2 refills=1 paid=200.00 seen=200.00 missing=0.00 verdict=matched",
  ]
}

test "a receipt joins a refill up to 30 minutes away, wherever the list begins" {
  var desk = after_fill()
  (second, all, later) =
    each(("00", "0.00 matched", ""), ("01", "-200.00 extra, 200.00 short", "200.00 short"))
  desk.tell("RECEIPT T B1 2026-09-21T03:52:{second}Z 200")
  expect outcomes(edit desk) == all and outcomes(edit desk, at("03:08")) == all
  for from in ["2026-09-21T03:08:01Z", at("03:52")] { expect outcomes(edit desk, from) == later }
}

test "fuel that's siphoned and bought back gives no event, but is short" {
  var desk = Office()
  desk.drive()
  desk.park(30)
  desk.siphon(250, minutes: 10)
  desk.park(30)
  desk.drive(60)
  desk.stop_to_fill(250)
  desk.drive()
  desk.tell("RECEIPT T A1 {at("05:30")} 250")
  expect desk.ask("EVENTS T").is_empty()
  expect desk.ask("PURCHASES T") is [line]
    and line.ends_with(" refills= paid=250.00 seen=0.00 missing=250.00 verdict=short")
}

test "a receipt in a gap, or from before the books opened, is unclear" {
  var desk = Office()
  desk.drive()
  desk.go_silent(100, 110)
  desk.drive()
  desk.tell("RECEIPT T A1 {at("03:50")} 150")
  desk.tell("RECEIPT T A2 2026-09-20T00:01:00Z 150")
  expect outcomes(edit desk) == "150.00 unclear, 150.00 unclear"
  expect outcomes(edit desk, at("03:50")) == "150.00 unclear"
  expect desk.ask("EVENTS T").map(line => field(line, "kind")) == ["unobserved"]
}

test "a receipt near an adjustment is unclear, and one near a drop is short" {
  var desk = Office()
  desk.drive()
  desk.read(1, 60, [80])
  desk.drive()
  desk.stop_to_siphon(80, wait: 10)
  desk.drive()
  expect desk.ask("EVENTS T").map(line => field(line, "kind")) == ["adjustment", "drop"]
  desk.tell("RECEIPT T A1 {at("03:01")} 150")
  desk.tell("RECEIPT T A2 {at("06:15")} 150")
  expect outcomes(edit desk) == "150.00 unclear, 150.00 short"
}

test "a small receipt with no fill is short on the road, or in a long stop" {
  var desk = after_stop(70, drift: each(0, 4))
  desk.tell("RECEIPT T A1 {at("01:30")} 80")
  desk.tell("RECEIPT T A2 {at("03:35")} 80")
  expect outcomes(edit desk) == "80.00 short, 80.00 short"
}

test "at a quick stop it's unclear, up to a fifth of the capacity" {
  var desk = after_stop(10)
  (liters, expected) = each(("120", "120.00 unclear"), ("120.01", "120.01 short"))
  desk.tell("RECEIPT T A1 {at("03:05")} {liters}")
  expect outcomes(edit desk) == expected
}

test "a reading at either end of the reach counts for its pace" {
  var desk = after_stop(70)
  (clock, verdict) =
    each(("03:30", "unclear"), ("03:31", "short"), ("03:40", "short"), ("03:41", "unclear"))
  desk.tell("RECEIPT T A1 {at(clock)} 80")
  expect outcomes(edit desk) == "80.00 {verdict}"
}

test "a purchase waits for the books" {
  var desk = after_fill(60)
  desk.tell("RECEIPT T A1 {at("03:20")} 250")
  expect desk.ask("PURCHASES T") is [line]
    and line.ends_with(" seen=0.00 missing=250.00 verdict=waiting")

  desk.drive()
  expect desk.ask("PURCHASES T")
    == ["{filled} receipts=A1 refills=1 paid=250.00 seen=200.00 missing=50.00 verdict=short"]
}

test "it waits if the truck has no tanks, no readings or no level" {
  var desk = Office()
  desk.drive(each(0..3) + 1)
  desk.tell("TRUCK U 2.5 40")
  if each(false, true) { desk.tell("TANK U main 0:0 60000:600") }
  for name in ["T", "U"] {
    desk.tell("RECEIPT {name} {name}1 2026-01-01T00:00:00Z 5")
    expect desk.ask("PURCHASES {name}") is [line] and line.ends_with("verdict=waiting")
  }

  expect desk.ask("PURCHASES V") fails Rejection.missing
}

test "it isn't short while a slow refill waits, though the books were closed hours later" {
  var desk = Office()
  desk.drive()
  desk.marks = :level
  desk.park(240)
  desk.tell("RECEIPT T A1 {at("03:20")} 200")
  expect outcomes(edit desk) == "200.00 short"

  desk.pump(16, minutes: 20)
  expect desk.ask("STATUS T") is [_, rise] and field(rise, "from") < at("03:20")
  expect desk.ask("BALANCE T") is [books] and field(books, "to") > at("05:20")
  expect outcomes(edit desk) == "200.00 waiting"
}

test "a void receipt doesn't count" {
  var desk = after_fill()
  desk.tell("RECEIPT T C1 {at("03:20")} 2000")
  desk.tell("VOID T C1")
  desk.tell("RECEIPT T C2 {at("03:20")} 200")
  expect desk.ask("PURCHASES T")
    == ["{filled} receipts=C2 refills=1 paid=200.00 seen=200.00 missing=0.00 verdict=matched"]
}

test "the refills and the capacity are those of all the tanks" {
  var desk = Office()
  desk.tell("TANK T spare 0:0 20000:200")
  desk.fuel.push(50)
  desk.drive()
  desk.park(10)
  desk.read(10, 0, [200, 100])
  desk.park(10)
  desk.drive()
  (liters, rest) = each(("340.00", "40.00 verdict=matched"), ("340.01", "40.01 verdict=short"))
  desk.tell("RECEIPT T A1 {at("03:20")} {liters}")
  expect desk.ask("PURCHASES T") is [line]
    and line.ends_with(" refills=1,2 paid={liters} seen=300.00 missing={rest}")
}

test "no purchase is skipped, split or repeated between pages" {
  var desk = Office()
  for i in 0..2_100 {
    desk.tell("RECEIPT T A{i} {lines.timestamp(Moment.from_seconds(i * 3_601))} 5")
    desk.tell("RECEIPT T B{i} {lines.timestamp(Moment.from_seconds(i * 3_601 + 1_800))} 5")
  }

  expect desk.ask("PURCHASES T").size == 1_001
  expect desk.all_pages("PURCHASES T").map(line => field(line, "receipts"))
    == List.filled_by(2_100, i => "A{i},B{i}")
  expect field(desk.ask("SPENDING T")[0], "paid") == "21000.00"
}

// Open road, and then parked until `clock` on the next day.
fn in_workshop(clock: Str) -> Office {
  var desk = just_parked(0)
  desk.park_until(clock)
  desk
}

test "a parked truck's purchase is short after exactly a day, which closes no books" {
  var desk = in_workshop("04:59")
  desk.tell("RECEIPT T A1 {at("05:00")} 250")
  expect outcomes(edit desk) == "250.00 waiting"
  expect field(desk.ask("SPENDING T")[0], "waiting") == "250.00"
  balance = desk.ask("BALANCE T")

  desk.park(1)
  short = "purchase from=2026-09-21T05:00:00Z to=2026-09-21T05:00:00Z receipts=A1 refills= paid=250.00 seen=0.00 missing=250.00 verdict=short"
  expect desk.ask("PURCHASES T") == [short]
  expect desk.ask("SPENDING T") == [
    "spending paid=250.00 seen=0.00 waiting=0.00 matched=0.00 unclear=0.00 short=250.00 extra=0.00",
  ]
  expect desk.ask("EVENTS T").is_empty()
  expect desk.ask("BALANCE T") == balance and field(balance[0], "to") == at("03:00")

  desk.drive()
  expect desk.ask("PURCHASES T") == [short]
}

test "after a day, a receipt with no fill is matched up to 5% of the capacity" {
  var desk = in_workshop("05:00")
  (liters, expected) = each(("30", "30.00 matched"), ("30.01", "30.01 short"))
  desk.tell("RECEIPT T A1 {at("05:00")} {liters}")
  expect outcomes(edit desk) == expected
}

test "each purchase's day counts from its own end" {
  var desk = in_workshop("05:29")
  for i, clock in ["05:00", "05:30", "12:00"] { desk.tell("RECEIPT T A{i} {at(clock)} 100") }

  expect outcomes(edit desk) == "200.00 waiting, 100.00 waiting"
  desk.park(1)
  expect outcomes(edit desk) == "200.00 short, 100.00 waiting"
}

test "a refill that was posted gets its verdict after a day" {
  var desk = after_fill(0)
  desk.drive(100, speed: 90)
  desk.park_until("03:21")
  (paid, verdict) = each((200, "matched"), (250, "short"), (0, "extra"))
  if paid > 0 { desk.tell("RECEIPT T A1 {at("03:20")} {paid}") }
  expect field(desk.ask("BALANCE T")[0], "to") == at("05:06")
  expect desk.ask("PURCHASES T") is [line]
    and line.ends_with(
      " refills=1 paid={paid}.00 seen=200.00 missing={paid - 200}.00 verdict=waiting"
    )

  desk.park(1)
  expect outcomes(edit desk) == "{paid - 200}.00 {verdict}"
}

test "after a day, a small receipt is unclear if its reach has both driving and standing" {
  var desk = in_workshop("05:00")
  (clock, verdict) = each(("03:10", "unclear"), ("03:40", "short"))
  desk.tell("RECEIPT T A1 {at(clock)} 120")
  expect outcomes(edit desk) == "120.00 {verdict}"
}

test "a truck that has never moved gets verdicts after a day" {
  var desk = Office()
  desk.park_until("05:00")
  desk.tell("RECEIPT T A1 {at("00:20")} 250")
  desk.tell("RECEIPT T A2 {at("02:00")} 250")
  expect outcomes(edit desk) == "250.00 unclear, 250.00 short"
}

test "a day of readings isn't enough if a tank has no level" {
  var desk = Office()
  desk.tell("TANK T spare 0:0 20000:200")
  desk.fuel.push(50)
  for _ in 0..900 {
    desk.read(1, 0, [0, 100])
    desk.read(1, 0, [0, -100])
  }

  desk.tell("RECEIPT T A1 {at("02:00")} {each(5, 250)}")
  expect desk.ask("STATUS T").map(line => field(line, "tanks")) == ["main"]
  expect outcomes(edit desk).ends_with(" waiting")
}

test "a gap that's no event yet makes the purchases near it unclear, as it does once it's posted" {
  var desk = just_parked(240)
  desk.go_silent(30 * 60, each(0, 250))

  // After one reading, no level has settled since the gap.
  desk.park(each(1, 10))
  for i, clock in ["05:00", "06:40", "12:00"] { desk.tell("RECEIPT T A{i} {at(clock)} 250") }

  expect desk.ask("EVENTS T").is_empty()
  expect outcomes(edit desk) == "250.00 short, 250.00 unclear, 250.00 unclear"
  desk.drive()
  expect outcomes(edit desk) == "250.00 short, 250.00 unclear, 250.00 unclear"
}

test "a gap doesn't hold back a purchase that comes well after it" {
  var desk = just_parked(30)
  desk.go_silent(20, 0)
  desk.park_until("05:00")
  desk.tell("RECEIPT T A1 {at("03:40")} 250")
  desk.tell("RECEIPT T A2 {at("05:00")} 250")
  expect outcomes(edit desk) == "250.00 unclear, 250.00 short"
}

test "a fill isn't short if no level has settled in the day since" {
  var desk = just_parked(60)
  desk.read(1, 0, [200])
  for _ in 0..750 {
    desk.read(1, 0, [40])
    desk.read(1, 0, [-40])
  }

  desk.tell("RECEIPT T A1 {at("04:05")} 200")
  expect desk.ask("STATUS T").size == 1 and outcomes(edit desk) == "200.00 unclear"
}

test "after a day, a purchase still waits for a pending rise, and not for a pending fall" {
  var desk = just_parked(60)
  (is_rise, verdict) = each((true, "waiting"), (false, "short"))
  if is_rise { desk.stop_to_fill(200) } else { desk.stop_to_siphon(100, wait: 10) }
  desk.park_until("09:00")
  desk.tell("RECEIPT T A1 {at("04:20")} 200")
  desk.tell("RECEIPT T A2 {at("08:00")} 200")
  expect outcomes(edit desk) == "200.00 {verdict}, 200.00 short"
}

test "a purchase between two rises at one stop waits, since they'll be one refill" {
  var desk = just_parked(60)
  desk.stop_to_fill(100)
  desk.park(240)
  desk.stop_to_fill(100)
  desk.park_until("07:00")
  desk.tell("RECEIPT T A1 {at("06:30")} 200")
  expect outcomes(edit desk) == "200.00 waiting"
  desk.drive()
  expect outcomes(edit desk) == "0.00 matched"
}

test "it waits too if they only join once a fall between them is found to end a slope" {
  var desk = just_parked(0)
  desk.read(1, 0, [100])
  desk.park(60)
  desk.stop_to_fill(50)
  desk.park(240)
  desk.stop_to_siphon(25, wait: 10)
  desk.stop_to_fill(35)
  desk.park_until("07:00")
  desk.tell("RECEIPT T A1 {at("06:30")} 200")
  expect desk.ask("STATUS T").map(line => line.contains(" kind=fall ")).has(true)
  expect outcomes(edit desk) == "200.00 waiting"
  desk.drive()
  expect desk.ask("PURCHASES T") is [line] and line.contains(" receipts=A1 refills=1 ")
}

// A stop that's too quick to settle a level, and is followed by slow road and a day parked.
fn Office.top_up_and_park(edit self, liters: Liters) {
  @pump(liters, minutes: 2)
  @drive(10, speed: 30)
  @park_until("07:00")
}

test "a purchase waits for a quick top-up that only level ground will find" {
  var desk = just_parked(0)
  (liters, later) = each((Liters(110), "20.00 matched"), (Liters(80), "50.00 short"))
  desk.top_up_and_park(liters)
  desk.tell("RECEIPT T A1 {at("03:02")} 130")
  expect desk.ask("STATUS T").size == 1 and outcomes(edit desk) == "130.00 waiting"

  // The refill runs up to the level that it's checked against, and the books close 2 hours later.
  desk.drive(300)
  expect outcomes(edit desk) == later
}

test "it waits for that too if an earlier change or the engine could take up the liters" {
  var desk = just_parked(10)
  match each(0..3) {
    0 => desk.go_silent(20, 0)
    1 => desk.stop_to_fill(50)
    else => desk.drive(400, speed: 30)
  }

  desk.drive(90)
  paid_at = lines.timestamp(desk.time + 2m)
  desk.top_up_and_park(110)
  desk.park(6 * 60)
  desk.tell("RECEIPT T A1 {paid_at} 130")
  expect outcomes(edit desk) == "130.00 waiting"
  desk.drive(300)
  expect outcomes(edit desk).ends_with("20.00 matched")
}

test "it waits for that too if the books have never been checked on level ground" {
  var desk = Office()
  desk.park(170)
  desk.drive(10, speed: 30)
  desk.top_up_and_park(110)
  desk.tell("RECEIPT T A1 {at("03:02")} 130")
  expect outcomes(edit desk) == "130.00 waiting"
}

test "a quick stop doesn't hold it back if the level rose by no more than the noise" {
  var desk = just_parked(0)
  desk.top_up_and_park(each(-50, 0, 10))
  desk.tell("RECEIPT T A1 {at("03:02")} 130")
  expect outcomes(edit desk) == "130.00 short"
}

test "a slope in the workshop doesn't hold back a purchase whose reach is all standing" {
  var desk = just_parked(0)

  // A quick fill is pending, and begins at the level that the books were closed on.
  if each(false, true) {
    desk.pump(150, minutes: 2)
    desk.drive(10, speed: 30)
  }

  desk.top_up_and_park(50)
  desk.tell("RECEIPT T A1 {at("05:00")} 250")
  expect outcomes(edit desk) == "250.00 short"
}
