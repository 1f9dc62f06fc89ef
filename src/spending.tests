import random
import time
import ./lines
import ./office { Office, at, field }
import ./rejection { Rejection }

test "spending adds up the purchases that begin in a period" {
  var desk = Office()
  expect desk.ask("SPENDING U") fails Rejection.missing
  expect desk.ask("SPENDING T")
    == ["spending paid=0.00 seen=0.00 waiting=0.00 matched=0.00 unclear=0.00 short=0.00 extra=0.00"]

  desk.drive()
  desk.fill([200])
  desk.drive(60)
  desk.tell("RECEIPT T A1 {at("03:20")} 250")
  expect desk.ask("SPENDING T") == [
    "spending paid=250.00 seen=0.00 waiting=250.00 matched=0.00 unclear=0.00 short=0.00 extra=0.00",
  ]

  desk.drive(180 + 120)
  desk.fill([150])
  desk.drive()
  expect desk.ask("SPENDING T") == [
    "spending paid=250.00 seen=350.00 waiting=0.00 matched=0.00 unclear=0.00 short=50.00 extra=-150.00",
  ]
  expect desk.ask("SPENDING T {at("00:00")} {at("09:38")}") == [
    "spending paid=250.00 seen=200.00 waiting=0.00 matched=0.00 unclear=0.00 short=50.00 extra=0.00",
  ]
  expect desk.ask("SPENDING T {at("09:38")} {at("13:00")}") == [
    "spending paid=0.00 seen=150.00 waiting=0.00 matched=0.00 unclear=0.00 short=0.00 extra=-150.00",
  ]
}

fn liters(line: Str, name: Str) -> Liters {
  Liters.read(field(line, name)) else panic("it's an amount")
}

fn listed_in(all: [Text], name: Str) -> List<Text> {
  all
    .flat_map(line => field(line, name).split(',').map(each => "{each}"))
    .filter(each => not each.is_empty())
    .sorted()
}

// A drawn trip with receipts at any of its times, sent before or after their readings.
data Drawn { desk: Office, rng: random.Rng, gaps: List<(Moment, Moment)> = [], receipts: Int = 0 }

fn Drawn.go_on(edit self) {
  match @rng.below(7) {
    0 => @desk.park(@rng.below(200))
    1 => @desk.drive(1 + @rng.below(60), speed: 30)
    2 => {
      minutes = 10 + @rng.below(100)
      @gaps.push((@desk.time, @desk.time + 1m * (minutes + 1)))
      @desk.go_silent(minutes, 0)
      @desk.park(1)
    }
    3 => @desk.fill([Liters(-1) * @rng.below(60)])
    4 => @desk.mark = if @desk.mark.is_empty() { "level" } else { "" }
    else => @desk.drive(1 + @rng.below(200))
  }

  if @desk.fuel[0] < 300 {
    @desk.read(1 + @rng.below(200), 0, [Liters(1) * (100 + @rng.below(180))])
  }

  @receipts += 1
  paid_at = lines.timestamp(@desk.time + 1m * (@rng.below(400) - 300))
  @desk.tell("RECEIPT T R{@receipts} {paid_at} {1 + @rng.below(300)}")
  if @rng.below(5) == 0 { @desk.tell("VOID T R{1 + @rng.below(@receipts)}") }
}

test "all through a drawn trip, everything counts once, periods add up, and no gap is short" {
  set_time_limit(120s)
  var trip = Drawn { desk: Office(), rng: random.new(u32(each(0..60))) }
  for _ in 0..20 {
    trip.go_on()
    bought = trip.desk.ask("PURCHASES T")
    receipts = trip.desk.ask("RECEIPTS T").filter(line => field(line, "void") == "no")
    refills = trip.desk.ask("EVENTS T").filter(line => field(line, "kind") == "refill")
    expect listed_in(bought, "receipts") == listed_in(receipts, "number")
    expect listed_in(bought, "refills") == listed_in(refills, "id")

    whole = trip.desk.ask("SPENDING T")[0]
    expect liters(whole, "paid") == receipts.sum(line => liters(line, "liters"))
    expect liters(whole, "seen") == refills.sum(line => liters(line, "liters"))
    for verdict in Verdict.all {
      judged = bought.filter(line => field(line, "verdict") == verdict.name)
      expect liters(whole, verdict.name) == judged.sum(line => liters(line, "missing"))
    }

    cut = lines.timestamp(trip.desk.time - 1m * trip.rng.below(1_000))
    before = trip.desk.ask("SPENDING T 2026-01-01T00:00:00Z {cut}")[0]
    after = trip.desk.ask("SPENDING T {cut} 2027-01-01T00:00:00Z")[0]
    for name in ["paid", "seen", "waiting", "matched", "unclear", "short", "extra"] {
      expect liters(before, name) + liters(after, name) == liters(whole, name)
    }

    expect trip.desk.ask("PURCHASES T {cut}") == bought.filter(line => field(line, "from") >= cut)

    rises = trip.desk.ask("STATUS T").filter(line => line.contains(" kind=rise "))
    for line in bought.filter(line => field(line, "verdict") == "short") {
      for (from, to) in trip.gaps { expect not is_near(line, from, to) }

      for rise in rises {
        expect not is_near(line, moment(rise, "from"), moment(rise, "to"))
      }
    }
  }
}

fn moment(line: Str, name: Str) -> Moment {
  time.parse(field(line, name)) else panic("it's a time")
}

fn is_near(purchase: Str, from: Moment, to: Moment) -> Bool {
  from - moment(purchase, "to") <= 30m and moment(purchase, "from") - to <= 30m
}
