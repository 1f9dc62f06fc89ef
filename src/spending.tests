import random
import ./lines
import ./office { Office, at, draw, field, liters_in, moment_in }
import ./rejection { Rejection }

test "spending adds up the purchases that begin in a period" {
  var desk = Office()
  expect desk.ask("SPENDING U") fails Rejection.missing
  expect desk.ask("SPENDING T")
    == ["spending paid=0.00 seen=0.00 waiting=0.00 matched=0.00 unclear=0.00 short=0.00 extra=0.00"]

  desk.drive()
  desk.stop_to_fill(200)
  desk.drive(60)
  desk.tell("RECEIPT T A1 {at("03:20")} 250")
  expect desk.ask("SPENDING T") == [
    "spending paid=250.00 seen=0.00 waiting=250.00 matched=0.00 unclear=0.00 short=0.00 extra=0.00",
  ]

  desk.drive(180 + 120)
  desk.stop_to_fill(150)
  desk.drive()
  expect desk.ask("SPENDING T") == [
    "spending paid=250.00 seen=350.00 waiting=0.00 matched=0.00 unclear=0.00 short=50.00 extra=-150.00",
  ]
  expect desk.ask("SPENDING T {at("00:00")} {at("09:38")}") == [
    "spending paid=250.00 seen=200.00 waiting=0.00 matched=0.00 unclear=0.00 short=50.00 extra=0.00",
  ]
  expect desk.ask("SPENDING T {at("09:38")} {at("13:00")}") == [
    "spending paid=0.00 seen=150.00 waiting=0.00 matched=0.00 unclear=0.00 short=0.00 extra=-150.00",
  ]
}

fn listed_in(all: [Text], name: Str) -> List<Text> {
  all
    .flat_map(line => field(line, name).split(',').map(each => "{each}"))
    .filter(each => not each.is_empty())
    .sorted()
}

// A drawn trip with receipts at any of its times, sent before or after their readings.
data Drawn {
  desk: Office,
  rng: random.Rng,
  gaps: List<(Moment, Moment)> = [],
  fills: List<(Moment, Moment)> = [],  // with the levels on each side
  top_ups: List<(Moment, Liters)> = [],
  receipts: Int = 0,
}

fn Drawn.go_on(edit self) {
  match @rng.below(7) {
    0 => @desk.park(@rng.below(200))
    1 => @desk.drive(1 + @rng.below(60), speed: 30)
    2 => {
      minutes = 10 + @rng.below(100)
      @gaps.push((@desk.time, @desk.time + 1m * (minutes + 1)))
      @desk.go_silent(minutes, 0)
      @desk.park(1)
    }
    3 => @desk.stop_to_siphon(draw(edit @rng, 0, 59), wait: 10)
    4 => @desk.marks = if @desk.marks is :unmarked { :level } else { :unmarked }
    else => @desk.drive(1 + @rng.below(200))
  }

  if @desk.fuel[0] < 300 {
    began = @desk.time
    minutes = 1 + @rng.below(200)
    @desk.pump(draw(edit @rng, 100, 279), minutes)
    @fills.push((began - 5m, @desk.time + 5m))
  }

  @receipts += 1
  paid_at = lines.timestamp(@desk.time + 1m * (@rng.below(400) - 300))
  @desk.tell("RECEIPT T R{@receipts} {paid_at} {1 + @rng.below(300)}")
  if @rng.below(5) == 0 { @desk.tell("VOID T R{1 + @rng.below(@receipts)}") }
}

test "all through a drawn trip, everything counts once, periods add up, and no gap is short" {
  set_time_limit(120s)
  var trip = Drawn { desk: Office(), rng: random.new(u32(each(0..60))) }
  for _ in 0..20 {
    trip.go_on()
    bought = trip.desk.ask("PURCHASES T")
    receipts = trip.desk.ask("RECEIPTS T").filter(line => field(line, "void") == "no")
    refills = trip.desk.ask("EVENTS T").filter(line => field(line, "kind") == "refill")
    expect listed_in(bought, "receipts") == listed_in(receipts, "number")
    expect listed_in(bought, "refills") == listed_in(refills, "id")

    whole = trip.desk.ask("SPENDING T")[0]
    expect liters_in(whole, "paid") == receipts.sum(line => liters_in(line, "liters"))
    expect liters_in(whole, "seen") == refills.sum(line => liters_in(line, "liters"))
    for verdict in Verdict.all {
      judged = bought.filter(line => field(line, "verdict") == verdict.name)
      expect liters_in(whole, verdict.name) == judged.sum(line => liters_in(line, "missing"))
    }

    cut = lines.timestamp(trip.desk.time - 1m * trip.rng.below(1_000))
    before = trip.desk.ask("SPENDING T 2026-01-01T00:00:00Z {cut}")[0]
    after = trip.desk.ask("SPENDING T {cut} 2027-01-01T00:00:00Z")[0]
    for name in ["paid", "seen", "waiting", "matched", "unclear", "short", "extra"] {
      expect liters_in(before, name) + liters_in(after, name) == liters_in(whole, name)
    }

    expect trip.desk.ask("PURCHASES T {cut}") == bought.filter(line => field(line, "from") >= cut)

    rises = trip.desk.ask("STATUS T").filter(line => line.contains(" kind=rise "))
    for line in bought.filter(line => field(line, "verdict") == "short") {
      for (from, to) in trip.gaps { expect not is_near(line, from, to) }

      for rise in rises {
        expect not is_near(line, moment_in(rise, "from"), moment_in(rise, "to"))
      }
    }
  }
}

fn is_near(purchase: Str, from: Moment, to: Moment) -> Bool {
  from - moment_in(purchase, "to") <= 30m and moment_in(purchase, "from") - to <= 30m
}

// The verdict by README.md's five rules, from the other replies and the events so far.
fn plain_verdict(edit desk: Office, purchase: Str) -> Verdict {
  books = desk.ask("BALANCE T").first() else return :waiting
  if not is_closed(books, purchase) and desk.time < moment_in(purchase, "to") + 24h {
    return :waiting
  }

  missing = liters_in(purchase, "missing")
  if -30 <= missing <= 30 { return :matched }

  has_doubt = desk.ask("EVENTS T").any(event => {
    field(event, "kind") is "unobserved" | "adjustment"
      and is_near(purchase, moment_in(event, "from"), moment_in(event, "to"))
  })

  if has_doubt or moment_in(purchase, "from") - 30m < moment_in(books, "from") { return :unclear }
  is_small = field(purchase, "refills").is_empty() and liters_in(purchase, "paid") <= 120
  if is_small and not is_steady(edit desk, purchase) { return :unclear }
  if missing > 0 { :short } else { :extra }
}

fn is_closed(books: Str, purchase: Str) -> Bool {
  moment_in(books, "to") >= moment_in(purchase, "to") + 2h
}

// Whether the readings in a purchase's reach are all parked, or all on the open road.
fn is_steady(edit desk: Office, purchase: Str) -> Bool {
  speeds = desk.all_pages("READINGS T")
    .filter(line => is_near(purchase, moment_in(line, "time"), moment_in(line, "time")))
    .map(line => field(line, "speed"))
  speeds.all(speed => speed == "0") or speeds.all(speed => speed == "60")
}

// Ends the trip on unmarked ground that closes no books, with a receipt for each thing that
// happens.
fn Drawn.go_to_workshop(edit self) {
  @desk.marks = :unmarked
  for i in 0..6 {
    match @rng.below(6) {
      0 => {
        @fills.push((@desk.time + 5m, @desk.time + 25m))
        @desk.stop_to_fill((580 - @desk.fuel[0]).div(2, :down))
      }
      1 => {
        @desk.drive(5, speed: 30)
        amount = min(580 - @desk.fuel[0], draw(edit @rng, 0, 119))
        @desk.pump(amount, minutes: 2)
        @top_ups.push((@desk.time, amount))
        @desk.drive(10, speed: 30)
      }
      2 => {
        @gaps.push((@desk.time, @desk.time + 21m))
        @desk.go_silent(20, 0)
        @desk.park(1)
      }
      3 => @desk.stop_to_siphon(draw(edit @rng, 0, 29), wait: 10)
      else => @desk.park(40)
    }

    @desk.tell("RECEIPT T W{i} {lines.timestamp(@desk.time - 10m)} {1 + @rng.below(300)}")
    @desk.park(@rng.below(120))
  }

  @desk.park(20 * 60 + @rng.below(5 * 60))
}

test "after a drawn day in a workshop, verdicts follow the five rules, except for a hasty short" {
  set_time_limit(120s)
  var trip = Drawn { desk: Office(), rng: random.new(u32(each(0..150))) }
  for _ in 0..4 { trip.go_on() }

  trip.go_to_workshop()
  status = trip.desk.ask("STATUS T")

  // What the same truck's refills turn out to be, once it's on level ground.
  var later = copy trip.desk
  later.marks = :level
  later.park(15)
  found = later.ask("EVENTS T {trip.desk.ask("EVENTS T").size + 1}")

  for line in trip.desk.ask("PURCHASES T") {
    verdict = Verdict.from_name(field(line, "verdict")) else panic("it's a verdict")
    plain = plain_verdict(edit trip.desk, line)
    if plain is not :short {
      expect verdict == plain
      continue
    }

    has_gap = status.any(change => is_kind_near(change, "unobserved", line))
    has_rise = status.any(change => is_kind_near(change, "rise", line))

    // In books that were never checked on level ground, a top-up is an adjustment.
    has_refill = found.any(event => {
      is_kind_near(event, "refill", line)
        or (is_kind_near(event, "adjustment", line) and liters_in(event, "liters") > 12)
    })

    could_hide = not is_steady(edit trip.desk, line)

    // A top-up that makes up for a fall is its recovery, and never a refill.
    has_top_up = trip.top_ups.any(((end, amount)) => amount > 60 and is_near(line, end, end))
      and not status.any(change => change.contains(" kind=fall "))
    if has_gap {
      expect verdict == :unclear
    } else if has_rise or (has_refill and could_hide) or has_top_up {
      expect verdict == :waiting
    } else if has_refill
        or trip.fills.any(((from, to)) => is_near(line, from, to))
        or (could_hide and not trip.top_ups.is_empty()) {
      // No reply shows a rise that seems to be a recovery, or a top-up that goes to another event.
      expect verdict is :short | :waiting
    } else {
      expect verdict == :short
    }

    if verdict is :short {
      for (from, to) in trip.gaps { expect not is_near(line, from, to) }
    }
  }
}

fn is_kind_near(change: Str, kind: Str, purchase: Str) -> Bool {
  change.contains(" kind={kind} ")
    and is_near(purchase, moment_in(change, "from"), moment_in(change, "to"))
}
