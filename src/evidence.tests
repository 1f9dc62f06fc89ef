// The times and readings that come with a drop that no stop showed.
import random
import ./office { Office, field, liters_in, moment_in }
import ./units { Liters }

// The times of the readings that EVIDENCE gives for an event, from its `from` through its `to`.
fn Office.readings_across(edit self, event: Str) -> List<Moment> {
  found = @all_pages("EVIDENCE T {field(event, "id")}").filter(line => line.starts_with("reading "))
  found.map(line => moment_in(line, "time")).filter(each => each <= moment_in(event, "to"))
}

test "a drop from a leak on the road covers the time in which its liters went" {
  var desk = Office()
  desk.drive()
  desk.read(180, 60, [-72 - 60])
  desk.drive(300)
  [drop] = desk.ask("EVENTS T") else panic("there's one event")
  expect field(drop, "kind") == "drop" and liters_in(drop, "liters") == -24.97

  minutes = (moment_in(drop, "to") - moment_in(drop, "from")).seconds() / 60
  expect liters_in(drop, "before") - liters_in(drop, "after") - Liters(0.4) * minutes >= 12.97
  expect desk.readings_across(drop)
    == List.filled_by(minutes + 1, minute => moment_in(drop, "from") + 1m * minute)
}

// What leaked out in one minute of a trip, and what the engine burned.
data Minute { time: Moment, lost: Liters, burned: Liters }

test "wherever fuel leaks, each drop's times and levels show its liters, and begin with the leak" {
  set_time_limit(120s)
  var rng = random.new(u32(each(0..300))), desk = Office(), trip = List<Minute>()
  desk.fuel = [600]
  desk.marks = each(:unmarked, :level)
  desk.drive()
  began = desk.time
  leak = Liters.units(15 + rng.below(60))
  for stretch in 0..7 {
    speed = if stretch == 6 { 60 } else { [60, 60, 70, 30, 0][rng.below(5)] }
    burned = (Liters(0.4) * speed).div(60, :half_up)
    lost = if stretch < 6 and speed > 0 and rng.below(4) > 0 { leak } else { 0 }
    for _ in 0..if stretch == 6 { 300 } else { 5 + rng.below(50) } {
      desk.read(1, speed, [-burned - lost])
      trip.push(Minute { time: desk.time, lost, burned })
    }
  }

  for drop in desk.ask("EVENTS T") {
    (from, to, size) = (moment_in(drop, "from"), moment_in(drop, "to"), -liters_in(drop, "liters"))
    within = trip.filter(minute => from < minute.time <= to)
    shown = liters_in(drop, "before") - liters_in(drop, "after") - within.sum(each => each.burned)
    expect field(drop, "kind") == "drop" and from >= began - 15m
    expect within.sum(minute => minute.lost) >= size - 12 and shown >= size - 12
    expect desk.readings_across(drop).size == (to - from).seconds() / 60 + 1
  }
}
