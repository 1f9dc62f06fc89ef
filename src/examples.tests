// Whole trips whose answers are checked to the hundredth. Each begins and ends on open road.
import ./office { Marks, Office, at, field, just_parked }
import ./units { Liters }

test "a spare tank that isn't linked has its own books, and a noise of 5 liters" {
  var desk = Office()
  desk.tell("TANK T spare 0:0 10000:100")
  desk.fuel.push(80)
  (taken, events, end): (Liters, List<Text>, Str) =
    each((8, ["spare drop -8.00"], "72.00"), (4, [], "80.00"))
  desk.drive()
  desk.park(10)
  desk.read(1, 0, [0, -taken])
  desk.park(10)
  desk.drive(300)
  expect desk.fields("EVENTS T", ["tanks", "kind", "liters"]) == events
  expect desk.fields("BALANCE T", ["tanks", "consumption", "end"])
    == ["main 189.60 208.00", "spare 0.00 {end}"]
}

test "a quick fill of under a tenth of the capacity is no event, and its purchase is unclear" {
  var desk = Office()
  desk.drive()
  desk.drive(180, speed: 40)
  desk.buy(40, minutes: 3)
  expect desk.final_events().is_empty()
  expect desk.fields("PURCHASES T", ["seen", "verdict"]) == ["0.00 unclear"]
}

pub fn top_up_then_siphoning() -> Office {
  var desk = Office()
  desk.drive()
  desk.drive(120, speed: 40)
  desk.buy(80, minutes: 3)
  desk.drive(30, speed: 40)
  desk.park(10)
  desk.siphon(50, minutes: 2)
  desk.park(10)
  desk
}

test "a top-up becomes pending with the fall after it, and both are then reported" {
  var desk = top_up_then_siphoning()
  pending = desk.ask("STATUS T")[1..].map(line => "{field(line, "kind")} {field(line, "liters")}")
  expect pending == ["rise 80.00", "fall -50.00"]
  expect desk.fields("PURCHASES T", ["verdict"]) == ["waiting"]
  expect desk.final_events() == ["refill 80.00", "drop -50.00"]
  expect desk.fields("PURCHASES T", ["verdict"]) == ["matched"]
}

test "a sensor that reads 0 for 15 minutes is no event, or for 5 on marked level ground" {
  var desk = Office()
  (marks, minutes): (Marks, Int) = each((:unmarked, 15), (:level, 5))
  desk.marks = marks
  desk.drive()
  desk.park(10)
  desk.tilt = -desk.fuel[0]
  desk.park(minutes)
  desk.tilt = 0
  desk.park(10)
  expect desk.final_events().is_empty()
}

test "ten hours of idling are consumption" {
  var desk = Office()
  desk.drive()
  desk.is_idling = true
  desk.park(600)
  expect desk.final_events().is_empty()
  expect desk.fields("BALANCE T", ["consumption", "unexplained", "end"]) == ["214.60 0.00 183.00"]
}

test "a small leak on each side of a gap goes to the gap" {
  var desk = Office()
  desk.drive()
  desk.read(30, 60, [-12 - 10])
  desk.go_silent(20, -8)
  desk.read(30, 60, [-12 - 10])
  expect desk.final_events() == ["unobserved -25.40"]
}

pub fn lean_then_fill() -> Office {
  var desk = just_parked(10)
  desk.lean(-50, minutes: 2)
  desk.park(10)
  desk.drive(5, speed: 20)
  desk.park(2)
  desk.buy(200, minutes: 10)
  desk.park(10)
  desk
}

test "a fill just after a lean is measured from the readings between them" {
  var desk = lean_then_fill()
  expect desk.final_events() == ["refill 200.04"]
}

pub fn leak_on_road() -> Office {
  var desk = Office()
  desk.drive()
  desk.read(180, 60, [-72 - 60])
  desk
}

test "a leak on the road is a drop from where the books began to be short" {
  var desk = leak_on_road()
  expect desk.final_events() == ["drop -24.97"]
  expect desk.fields("EVENTS T", ["from", "to"]) == ["{at("03:07")} {at("04:48")}"]
}
