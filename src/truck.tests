import ./calibration { Point }
import ./units { Volume }

// A box whose sensor reads from 0 to 1,000.
fn box_tank(capacity: Volume) -> Calibration {
  points: List<Point> = [Point { height: 0, liters: 0 }, Point { height: 1000, liters: capacity }]
  Calibration.from_points(points) else panic("it's valid")
}

fn truck_with(tanks: [Str]) -> Truck {
  var truck = Truck(Rates { idle_per_hour: 2, per_100_km: 30 })
  for name in tanks { truck.add_tank(name, box_tank(200)) }

  truck
}

test "a tank can be sent again only with the same table" {
  var truck = truck_with(["left", "left"])
  expect truck.tanks.size == 1
  expect truck.add_tank("left", box_tank(201)) fails Rejection.conflict
}

test "a truck has at most eight tanks" {
  var truck = truck_with(["a", "b", "c", "d", "e", "f", "g", "h"])
  expect truck.add_tank("i", box_tank(200)) fails Rejection.full
}

test "links join up" {
  var truck = truck_with(["a", "b", "c", "d"])
  truck.link("d", "c")
  expect truck.tanks.map(tank => tank.group) == [0, 1, 2, 2]
  truck.link("d", "a")
  expect truck.tanks.map(tank => tank.group) == [0, 1, 0, 0]
  expect truck.link("a", "e") fails Rejection.missing
}
