// The tests in this folder ask what becomes of a change that's seen within one stop, by where the
// truck drives before and after. This is the truck that they start with.
import ../office { Marks, Office }

// A truck with 500 liters and no readings yet. Its events have to be right to within the noise, by
// the end of 180 minutes of open road.
pub fn new_truck(marks: Marks = :unmarked) -> Office {
  var desk = Office()
  desk.is_direct = true
  desk.fuel = [500]
  desk.marks = marks
  desk.margin = 12
  desk.last_road = 180
  desk
}

pub fn on_road(marks: Marks = :unmarked) -> Office {
  var desk = new_truck(marks)
  desk.drive()
  desk
}
