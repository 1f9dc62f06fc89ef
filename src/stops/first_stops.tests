// At a truck's first stop, the books can't yet show whether it's on a slope.
import ./helpers { new_truck }
import ../changes

test "the end of a marked slope at a truck's first stop is an adjustment" {
  var desk = new_truck(:by_tilt)
  desk.crawl(each(0, 20), hill: 40)
  desk.park(30, tilt: 40)
  desk.park(each(5, 30), tilt: 0)
  desk.ends_with([(:adjustment, -40)])
}

test "a siphoning at a truck's first stop is a drop, on unmarked or level ground" {
  var desk = new_truck(each(:unmarked, :by_tilt))
  desk.stop_to_siphon()
  desk.ends_with([(:drop, -60)])
}

test "a fall from a slope to level ground is a drop after a stop, a marked level or 100 km" {
  var desk = new_truck()
  match each(0..3) {
    0 => {
      desk.park(10)
      desk.crawl(10)
    }
    1 => {
      desk.park(10)
      desk.park_on_level_ground(5)
    }
    else => desk.drive()
  }

  desk.marks = :by_tilt
  desk.park(30, tilt: 1)
  desk.tilt = 0
  desk.siphon(60, minutes: 1)
  desk.park(30)
  expect changes.total(desk.posted(), :drop) == -61
}
