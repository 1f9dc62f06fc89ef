// The times and readings that come with a drop that no stop showed.
import time
import ./office { Office, field, liters_in }
import ./units { Liters }

fn moment(line: Str, name: Str) -> Moment {
  time.parse(field(line, name)) else panic("it's a time")
}

// The times of the readings that EVIDENCE gives for an event, from its `from` through its `to`.
fn Office.readings_across(edit self, event: Str) -> List<Moment> {
  found = @all_pages("EVIDENCE T {field(event, "id")}").filter(line => line.starts_with("reading "))
  found.map(line => moment(line, "time")).filter(each => each <= moment(event, "to"))
}

test "a drop from a leak on the road covers the time in which its liters went" {
  var desk = Office()
  desk.drive()
  desk.read(180, 60, [-72 - 60])
  desk.drive(300)
  [drop] = desk.ask("EVENTS T") else panic("there's one event")
  expect field(drop, "kind") == "drop" and liters_in(drop, "liters") == -24.97

  minutes = (moment(drop, "to") - moment(drop, "from")).seconds() / 60
  expect liters_in(drop, "before") - liters_in(drop, "after") - Liters(0.4) * minutes >= 12.97
  expect desk.readings_across(drop)
    == List.filled_by(minutes + 1, minute => moment(drop, "from") + 1m * minute)
}
