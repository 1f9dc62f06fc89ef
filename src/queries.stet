// The requests that only read.
import ./lines
import ./protocol { Query }
import ./reading { Reading }
import ./rejection { Rejection }
import ./state { State }
import ./supply { Event, LevelReport }
import ./truck { Truck }
import ./units { Name }

const page_size = 1_000

// Returns the lines of the reply.
pub fn run(state: State, query: Query) -> List<Text> {
  match query {
    :readings(name, from) => {
      known = state.truck(name)
      rows = state.readings.all().under(name).from((name, from)).limit(page_size + 1).values()
      reading_page(known, rows)
    }
    :levels(name, from) => {
      _ = state.truck(name)
      rows = state.levels.all().under(name).from((name, from)).limit(page_size + 1).values()
      page(
        rows,
        row => row.reports.map(report => lines.level(report)),
        row => lines.timestamp(row.time),
      )
    }
    :events(name, from) => {
      _ = state.truck(name)
      rows = state.events.all().under(name).from((name, from)).limit(page_size + 1).values()
      page(rows, row => [lines.event(row)], row => "{row.id}")
    }
    :evidence(name, id, from) => evidence(state, name, id, from)
    :status(name) => status(state.truck(name))
  }
}

// The event, the readings from the level before it through the level after it, and then those of
// the level that confirmed it.
fn evidence(state: State, name: Name, id: Int, from: Moment) -> List<Text> {
  row = state.events.get((name, id)) else fail Rejection.missing
  Event { change, check, .. } = row.event
  during = state.readings.all()
    .from((name, max(from, change.before.from)))
    .through((name, change.after.to))
  later = state.readings.all()
    .after((name, change.after.to))
    .from((name, max(from, check.from)))
    .through((name, check.to))
  rows = during.limit(page_size + 1).values() + later.limit(page_size + 1).values()
  [lines.event(row)] + reading_page(state.truck(name), rows)
}

fn status(known: Truck) -> List<Text> {
  var reply = List<Text>()
  for each_supply in known.supplies {
    auditor = each_supply.auditor else continue
    reply.push(lines.level(LevelReport {
      supply: each_supply.name,
      settled: auditor.latest_level(),
      cleaned: auditor.cleaned,
    }))

    for change in auditor.pending { reply.push(lines.pending(each_supply.name, change)) }
  }

  reply
}

fn reading_page(known: Truck, rows: [Reading]) -> List<Text> {
  page(rows, row => [lines.reading(known, row)], row => lines.timestamp(row.time))
}

// `rows` has more than a page if there's a next page.
fn page<T>(rows: [T], show: fn(T) -> List<Text>, cursor: fn(T) -> Text) -> List<Text> {
  var reply = rows.first_items(page_size).flat_map(row => show(row))
  if rows.get(page_size) is some(next) { reply.push(lines.more(cursor(next))) }

  reply
}
