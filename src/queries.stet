// The requests that only read.
import ./lines
import ./protocol { Query }
import ./state { State }

const page_size = 1_000

// Returns the lines of the reply.
pub fn run(state: State, query: Query) -> List<Text> {
  match query {
    :readings(name, from) => {
      truck = state.truck(name)
      rows = state.readings.all().under(name).from((name, from)).limit(page_size + 1).values()
      page(rows, row => [lines.reading(truck, row)], row => lines.timestamp(row.time))
    }
    :levels(name, from) => {
      _ = state.truck(name)
      rows = state.levels.all().under(name).from((name, from)).limit(page_size + 1).values()
      page(
        rows,
        row => row.reports.map(report => lines.level(report)),
        row => lines.timestamp(row.time),
      )
    }
    :events(name, from) => {
      _ = state.truck(name)
      rows = state.events.all().under(name).from((name, from)).limit(page_size + 1).values()
      page(rows, row => [lines.event(row)], row => "{row.id}")
    }
  }
}

// `rows` has one more than a page if there's a next page.
fn page<T>(rows: [T], show: fn(T) -> List<Text>, cursor: fn(T) -> Text) -> List<Text> {
  var reply = rows.first_items(page_size).flat_map(row => show(row))
  if rows.get(page_size) is some(next) { reply.push(lines.more(cursor(next))) }

  reply
}
