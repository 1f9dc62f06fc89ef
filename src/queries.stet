// The requests that only read.
import ./lines
import ./matching
import ./protocol { Period, Query }
import ./reading { Reading }
import ./rejection { Rejection }
import ./spending
import ./state { State }
import ./supply { Event, LevelReport, Statement }
import ./truck { Truck }
import ./units { Name }

const page_size = 1_000

// Returns the lines of the reply.
pub fn run(state: State, query: Query) -> List<Text> {
  match query {
    :readings(name, from) => {
      known = state.truck(name)
      rows = state.readings.all().under(name).from((name, from)).limit(page_size + 1).values()
      reading_page(known, rows)
    }
    :levels(name, from) => {
      _ = state.truck(name)
      rows = state.levels.all().under(name).from((name, from)).limit(page_size + 1).values()
      page(
        rows,
        row => row.reports.map(report => lines.level(report)),
        row => lines.timestamp(row.time),
      )
    }
    :events(name, from) => {
      _ = state.truck(name)
      rows = state.events.all().under(name).from((name, from)).limit(page_size + 1).values()
      page(rows, row => [lines.event(row)], row => "{row.id}")
    }
    :evidence(name, id, from) => evidence(state, name, id, from)
    :status(name) => status(state.truck(name))
    :balance(name, period) =>
      state.truck(name).supplies.filter_map(each => balance(state, name, each.name, period))
    :receipts(name, from, number) => {
      _ = state.truck(name)
      first = (name, from, number else "")
      rows = state.receipts.all().under(name).from(first).limit(page_size + 1).values()
      page(rows, row => [lines.receipt(row)], row => "{lines.timestamp(row.time)},{row.number}")
    }
    :purchases(name, from) => page(
      matching.purchases_in(state, name, from, limit: page_size + 1),
      row => [lines.purchase(row.purchase, row.verdict)],
      row => lines.timestamp(row.purchase.span.from),
    )
    :spending(name, period) => {
      found = matching.purchases_in(state, name, period?.from else Moment.epoch(), period?.to)
      [lines.spending(spending.total(found))]
    }
  }
}

// The event, the readings from the level before it through the level after it, and then those of
// the level that confirmed it.
fn evidence(state: State, name: Name, id: Int, from: Moment) -> List<Text> {
  row = state.events.get((name, id)) else fail Rejection.missing
  Event { change, check, .. } = row.event
  during = state.readings.all()
    .from((name, max(from, change.before.from)))
    .through((name, change.after.to))
  later = state.readings.all()
    .after((name, change.after.to))
    .from((name, max(from, check.from)))
    .through((name, check.to))
  rows = during.limit(page_size + 1).values() + later.limit(page_size + 1).values()
  [lines.event(row)] + reading_page(state.truck(name), rows)
}

fn status(known: Truck) -> List<Text> {
  var reply = List<Text>()
  for each_supply in known.supplies {
    auditor = each_supply.auditor else continue
    reply.push(lines.level(LevelReport {
      supply: each_supply.name,
      settled: auditor.latest_level(),
      cleaned: auditor.cleaned,
    }))

    for change in each_supply.pending() { reply.push(lines.pending(each_supply.name, change)) }
  }

  reply
}

// Each end of the period moves back to the last time that the books were closed, so that the
// balances of periods that meet add up. Returns none if the books hadn't opened by its end.
fn balance(state: State, name: Name, tanks: Text, period: Period?) -> Text? {
  closing = try last_statement(state, name, tanks, period?.to)
  opening = if period is some(span)
      and last_statement(state, name, tanks, span.from) is some(found) {
    found
  } else {
    state.first_statement(name, tanks) else panic("books that were closed had been opened")
  }

  lines.balance(opening, closing)
}

fn last_statement(state: State, name: Name, tanks: Text, by: Moment?) -> Statement? {
  var walk = state.statements.all().under((name, tanks))
  if by is some(time) { walk = walk.through((name, tanks, time)) }
  walk.reversed().limit(1).values().first()
}

fn reading_page(known: Truck, rows: [Reading]) -> List<Text> {
  page(rows, row => [lines.reading(known, row)], row => lines.timestamp(row.time))
}

// `rows` has more than a page if there's a next page.
fn page<T>(rows: [T], show: fn(T) -> List<Text>, cursor: fn(T) -> Text) -> List<Text> {
  var reply = rows.first_items(page_size).flat_map(row => show(row))
  if rows.get(page_size) is some(next) { reply.push(lines.more(cursor(next))) }

  reply
}
