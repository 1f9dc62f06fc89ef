// The lines of a reply. Each is a word that says what it is, and then its fields as NAME=VALUE.
import time
import ./changes { Change }
import ./purchases { Purchase }
import ./reading { Reading }
import ./receipts { Receipt }
import ./spending { Spending }
import ./state { NumberedEvent }
import ./supply { LevelReport, Statement }
import ./truck { Truck }
import ./verdicts { Verdict }

pub fn timestamp(moment: Moment) -> Text { time.Timestamp.of(moment).text() }

pub fn reading(truck: Truck, row: Reading) -> Text {
  amounts = truck.liters_in_tanks(row) catch _ { panic("a saved reading fits its truck's tables") }
  fields: List<Text> = [
    "time={timestamp(row.time)}",
    "speed={row.speed}",
    "engine={row.engine.name}",
    "ground={row.mark.name}",
    "heights={row.heights.map(height => "{height}").join(",")}",
    "liters={amounts.map(amount => "{amount}").join(",")}",
  ]
  "reading {fields.join(" ")}"
}

pub fn level(report: LevelReport) -> Text {
  fields: List<Text> = [
    "tanks={report.supply}",
    "time={timestamp(report.settled.to)}",
    "cleaned={report.cleaned}",
    "settled={report.settled.liters}",
    "ground={report.settled.ground.name}",
  ]
  "level {fields.join(" ")}"
}

pub fn event(row: NumberedEvent) -> Text {
  fields: List<Text> = [
    "id={row.id}",
    "tanks={row.event.supply}",
    "kind={row.event.change.kind().name}",
    change_fields(row.event.change),
    "checked={timestamp(row.event.check.to)}",
  ]
  "event {fields.join(" ")}"
}

// A pending change isn't called a drop or a refill, since a slope may yet explain it.
pub fn pending(tanks: Str, change: Change) -> Text {
  seen = if change.kind() is :unobserved {
    "unobserved"
  } else if change.liters < 0 {
    "fall"
  } else {
    "rise"
  }

  "pending tanks={tanks} kind={seen} {change_fields(change)}"
}

fn change_fields(change: Change) -> Text {
  fields: List<Text> = [
    "liters={change.liters}",
    "from={timestamp(change.before.from)}",
    "to={timestamp(change.after.to)}",
    "before={change.before.liters}",
    "after={change.after.liters}",
  ]
  fields.join(" ")
}

pub fn balance(opening: Statement, closing: Statement) -> Text {
  books = closing.books.since(opening.books)
  fields: List<Text> = [
    "tanks={closing.supply}",
    "from={timestamp(opening.time)}",
    "to={timestamp(closing.time)}",
    "start={books.start}",
    "refills={books.refills}",
    "consumption={books.consumption}",
    "unexplained={books.unexplained()}",
    "end={books.end}",
    "drops={books.drops}",
    "unobserved={books.unobserved}",
    "adjustments={books.adjustments}",
  ]
  "balance {fields.join(" ")}"
}

pub fn receipt(row: Receipt) -> Text {
  fields: List<Text> = [
    "number={row.number}",
    "time={timestamp(row.time)}",
    "liters={row.liters}",
    "void={if row.is_void { "yes" } else { "no" }}",
  ]
  "receipt {fields.join(" ")}"
}

pub fn purchase(row: Purchase, verdict: Verdict) -> Text {
  fields: List<Text> = [
    "from={timestamp(row.span.from)}",
    "to={timestamp(row.span.to)}",
    "receipts={row.receipt_numbers().map(number => "{number}").join(",")}",
    "refills={row.refill_ids().map(id => "{id}").join(",")}",
    "paid={row.paid()}",
    "seen={row.seen()}",
    "missing={row.missing()}",
    "verdict={verdict.name}",
  ]
  "purchase {fields.join(" ")}"
}

pub fn spending(totals: Spending) -> Text {
  fields: List<Text> = [
    "paid={totals.paid}",
    "seen={totals.seen}",
    "waiting={totals.waiting}",
    "matched={totals.matched}",
    "unclear={totals.unclear}",
    "short={totals.short}",
    "extra={totals.extra}",
  ]
  "spending {fields.join(" ")}"
}

// Ends a page that isn't the last. The client repeats its request with this as the last argument.
pub fn more(cursor: Str) -> Text { "more from={cursor}" }
