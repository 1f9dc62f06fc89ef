// The stored data, and the rules that every change to it has to follow.
import server/saved_state
import server/store
import ./odometer { Rates }
import ./reading { Reading }
import ./receipts { Receipt }
import ./rejection { Rejection }
import ./supply { Event, LevelReport, Statement }
import ./truck { Truck }
import ./units { Name }

const max_trucks = 10_000

// For each truck, counting the void ones. That's over 25 a day for ten years.
const max_receipts = 100_000

// Readings have to be in order, so one with a wild date would shut out all those after it.
const max_time_ahead = 1h

// The levels that settled at one reading.
pub data Levels { time: Moment, reports: List<LevelReport> }

pub data NumberedEvent { truck: Name, id: Int, event: Event }

// What one reading added to the levels and the events.
pub data News { levels: List<LevelReport> = [], events: List<NumberedEvent> = [] }

// A receipt's truck, time and number.
pub type ReceiptKey = (Name, Moment, Text)

pub data ReceiptIndexes { number: store.Index<Name> }

pub ReceiptIndexes is store.Indexes<ReceiptKey, Receipt> {
  fn add_keys(edit self, _key: ReceiptKey, receipt: Receipt) { @number.add_unique(receipt.number) }
}

pub type State {
  trucks: store.Table<Name, Truck> = store.Table(max_rows: max_trucks),
  pub readonly readings: store.Table<(Name, Moment), Reading, store.OnDisk> = store.Table(),
  pub readonly levels: store.Table<(Name, Moment), Levels, store.OnDisk> = store.Table(),
  // Each truck's events are numbered from 1.
  pub readonly events: store.Table<(Name, Int), NumberedEvent, store.OnDisk> = store.Table(),
  // These are found by truck, supply and time.
  pub readonly statements: store.Table<(Name, Text, Moment), Statement, store.OnDisk> =
    store.Table(),
  pub readonly receipts: store.Table<ReceiptKey, Receipt, store.OnDisk, ReceiptIndexes> =
    store.Table(),
}

pub State is store.Tables

pub const database = saved_state.Database<State>.new()

pub State is saved_state.Stored {
  // This runs after every change, and nothing is saved if a rule is broken.
  fn rules(before: State, after: State, edit tx: saved_state.Tx) {
    readings_are_fixed = after.readings.all_old_rows(before.readings, _ => false)
    tx.guard_rule("a reading is never changed or removed", readings_are_fixed)

    reports_are_fixed = after.levels.all_old_rows(before.levels, _ => false)
      and after.events.all_old_rows(before.events, _ => false)
      and after.statements.all_old_rows(before.statements, _ => false)
    tx.guard_rule("a report is never changed or removed", reports_are_fixed)

    events_match = after.events.totals_match(
      before.events,
      key: row => row.truck,
      amount: row => row.event.change.liters.units,
      totals: after.trucks,
      totals_before: before.trucks,
      total: each => each.posted_liters().units,
    )
    tx.guard_rule("a truck's events add up to the changes in its books", events_match)

    receipts_are_fixed = after.receipts.all_changes(before.receipts, (_, was, now) => {
      earlier = was else return true
      now == Receipt { ..earlier, is_void: true }
    })

    tx.guard_rule("a receipt is never removed, and only changes to void", receipts_are_fixed)
  }
}

pub fn State.new() -> State { State {} }

// Adding the same truck again does nothing, so that a client can retry.
pub fn State.add_truck(edit self, name: Name, rates: Rates) {
  if @trucks.get(name) is some(known) {
    if known.rates != rates { fail Rejection.conflict }
    return
  }

  if @trucks.size() >= max_trucks { fail Rejection.full }
  @trucks.insert(name, Truck(rates))
}

pub fn State.truck(self, name: Name) -> Truck { @trucks.get(name) else fail Rejection.missing }

pub fn State.truck_to_edit(edit self, name: Name) -> edit Truck fails Rejection {
  edit found = @trucks.get_to_edit(name) else fail Rejection.missing
  found
}

// A supply's books as they were opened.
pub fn State.first_statement(self, name: Name, tanks: Text) -> Statement? {
  @statements.all().under((name, tanks)).limit(1).values().first()
}

// Adding the same reading again does nothing, so that a client can retry.
pub fn State.add_reading(edit self, name: Name, reading: Reading, now: Moment) -> News {
  if reading.time > now + max_time_ahead { fail Rejection.future }
  if @readings.get((name, reading.time)) is some(known) {
    if known != reading { fail Rejection.conflict }
    return News {}
  }

  findings = @truck_to_edit(name).add_reading(reading)
  @readings.insert((name, reading.time), reading)
  if not findings.levels.is_empty() {
    @levels.insert((name, reading.time), Levels { time: reading.time, reports: findings.levels })
  }

  for statement in findings.statements {
    @statements.insert((name, statement.supply, statement.time), statement)
  }

  var news = News { levels: findings.levels }
  for event in findings.events {
    latest = @events.all().under(name).reversed().limit(1).values().first()
    numbered = NumberedEvent { truck: name, id: (latest?.id else 0) + 1, event }
    @events.insert((name, numbered.id), numbered)
    news.events.push(numbered)
  }

  news
}

// Adding the same receipt again does nothing, even if it has since been voided.
pub fn State.add_receipt(edit self, name: Name, receipt: Receipt, now: Moment) {
  // **Receipts** change nothing else.
  claim identical(self, State { ..old self, receipts: @receipts })

  if receipt.time > now + max_time_ahead { fail Rejection.future }
  if not @trucks.has(name) { fail Rejection.missing }
  key: ReceiptKey = (name, receipt.time, receipt.number)
  if @receipts.find(it => it.number, receipt.number) is some((known_key, known)) {
    if known_key != key or known.liters != receipt.liters { fail Rejection.conflict }
    return
  }

  if @receipts.count_under(name) >= max_receipts { fail Rejection.full }
  @receipts.insert(key, receipt)
}

pub fn State.void_receipt(edit self, name: Name, number: Name) {
  claim identical(self, State { ..old self, receipts: @receipts })

  (key, known) = @receipts.find(it => it.number, number) else fail Rejection.missing
  if key.0 != name { fail Rejection.missing }
  @receipts.put(key, Receipt { ..known, is_void: true })
}
