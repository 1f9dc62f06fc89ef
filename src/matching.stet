// Works out a truck's purchases and their verdicts from what's stored. They're never saved, so they
// always follow what's known now.
import ./purchases { Refill }
import ./spans { Span, SpanSet }
import ./state { NumberedEvent, State }
import ./truck { Truck }
import ./units { Liters, Name }
import ./verdicts { Audit, Judged }

// Returns the purchases that begin at or after `from`, and before any `to`. They're oldest first,
// and there are no more than any `limit`.
pub fn purchases_in(
  state: State,
  name: Name,
  from: Moment,
  to: Moment? = none,
  limit: Size? = none,
) -> List<Judged> {
  known = state.truck(name)

  // Whatever ends before this can't join those purchases, or touch their reach.
  earliest = from - purchases.max_apart
  receipts = state.receipts.all().under(name).from((name, earliest)).values()
  var refills = List<Refill>(), doubts = List<Span>()
  for row in state.events.all().under(name) {
    NumberedEvent { id, event, .. } = row.value()
    span = spans.of_change(event.change)
    if span.to < earliest { continue }
    match event.change.kind() {
      :refill => refills.push(Refill { id, span, liters: event.change.liters })
      :unobserved | :adjustment => doubts.push(span)
      :drop => {}
    }
  }

  audit = Audit {
    capacity: known.tanks.sum(tank => Liters(tank.calibration.capacity())),
    books: books(state, name, known) else [],
    doubts: SpanSet(doubts),
    latest_reading: known.latest?.time,
    pending_rises: known.supplies
      .flat_map(each => each.pending_rises())
      .map(rise => spans.of_change(rise)),
    likely_rises: known.supplies
      .flat_map(each => each.likely_rises())
      .map(rise => spans.of_change(rise)),
    pending_gaps: pending_gaps(known),
  }

  wanted = purchases.group(receipts, refills).filter(each => each.begins_in(from, to))
  wanted.first_items(limit else wanted.size).map(purchase => Judged {
    purchase,
    verdict: verdicts.judge(purchase, audit, reach => has_one_pace(state, name, reach)),
  })
}

// When each supply's books were opened and last closed. Returns none if some haven't opened.
fn books(state: State, name: Name, known: Truck) -> List<Span>? {
  var all = List<Span>()
  for each in known.supplies {
    opening = try state.first_statement(name, each.name)
    all.push(Span { from: opening.time, to: try each.auditor?.check.level.to })
  }

  all
}

// A gap isn't pending until a level settles after it, so all since the latest level counts too.
fn pending_gaps(known: Truck) -> List<Span> {
  latest = known.latest else return []
  var all = List<Span>()
  for each in known.supplies {
    auditor = each.auditor else continue
    for change in each.pending() {
      if change.kind() is :unobserved { all.push(spans.of_change(change)) }
    }

    all.push(Span { from: auditor.latest_level().from, to: latest.time })
  }

  all
}

fn has_one_pace(state: State, name: Name, reach: Span) -> Bool {
  var shared: verdicts.Pace? = none
  for row in state.readings.all().from((name, reach.from)).through((name, reach.to)) {
    pace = row.read(reading => verdicts.pace(reading)) else return false
    if pace != (shared else pace) { return false }
    shared = pace
  }

  true
}
