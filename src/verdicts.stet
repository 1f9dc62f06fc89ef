// Judges a purchase, by comparing what was paid for with what the tanks showed.
import ./purchases { Purchase }
import ./reading { Reading }
import ./spans { Span, SpanSet }
import ./units { Liters }

// The books have to be closed this far past a purchase, since a refill can be posted late.
const time_to_close = 2h

// A parked truck's books may not close for weeks, so this much of its readings is enough too.
const longest_wait = 24h

const min_tolerance: Liters = 10

// In km/h. Nobody tops up between two readings that are this fast.
const fast_speed = 50

pub type Verdict = waiting | matched | unclear | short | extra

pub data Judged { purchase: Purchase, verdict: Verdict }

// What a truck's books can say about its purchases.
pub data Audit {
  capacity: Liters,   // of all the tanks
  books: List<Span>,  // each supply's, from opening to last closing, or empty if one has none
  doubts: SpanSet,    // the unobserved events and the adjustments
  latest_reading: Moment?,
  pending_rises: List<Span>,
  likely_rises: List<Span>,  // those that closing the books now would find
  pending_gaps: List<Span>,  // those that are no event yet, or that no level has shown yet
}

pub type Pace = standing | fast

// A quick top-up would have been seen if all the readings around it have the same pace.
pub fn pace(reading: Reading) -> Pace? {
  if not reading.without_drift().is_moving() { return :standing }
  if reading.speed >= fast_speed { :fast } else { none }
}

spec fn is_far(span: Span, purchase: Purchase) -> Bool {
  purchase.span.from - span.to > 30m or span.from - purchase.span.to > 30m
}

// `has_one_pace` says whether all the readings in a span do. It's only asked if that matters.
pub fn judge(purchase: Purchase, audit: Audit, has_one_pace: fn(Span) -> Bool) -> Verdict {
  // **No hasty blame.** A short purchase has closed books or is a day old, and has nothing in its
  // reach that could hide a refill.
  spec has_closed_books = every books in audit.books { books.to - purchase.span.to >= 2h }
  spec has_had_a_day = audit.latest_reading is some(time) and time - purchase.span.to >= 24h
  claim if result is :short {
    audit.books.size > 0
      and (every books in audit.books { purchase.span.from - books.from >= 30m })
      and (has_closed_books
        or (has_had_a_day and every gap in audit.pending_gaps { is_far(gap, purchase) }))
      and (every doubt: Span {
        if audit.doubts.covers(doubt) { is_far(doubt, purchase) }
      })
      and (every rise in audit.pending_rises { is_far(rise, purchase) })
  }

  // It's never for a small amount.
  spec unseen = purchase.paid() - purchase.seen()
  claim if result is :short { unseen > 10 and unseen * 20 > audit.capacity }
  claim if result is :extra { -unseen > 10 and -unseen * 20 > audit.capacity }
  claim if result is :matched {
    -10 <= unseen <= 10 or -audit.capacity <= unseen * 20 <= audit.capacity
  }

  // **A day is enough.** Nothing is judged sooner without closed books, and only a rise that could
  // be the missing fuel makes a purchase wait longer.
  spec is_due = audit.books.size > 0 and (has_closed_books or has_had_a_day)
  claim if not is_due { result is :waiting }
  claim if is_due and result is :waiting {
    unseen > 10
      and unseen * 20 > audit.capacity
      and ((any rise in audit.pending_rises { not is_far(rise, purchase) })
        or (any rise in audit.likely_rises { not is_far(rise, purchase) }))
  }

  is_closed = audit.books.all(books => books.to - purchase.span.to >= time_to_close)
  is_overdue = audit.latest_reading is some(time) and time - purchase.span.to >= longest_wait
  if audit.books.is_empty() or not (is_closed or is_overdue) { return :waiting }

  missing = purchase.missing()
  if missing.abs() * 20 <= audit.capacity or missing.abs() <= min_tolerance { return :matched }

  reach = purchase.reach()
  opened_late = audit.books.any(books => purchase.span.from - books.from < purchases.max_apart)
  if audit.doubts.touches(reach) or opened_late { return :unclear }

  could_be_top_up = purchase.refill_ids().is_empty() and purchase.paid() * 5 <= audit.capacity
  if could_be_top_up and not has_one_pace(reach) { return :unclear }
  if missing < 0 { return :extra }

  // The events so far say that it's short, but open books haven't posted all that happened.
  if not is_closed and audit.pending_gaps.any(gap => gap.touches(reach)) { return :unclear }

  // A slow rise is dated from the start of its stop, which can be before the books were closed.
  if audit.pending_rises.any(rise => rise.touches(reach)) { return :waiting }

  // A rise that no stop showed is dated from the last closing, and may be this purchase's top-up.
  may_be_topped_up = not is_closed and audit.likely_rises.any(rise => rise.touches(reach))
  if may_be_topped_up and not has_one_pace(reach) { :waiting } else { :short }
}

// **Closed books decide.** Once they're closed 2 hours past a purchase, its verdict doesn't depend
// on the latest reading, or on what's only looked at after a day.
pub proof fn closed_books_decide(purchase: Purchase, audit: Audit, has_one_pace: Bool) {
  require every books in audit.books { books.to - purchase.span.to >= 2h }

  spec without_day = Audit { ..audit, latest_reading: none, likely_rises: [], pending_gaps: [] }
  claim judge(purchase, audit, _ => has_one_pace) == judge(purchase, without_day, _ => has_one_pace)
}

// **No blame for a top-up.** With open books, a purchase whose reach could hide one isn't short
// while a likely rise touches that reach.
pub proof fn top_up_is_not_short(purchase: Purchase, audit: Audit) {
  require any books in audit.books { books.to - purchase.span.to < 2h }
  require any rise in audit.likely_rises { not is_far(rise, purchase) }
  claim judge(purchase, audit, _ => false) is not :short
}
