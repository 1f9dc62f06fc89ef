// Judges a purchase, by comparing what was paid for with what the tanks showed.
import ./purchases { Purchase }
import ./reading { Reading }
import ./spans { Span, SpanSet }
import ./units { Liters }

// The books have to be closed this far past a purchase, since a refill can be posted late.
const time_to_close = 2h

const min_tolerance: Liters = 10

// In km/h. Nobody tops up between two readings that are this fast.
const fast_speed = 50

pub type Verdict = waiting | matched | unclear | short | extra

pub data Judged { purchase: Purchase, verdict: Verdict }

// What a truck's books can say about its purchases.
pub data Audit {
  capacity: Liters,   // of all the tanks
  books: List<Span>,  // each supply's, from opening to last closing, or empty if one has none
  doubts: SpanSet,    // the unobserved events and the adjustments
  pending_rises: List<Span>,
}

pub type Pace = standing | fast

// A quick top-up would have been seen if all the readings around it have the same pace.
pub fn pace(reading: Reading) -> Pace? {
  if not reading.without_drift().is_moving() { return :standing }
  if reading.speed >= fast_speed { :fast } else { none }
}

// `has_one_pace` says whether all the readings in a span do. It's only asked if that matters.
pub fn judge(purchase: Purchase, audit: Audit, has_one_pace: fn(Span) -> Bool) -> Verdict {
  is_closed = audit.books.all(books => books.to - purchase.span.to >= time_to_close)
  if audit.books.is_empty() or not is_closed { return :waiting }

  missing = purchase.missing()
  if missing.abs() * 20 <= audit.capacity or missing.abs() <= min_tolerance { return :matched }

  reach = purchase.reach()
  if audit.doubts.touches(reach) or audit.books.any(books => reach.from < books.from) {
    return :unclear
  }

  could_be_top_up = purchase.refill_ids().is_empty() and purchase.paid() * 5 <= audit.capacity
  if could_be_top_up and not has_one_pace(reach) { return :unclear }
  if missing < 0 { return :extra }

  // A slow rise is dated from the start of its stop, which can be before the books were closed.
  if audit.pending_rises.any(rise => rise.touches(reach)) { :waiting } else { :short }
}
