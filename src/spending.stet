// Adds up purchases.
import ./units { Liters }
import ./verdicts { Judged, Verdict }

// Each verdict's figure is what's missing from its purchases.
pub data Spending {
  paid: Liters,
  seen: Liters,
  waiting: Liters,
  matched: Liters,
  unclear: Liters,
  short: Liters,
  extra: Liters,
}

pub fn total(all: [Judged]) -> Spending {
  // **The totals.**
  claim result.paid - result.seen
    == result.waiting + result.matched + result.unclear + result.short + result.extra

  Spending {
    paid: all.sum(each => each.purchase.paid()),
    seen: all.sum(each => each.purchase.seen()),
    waiting: missing(all, :waiting),
    matched: missing(all, :matched),
    unclear: missing(all, :unclear),
    short: missing(all, :short),
    extra: missing(all, :extra),
  }
}

fn missing(all: [Judged], verdict: Verdict) -> Liters {
  all.sum(each => if each.verdict == verdict { each.purchase.missing() } else { 0 })
}
