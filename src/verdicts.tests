import ./purchases { Item, Refill }
import ./reading { Engine }
import ./receipts { Paid, Receipt }
import ./units { Speed }

const noon = Moment.from_seconds(12 * 3600)

fn span(from: Duration, to: Duration) -> Span { Span { from: noon + from, to: noon + to } }

// A purchase at noon, with no refill if `seen` is 0.
fn bought(paid: Paid, seen: Liters) -> Purchase {
  var items: List<Item> = [:receipt(Receipt { number: "A1", time: noon, liters: paid })]
  if seen > 0 {
    items.push(:refill(Refill { id: 1, span: span(0s, 0s), liters: seen }))
  }

  Purchase { span: span(0s, 0s), items }
}

// Books that cover just enough to judge a purchase at noon.
fn clear(capacity: Liters = 600) -> Audit {
  Audit {
    capacity,
    books: [span(-30m, 2h)],
    doubts: SpanSet([]),
    latest_reading: noon + 2h,
    pending_rises: [],
    likely_rises: [],
    pending_gaps: [],
  }
}

// Books that were last closed before noon, and just enough readings to judge without them.
fn overdue() -> Audit {
  Audit { ..clear(), books: [span(-5h, -1h)], latest_reading: noon + 24h }
}

fn verdict(paid: Paid, seen: Liters, audit: Audit = clear()) -> Verdict {
  judge(bought(paid, seen), audit, _ => false)
}

test "a purchase waits until every supply's books are closed 2 hours past it" {
  expect verdict(200, 200) == :matched
  expect verdict(200, 200, Audit { ..clear(), books: [] }) == :waiting
  expect verdict(200, 200, Audit { ..clear(), books: [span(-1h, 3h), span(-1h, 2h - 1s)] })
    == :waiting
}

test "or until the latest reading is 24 hours past it, if every supply has books" {
  expect verdict(200, 200, overdue()) == :matched
  expect verdict(200, 200, Audit { ..overdue(), latest_reading: noon + 24h - 1s }) == :waiting
  expect verdict(200, 200, Audit { ..overdue(), books: [] }) == :waiting
}

test "it's matched within 5% of the capacity or 10 liters, either way" {
  expect verdict(each(170, 230), 200) == :matched
  expect verdict(230.01, 200) == :short and verdict(169.99, 200) == :extra
  expect verdict(230.01, 200, clear(600.19)) == :short
  expect verdict(each(40, 60), 50, clear(100)) == :matched
  expect verdict(60.01, 50, clear(100)) == :short and verdict(39.99, 50, clear(100)) == :extra
}

test "a doubt in its reach makes it unclear, unless it's matched" {
  audit = each(
    Audit { ..clear(), doubts: SpanSet([span(-5h, -30m)]) },
    Audit { ..clear(), doubts: SpanSet([span(30m, 5h)]) },
    Audit { ..clear(), doubts: SpanSet([span(-5h, 5h), span(-4h, -3h)]) },
    Audit { ..clear(), books: [span(-1h, 2h), span(1s - 30m, 2h)] },
  )
  expect verdict(each(100, 300), 200, audit) == :unclear and verdict(200, 200, audit) == :matched
}

test "a doubt just outside its reach doesn't" {
  doubts = SpanSet([span(-5h, -30m - 1s), span(30m + 1s, 5h)])
  expect verdict(300, 200, Audit { ..clear(), doubts }) == :short
}

test "a small purchase with no refill is unclear, unless the readings in its reach have one pace" {
  expect verdict(120, 0) == :unclear and verdict(120.01, 0) == :short and verdict(120, 20) == :short
  expect judge(bought(120, 0), clear(), reach => reach == span(-30m, 30m)) == :short
}

test "a pending rise in its reach holds back a short, and no other verdict" {
  audit = Audit { ..clear(), pending_rises: [span(30m, 5h)] }
  expect verdict(300, 200, audit) == :waiting
  expect verdict(200, 200, audit) == :matched and verdict(100, 200, audit) == :extra
  expect verdict(300, 200, Audit { ..clear(), pending_rises: [span(30m + 1s, 5h)] }) == :short
}

test "after a day, a pending gap in its reach makes a short unclear, and no other verdict" {
  audit = Audit { ..overdue(), pending_gaps: [each(span(-5h, -30m), span(30m, 5h))] }
  expect verdict(300, 200, audit) == :unclear
  expect verdict(200, 200, audit) == :matched and verdict(100, 200, audit) == :extra

  outside: List<Span> = [span(-5h, -30m - 1s), span(30m + 1s, 5h)]
  expect verdict(300, 200, Audit { ..overdue(), pending_gaps: outside }) == :short
}

test "after a day, a likely rise holds back a short whose reach could hide a top-up" {
  audit = Audit { ..overdue(), likely_rises: [span(30m, 24h)] }
  expect verdict(300, 200, audit) == :waiting
  expect verdict(200, 200, audit) == :matched and verdict(100, 200, audit) == :extra
  expect judge(bought(300, 200), audit, reach => reach == span(-30m, 30m)) == :short
  expect verdict(300, 200, Audit { ..overdue(), likely_rises: [span(30m + 1s, 24h)] }) == :short
}

test "with closed books, neither a day nor what it brings makes a difference" {
  all: List<Span> = [span(-5h, 24h)]
  audit = Audit { ..clear(), latest_reading: noon + 24h, likely_rises: all, pending_gaps: all }
  expect verdict(300, 200, audit) == :short
}

fn pace_at(speed: Speed, engine: Engine) -> Pace? {
  pace(Reading { time: noon, speed, engine, heights: [] })
}

expect pace_at(2, :on) == :standing and pace_at(10, :off) == :standing
expect pace_at(each(3, 49), :on) is none and pace_at(11, :off) is none
expect pace_at(50, each(:on, :off)) == :fast
