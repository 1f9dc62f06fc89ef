// Stretches of time, which include both of their ends.
import ./changes { Change }

pub data Span { from: Moment, to: Moment }

// The `from` and `to` that are reported for a change.
pub fn of_change(change: Change) -> Span { Span { from: change.before.from, to: change.after.to } }

pub fn Span.touches(self, other: Span) -> Bool { @from <= other.to and other.from <= @to }

// Spans that can be searched quickly. They're in order of `from`, and each is stretched to the
// latest `to` so far.
pub type SpanSet { stretched: List<Span> }
  claim is_in_order(@stretched)

spec fn is_in_order(all: [Span]) -> Bool {
  every j in 0..all.size {
    every i in 0..j { all[i].from <= all[j].from and all[i].to <= all[j].to }
  }
}

// Whether all of `span` is within one of the set's.
pub spec fn SpanSet.covers(self, span: Span) -> Bool {
  any each in @stretched { each.from <= span.from and span.to <= each.to }
}

pub fn SpanSet.new(all: [Span]) -> SpanSet {
  claim every span in all { result.covers(span) }

  sorted = all.sorted_by(span => span.from)
  var stretched = List<Span>()
  for index, span in sorted {
    invariant stretched.size == index and is_in_order(stretched)
    invariant every i in 0..index {
      stretched[i].from == sorted[i].from and stretched[i].to >= sorted[i].to
    }

    stretched.push(Span { ..span, to: max(span.to, stretched.last()?.to else span.to) })
  }

  SpanSet { stretched }
}

pub fn SpanSet.touches(self, span: Span) -> Bool {
  claim every other: Span {
    if @covers(other) and other.from <= span.to and span.from <= other.to { result }
  }

  begun = @stretched.partition_point(each => each.from <= span.to)
  begun > 0 and span.from <= @stretched[begun - 1].to
}
