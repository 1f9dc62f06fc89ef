// Stretches of time, which include both of their ends.
import ./changes { Change }

pub data Span { from: Moment, to: Moment }

// The `from` and `to` that are reported for a change.
pub fn of_change(change: Change) -> Span { Span { from: change.before.from, to: change.after.to } }

pub fn Span.touches(self, other: Span) -> Bool { @from <= other.to and other.from <= @to }

// Spans that can be searched quickly. They're in order of `from`, and each is stretched to the
// latest `to` so far.
pub type SpanSet { stretched: List<Span> }

pub fn SpanSet.new(all: [Span]) -> SpanSet {
  var stretched = all.sorted_by(span => span.from)
  for i in 1..stretched.size { stretched[i].to = max(stretched[i].to, stretched[i - 1].to) }

  SpanSet { stretched }
}

pub fn SpanSet.touches(self, span: Span) -> Bool {
  begun = @stretched.partition_point(each => each.from <= span.to)
  begun > 0 and span.from <= @stretched[begun - 1].to
}
