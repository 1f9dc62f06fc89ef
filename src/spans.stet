// Stretches of time, which include both of their ends.
import ./changes { Change }

pub data Span { from: Moment, to: Moment }

// The `from` and `to` that are reported for a change.
pub fn of_change(change: Change) -> Span { Span { from: change.before.from, to: change.after.to } }

pub fn Span.touches(self, other: Span) -> Bool { @from <= other.to and other.from <= @to }
