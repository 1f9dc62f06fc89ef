type Minute = Int where 0 <= it <= 12

fn between(ends: (Minute, Minute)) -> Span {
  Span {
    from: Moment.from_seconds(min(ends.0, ends.1) * 60),
    to: Moment.from_seconds(max(ends.0, ends.1) * 60),
  }
}

expect between((1, 3)).touches(between(each((0, 1), (2, 2), (3, 4), (0, 4))))
expect not between((1, 3)).touches(between(each((0, 0), (4, 5))))

test "a set touches what any of its spans does" (
  all: List<(Minute, Minute)>,
  one: (Minute, Minute),
) {
  known = all.map(ends => between(ends))
  expect SpanSet(known).touches(between(one)) == known.any(span => span.touches(between(one)))
}
