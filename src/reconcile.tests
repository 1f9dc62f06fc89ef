import ./samples { cruising, in_yard, parked, tank }

fn check(level: Level) -> Check {
  Check { level, fuel: level.liters, is_on_level_ground: level.ground is not :unknown }
}

// A change that was spotted at a stop after `km`.
fn step(from: Liters, to: Liters, km: Int = 0) -> Change {
  Change { before: parked(from, km), after: parked(to, km), liters: to - from }
}

fn gap(from: Liters, to: Liters) -> Change {
  Change { ..step(from, to), after: parked(to, gaps: 1) }
}

fn outcome(from: Level, pending: [Change], to: Level) -> Text {
  closing = reconcile(tank, check(from), pending, to)
  parts = closing.changes.map(change => ", {change.kind().name} {change.liters}")
  "burned {closing.consumption}{parts.join("")}"
}

test "a fall that the engine can explain is consumption" {
  expect outcome(in_yard(300), [], in_yard(255, km: 100)) == "burned 45.00"
  expect outcome(in_yard(300), [], in_yard(234, km: 100)) == "burned 50.00"
  expect outcome(in_yard(300), [], in_yard(233, km: 100)) == "burned 40.00, drop -27.00"
}

test "a drop is reported as far as it hasn't recovered" {
  drop = [step(300, 240)]
  expect outcome(in_yard(300), drop, in_yard(200, km: 100)) == "burned 40.00, drop -60.00"
  expect outcome(in_yard(300), drop, in_yard(230, km: 100)) == "burned 40.00, drop -30.00"
  expect outcome(in_yard(300), drop, in_yard(250, km: 100)) == "burned 50.00"
}

test "a long drive before a drop doesn't hide it" {
  expect outcome(in_yard(400), [step(80, 50, km: 800)], in_yard(50, km: 800))
    == "burned 320.00, drop -30.00"
}

test "of two drops, only the one that recovers is taken back" {
  lasting_first = [step(300, 240), step(240, 210, km: 10)]
  expect outcome(in_yard(300), lasting_first, in_yard(232, km: 20)) == "burned 8.00, drop -60.00"
  lasting_second = [step(300, 270), step(296, 236, km: 10)]
  expect outcome(in_yard(300), lasting_second, in_yard(232, km: 20)) == "burned 8.00, drop -60.00"
}

test "a drop that recovers isn't kept alive by a later rise that was a slope too" {
  pending = [step(100, 300), step(300, 270), step(300, 350)]
  expect outcome(in_yard(100), pending, in_yard(300)) == "burned 0.00, refill 200.00"
}

test "a refill doesn't hide a drop" {
  pending = [step(100, 350), step(350, 300)]
  expect outcome(in_yard(100), pending, in_yard(300)) == "burned 0.00, refill 250.00, drop -50.00"
}

test "a refill that a slope exaggerated is corrected, and leaves no drop" {
  expect outcome(in_yard(100), [step(100, 330)], in_yard(300)) == "burned 0.00, refill 200.00"
  expect outcome(in_yard(100), [step(100, 190), step(190, 160)], in_yard(100)) == "burned 0.00"
}

test "what's left over goes to a gap, and never to a drop" {
  expect outcome(in_yard(300), [gap(300, 250)], in_yard(200, gaps: 1))
    == "burned 0.00, unobserved -100.00"
  expect outcome(in_yard(300), [step(300, 260), gap(260, 300)], in_yard(300, gaps: 1))
    == "burned 0.00, unobserved 0.00"
}

test "a first level that was on a slope is adjusted" {
  expect outcome(parked(340), [], in_yard(300)) == "burned 0.00, adjustment -40.00"
  expect outcome(parked(340), [step(300, 270)], in_yard(300)) == "burned 0.00, adjustment -40.00"
}

test "a rise is a refill only if the truck stopped" {
  expect outcome(in_yard(200), [], in_yard(240, km: 10)) == "burned 4.00, refill 44.00"
  expect outcome(cruising(200, km: 10), [], cruising(240, km: 20))
    == "burned 4.00, adjustment 44.00"
}

test "if the books agree, a drop is at most the refill that could make up for it, plus the noise" {
  // The second stop is on a slope that adds 45 liters, which nothing else shows.
  small = [step(300, 315), step(360, 300, km: 1)]
  expect outcome(in_yard(300), small, in_yard(299.6, km: 1))
    == "burned 0.40, refill 23.00, drop -23.00"
  large = [step(300, 360), step(360, 300, km: 1)]
  expect outcome(in_yard(300), large, in_yard(299.6, km: 1))
    == "burned 0.40, refill 60.00, drop -60.00"
}

// A change at a stop that came after one gap.
fn step_after_gap(from: Liters, to: Liters) -> Change {
  Change { before: parked(from, gaps: 1), after: parked(to, gaps: 1), liters: to - from }
}

test "if the books agree, a fall in a gap makes up for no drop" {
  pending = [gap(300, 260), step_after_gap(360, 300)]
  expect not outcome(in_yard(300), pending, in_yard(300, gaps: 1)).contains("drop")
}

test "a refill that makes up for both a drop and a gap hides neither" {
  pending = [step(300, 240), gap(240, 200), step_after_gap(200, 300)]
  expect outcome(in_yard(300), pending, in_yard(300, gaps: 1))
    == "burned 0.00, drop -60.00, unobserved -40.00, refill 100.00"
}

test "of two gaps, the first keeps what was seen across it, and the second takes the rest" {
  second = Change { before: parked(250, gaps: 1), after: parked(240, gaps: 2), liters: -10 }
  expect outcome(in_yard(300), [gap(300, 250), second], in_yard(220, gaps: 2))
    == "burned 0.00, unobserved -50.00, unobserved -30.00"
}
