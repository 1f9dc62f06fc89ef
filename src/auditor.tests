import ./samples { cruising, in_yard, parked, tank }

// Returns each change that's posted, with the position of the level that it's posted at.
fn posted(levels: [Level]) -> List<Text> {
  var auditor = Auditor(levels[0]), found = List<Text>()
  for index in 1..levels.size {
    verdict = auditor.add_level(tank, levels[index]) else continue
    for change in verdict.closing.changes {
      found.push("{index}: {change.kind().name} {change.liters}")
    }
  }

  found
}

// A level every 10 km from 300 liters at the usual burn, each off by one of these amounts.
fn road(errors: [Int]) -> List<Level> {
  List.filled_by(
    errors.size,
    i => cruising(Liters.units((296 - 4 * i + errors[i]) * 100), km: 10 + 10 * i),
  )
}

fn times(count: Size, error: Int) -> List<Int> { List.filled(count, error) }

test "a drop on marked ground is posted at its third level" {
  expect posted([in_yard(300), in_yard(250), in_yard(250), in_yard(250), in_yard(250)])
    == ["3: drop -50.00"]
  expect posted([in_yard(300), in_yard(250), in_yard(250), in_yard(300), in_yard(300)]) == []
}

test "a drop on unknown ground waits for 100 km of open road" {
  night = [in_yard(300), parked(300), parked(250)]
  expect posted(night + List.filled(40, parked(250))) == []
  expect posted(night + road(times(12, -50))) == ["12: drop -50.00"]
}

test "a fast climb of 90 km is no drop" {
  expect posted([in_yard(300)] + road(times(9, -50) + times(20, 0))) == []
}

test "a descent and then a climb don't add up to a change" {
  expect posted([in_yard(300)] + road(times(6, 50) + times(9, -50) + times(20, 0))) == []
}

test "a climb doesn't make a drop larger" {
  expect posted([in_yard(300)] + road(times(2, -50) + times(8, -90) + times(20, -50)))
    == ["10: drop -50.00"]
}

test "a short descent doesn't make a drop smaller" {
  night = [in_yard(300), parked(300), parked(240)]
  expect posted(night + road(times(3, -35) + times(20, -60))) == ["12: drop -60.00"]
}

test "a drop that was seen to recover doesn't come back after a gap" {
  morning = [in_yard(100), parked(100), parked(300), parked(260), in_yard(299.6, km: 1)]
  evening = List.filled(4, in_yard(200, km: 1, gaps: 1))
  expect posted(morning[..] + evening) == ["7: refill 200.00", "7: unobserved -99.60"]
}

test "books that begin on a descent don't end in a drop" {
  expect posted(road(times(4, 50) + times(20, 0))) == ["10: adjustment -50.00"]
}

test "the cleaned level leaves out a slope" {
  var auditor = Auditor(in_yard(300))
  _ = auditor.add_level(tank, parked(250, km: 10))
  expect auditor.cleaned == 295
  _ = auditor.add_level(tank, parked(340, km: 20))
  expect auditor.cleaned == 300
}

test "a truck that never finds level ground gets its books, and no blame" {
  levels = [
    in_yard(400),
    parked(400),
    parked(350),
    parked(30, km: 800),
    parked(400, km: 800),
    parked(80, km: 1600),
    parked(400, km: 1600),
    parked(200, km: 2100),
  ]
  expect posted(levels) == ["7: adjustment -50.00", "7: refill 370.00", "7: refill 320.00"]
}

test "pending changes don't pile up without limit" {
  expect posted(List.filled_by(52, i => parked(300, gaps: i))).size == 51
}

test "levels that disagree make the wait longer, up to 150 km" {
  night = [in_yard(300), parked(300), parked(240)]
  rolling = List.filled_by(20, i => if i % 2 == 0 { -60 } else { -100 })
  expect posted(night + road(rolling)) == ["17: drop -60.00"]
}
