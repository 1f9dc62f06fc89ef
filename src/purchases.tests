// Times are drawn in steps of 10 minutes, or a second later, so that many are just 30 minutes
// apart.
type Step = Int where 0 <= it <= 40
type Length = Int where 0 <= it <= 12

type Drawn = receipt(Step, Bool) | void(Step) | refill(Step, Bool, Length)

fn time_at(step: Int, is_later: Bool = false) -> Moment {
  Moment.from_seconds(step * 600 + if is_later { 1 } else { 0 })
}

// A purchase as the office sees it.
data Listed {
  from: Moment,
  to: Moment,
  numbers: List<Name>,
  ids: List<Int>,
  paid: Liters,
  seen: Liters,
}

fn listed(purchase: Purchase) -> Listed {
  Listed {
    from: purchase.span.from,
    to: purchase.span.to,
    numbers: purchase.receipt_numbers(),
    ids: purchase.refill_ids(),
    paid: purchase.paid(),
    seen: purchase.seen(),
  }
}

// Labels each receipt and refill, and gives any two that are close the same label, until that
// changes nothing.
fn model(receipts: [Receipt], refills: [Refill]) -> List<Listed> {
  valid = receipts.filter(each => not each.is_void).sorted_by(each => (each.time, each.number[..]))
  times =
    valid.map(each => (each.time, each.time)) + refills.map(each => (each.span.from, each.span.to))
  everything = List.filled_by(times.size, i => i)
  var labels = copy everything, before = List<Int>()
  while labels != before {
    before = labels
    for i in everything {
      for j in everything {
        if times[i].0 - times[j].1 <= 30m and times[j].0 - times[i].1 <= 30m {
          labels[i] = min(labels[i], labels[j])
        }
      }
    }
  }

  found = everything.filter(i => labels[i] == i).map(label => {
    members = everything.filter(i => labels[i] == label)
    paid = members.filter_map(i => valid.get(i))
    seen = members.filter_map(i => refills.get(i - valid.size))
    Listed {
      from: members.map(i => times[i].0).sorted()[0],
      to: members.map(i => times[i].1).sorted()[members.size - 1],
      numbers: paid.map(each => each.number),
      ids: seen.map(each => each.id),
      paid: paid.sum(each => Liters(each.liters)),
      seen: seen.sum(each => each.liters),
    }
  })

  found.sorted_by(each => each.from)
}

test "purchases are those of a slow model, in whatever order things come" (all: List<Drawn>) {
  var receipts = List<Receipt>(), refills = List<Refill>()
  for index, drawn in all {
    number = Name.of("R{index}") else panic("it's a name")
    match drawn {
      :receipt(step, is_later) =>
        receipts.push(Receipt { number, time: time_at(step, is_later), liters: 70.01 })
      :void(step) =>
        receipts.push(Receipt { number, time: time_at(step), liters: 9, is_void: true })
      :refill(step, is_later, length) => refills.push(Refill {
        id: index + 1,
        span: Span { from: time_at(step, is_later), to: time_at(step + length, is_later) },
        liters: 50,
      })
    }
  }

  expected = model(receipts, refills)
  expect group(receipts, refills).map(each => listed(each)) == expected
  expect group(receipts.reversed(), refills.reversed()).map(each => listed(each)) == expected
}

test "a long refill joins what's near its end, though a receipt came in between" {
  long = Refill { id: 1, span: Span { from: time_at(0), to: time_at(12) }, liters: 200 }
  early = Receipt { number: "B", time: time_at(1), liters: 120 }
  late = Receipt { number: "A", time: time_at(15), liters: 80 }
  expect group([late, early], [long]) is [one]
    and one.receipt_numbers() == ["B", "A"]
    and one.span == Span { from: time_at(0), to: time_at(15) }
  expect group([Receipt { ..late, time: late.time + 1s }, early], [long]).size == 2
}
