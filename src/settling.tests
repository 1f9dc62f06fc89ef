import ./odometer { Rates }
import ./units { Speed }

// Its noise is 8 liters.
const tank = Gauge { capacity: 400, rates: Rates { idle_per_hour: 0, per_100_km: 50 } }

data Sample { second: Int, speed: Speed, liters: Liters, mark: Mark = :unmarked }

fn settle(samples: [Sample]) -> List<Level> {
  var settler = Settler {}, totals = Odometer {}, levels = List<Level>()
  readings = samples.map(sample => Reading {
    time: Moment.from_seconds(sample.second),
    speed: sample.speed,
    engine: :on,
    heights: [],
    mark: sample.mark,
  })

  for index, reading in readings {
    if index > 0 { totals.advance(readings[index - 1], reading) }
    if settler.add(tank, reading, totals, samples[index].liters) is some(level) {
      levels.push(level)
    }
  }

  levels
}

fn each_minute(speed: Speed, amounts: [Liters]) -> List<Sample> {
  List.filled_by(amounts.size, i => Sample { second: i * 60, speed, liters: amounts[i] })
}

fn liters_of(samples: [Sample]) -> List<Liters> { settle(samples).map(level => level.liters) }

test "the first minute of a stop is ignored" {
  expect liters_of(each_minute(0, [260, 199, 201, 200])) == [200]
}

test "nothing settles while fuel is going in" {
  expect liters_of(each_minute(0, [100, 100, 140, 180, 220, 220, 220])) == [220]
}

test "a level on the road is as of its last reading, and ignores spikes" {
  levels = settle(each_minute(60, [200, 199.5, 20, 198.5, 390, 197.5]))
  expect levels is [level] and level.liters == 197.5 and level.ground is :open_road
}

test "a rougher road takes more readings" {
  samples = List.filled_by(400, i => Sample {
    second: i * 10,
    speed: 36,
    liters: Liters.units(20_000 - 5 * i + (i % 5 - 2) * 2_000),
  })

  level = settle(samples)[0]
  expect level.to - level.from > 15m and level.ground is :unknown
  expect (level.liters - Liters.units(20_000 - level.to.seconds() / 2)).abs() < 1
}

test "a level never spans a gap" {
  samples = [0, 60, 120, 721, 781, 841, 901].map(second => Sample { second, speed: 0, liters: 200 })
  expect settle(samples) is [level] and level.from.seconds() == 781
}

test "ground is only level if every reading says so" {
  (mark, expected) = each((Mark.level, Ground.level), (:slope, :slope), (:unmarked, :unknown))
  var samples = each_minute(0, [200, 200, 200, 200])
  for edit sample in samples { sample.mark = :level }

  samples[each(1..4)].mark = mark
  expect settle(samples) is [level] and level.ground == expected
}
