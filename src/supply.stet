// Follows one supply of fuel, which is a tank along with all those that are linked to it. Only
// their total is looked at, so fuel that moves between them changes nothing.
import bytes { Bytes }
import ./auditor { Auditor }
import ./books { Books }
import ./changes { Change }
import ./checks { exact_loss }
import ./gauge { Gauge }
import ./odometer { Odometer }
import ./reading { Reading }
import ./settling { Level, Settler }
import ./units { Liters, Volume }

pub data LevelReport { supply: Text, settled: Level, cleaned: Liters }

// A change that has been posted to the books, which were closed at the level `check`.
pub data Event { supply: Text, change: Change, check: Level }

// The books as they were closed at the level that ended at `time`.
pub data Statement { supply: Text, time: Moment, books: Books }

// What one reading brought to light.
pub data Findings {
  levels: List<LevelReport> = [],
  events: List<Event> = [],
  statements: List<Statement> = [],
}

pub type Supply {
  pub readonly name: Text,
  pub readonly tanks: List<Size>,  // their positions in the truck
  gauge: Gauge,
  settler: Settler = Settler.new(),
  pub readonly auditor: Auditor? = none,  // made at the first level
}

pub Supply is Bytes

pub fn Supply.new(take name: Text, take tanks: List<Size>, gauge: Gauge) -> Supply {
  Supply { name, tanks, gauge }
}

spec fn dropped(events: [Event]) -> Liters {
  events.sum(event => if event.change.kind() is :drop { -event.change.liters } else { 0 })
}

spec fn Supply.drops(self) -> Liters { @auditor?.books.drops else 0 }

// The changes that wait for level ground.
pub fn Supply.pending(self) -> List<Change> {
  if @auditor is some(current) { current.waiting(@gauge) } else { [] }
}

pub fn Supply.pending_rises(self) -> List<Change> { @auditor?.pending_rises(@gauge) else [] }

pub fn Supply.likely_rises(self) -> List<Change> { @auditor?.likely_rises(@gauge) else [] }

// `amounts` has what the reading shows in each of the truck's tanks. Nothing after this sees more
// than their total.
pub fn Supply.add_amounts(
  edit self,
  reading: Reading,
  totals: Odometer,
  amounts: [Volume],
  edit findings: Findings,
) {
  // **Linked tanks.** Wherever the fuel is among the supply's tanks, the rest of the server is told
  // the same.
  spec in_all = (old @tanks).sum(tank => Liters(amounts[tank]))
  claim before Supply.add_reading(_, seen, _, liters, _) {
    seen.heights.is_empty() and liters == in_all
  }

  total = @tanks.sum(tank => Liters(amounts[tank]))
  @add_reading(Reading { ..reading, heights: [] }, totals, total, edit findings)
}

// `liters` is what the reading shows in all of the supply's tanks.
fn Supply.add_reading(
  edit self,
  reading: Reading,
  totals: Odometer,
  liters: Liters,
  edit findings: Findings,
) {
  // The events that are reported add up to the drops in the books.
  claim dropped(findings.events) - dropped(old findings.events) == @drops() - (old self).drops()

  if edit @auditor is some(open) { open.add_reading(@gauge, reading, totals, liters) }
  level = @settler.add(@gauge, reading, totals, liters) else return
  edit current = @auditor else {
    opened = Auditor(level)
    findings.levels.push(LevelReport { supply: @name, settled: level, cleaned: opened.cleaned })
    findings.statements.push(Statement { supply: @name, time: level.to, books: opened.books })
    @auditor = opened
    return
  }

  if current.add_level(@gauge, level) is some(verdict) {
    findings.statements.push(Statement {
      supply: @name,
      time: verdict.level.to,
      books: current.books,
    })

    for index, change in verdict.closing.changes {
      invariant dropped(findings.events)
        == dropped(old findings.events) + exact_loss(verdict.closing.changes[..index])

      findings.events.push(Event { supply: @name, change, check: verdict.level })
    }
  }

  findings.levels.push(LevelReport { supply: @name, settled: level, cleaned: current.cleaned })
}
