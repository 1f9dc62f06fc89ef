// A top-up is a quick fill that's small enough to be a slope, as quick_fills.stet explains. It
// isn't pending, so level ground has to find it, and keep its liters from going to the engine.
import ./changes { Change, gaps_in, is_same_stop, net }
import ./checks { Check, exact_loss }
import ./gauge { Gauge }
import ./quick_fills { size_by_surge }
import ./remainder
import ./settling { Level }
import ./tracking { likely_burn }
import ./units { Liters }

// A rise across a stop, which may be a top-up.
pub data TopUp {
  rise: Change,
  cleaned: Liters,          // the level before it, without its slope
  has_stayed: Bool = true,  // whether it has shown in every level since
}

// A top-up has to be larger than this, so that a fill of a tenth of the capacity always is.
fn threshold(gauge: Gauge) -> Liters {
  max(gauge.capacity.div(10, :down) - gauge.noise(), gauge.noise())
}

// A surge or a step can miss the start or the end of a top-up, so it only has to show this much.
fn telling_part(gauge: Gauge) -> Liters { threshold(gauge).div(2, :down) }

// Past this many, the smallest is forgotten, so that a truck's saved record stays small.
const max_followed = 50

// Takes a `level` that showed no change. `all` has the top-ups so far, and gains any since the
// `previous` level, which was cleaned to `cleaned`.
pub fn follow(
  gauge: Gauge,
  pending: [Change],
  previous: Level,
  cleaned: Liters,
  level: Level,
  edit all: List<TopUp>,
) {
  for edit earlier in all {
    if not earlier.shows_at(gauge, pending, level) { earlier.has_stayed = false }
  }

  found = spot(gauge, previous, level, cleaned) else return
  all.push(found)
  if all.size > max_followed and all.find_min_by(each => each.rise.liters) is some(least) {
    _ = all.remove(least)
  }
}

// If `next` is a fall, moves the top-ups that are sure from `all` to `pending`. Otherwise the fall
// could be put down to them.
pub fn make_pending_before(
  gauge: Gauge,
  next: Change,
  edit all: List<TopUp>,
  edit pending: List<Change>,
) {
  if next.kind() is not :drop { return }
  sure = all.filter(each => each.is_sure(gauge, pending, next))
  all.retain(each => not sure.has(each))

  // One that's sure has no slope after it.
  rises = sure.map(each => Change { ..each.rise, liters: size_by_surge(each.rise, slope_after: 0) })
  pending = added_to(pending, rises)
}

// Keeps only the top-ups that came after the books were closed at `level`.
pub fn forget_through(level: Level, edit all: List<TopUp>) {
  all.retain(each => each.rise.after.to > level.to)
}

fn spot(gauge: Gauge, before: Level, after: Level, cleaned: Liters) -> TopUp? {
  if not changes.has_stop(before, after) or is_same_stop(before, after) { return none }
  found = TopUp { rise: changes.difference(gauge, before, after), cleaned }
  if found.is_step(gauge) or found.has_surge(gauge) { found } else { none }
}

// The end of a climb isn't one.
fn TopUp.is_step(self, gauge: Gauge) -> Bool {
  @rise.after.liters - max(@rise.before.liters, @cleaned) > threshold(gauge)
}

// Whether the readings rose while the truck stood. A hill only moves them as it drives.
pub fn TopUp.has_surge(self, gauge: Gauge) -> Bool {
  (@rise.after.surge?.liters else 0) > max(telling_part(gauge), gauge.noise())
}

// Whether it was seen to go in, and to stay.
fn TopUp.is_plain(self, gauge: Gauge) -> Bool {
  @has_surge(gauge) and @is_step(gauge) and @has_stayed
}

// How much of it shows at `level`, if the fuel before it was `base`, and the `known` changes were
// real.
fn TopUp.left_at(self, gauge: Gauge, base: Liters, known: [Change], level: Level) -> Liters {
  later = known.filter(change => change.after.to > @rise.after.to)
  level.liters + likely_burn(gauge, @rise.before, level) - net(later) - base
}

// Whether at least half of it is still there at `level`.
fn TopUp.shows_at(self, gauge: Gauge, pending: [Change], level: Level) -> Bool {
  @left_at(gauge, @rise.before.liters, pending, level) * 2 >= @rise.liters
}

// Whether it can be pending ahead of `fall`. No slope or lean may have added to its size.
fn TopUp.is_sure(self, gauge: Gauge, pending: [Change], fall: Change) -> Bool {
  Change { before, after, .. } = @rise
  @is_plain(gauge)
    and before.liters >= @cleaned - gauge.noise()
    and after.liters <= (after.surge?.peak else 0) + gauge.noise()
    and not (before.is_standing and changes.has_fall(pending))
    and not is_same_stop(after, fall.before)
}

// The fuel at a level that the known changes don't explain, by four ideas of what the engine
// burned.
data Surplus {
  at_least: Liters,   // the least that it may
  by_rates: Liters,   // its usual rates
  by_levels: Liters,  // what the levels showed
  by_steps: Liters,   // all that they did, apart from their steps
}

// The top-ups that `level` bears out, beside the `known` changes since `last`.
pub fn lasting(
  gauge: Gauge,
  last: Check,
  known: [Change],
  all: [TopUp],
  level: Level,
) -> List<Change> {
  spec above_books = level.liters - last.fuel - net(known)
  spec engine = gauge.rates.burn(last.level.odometer, level.odometer)

  // **No false refill.** There's none unless fuel is there that nothing else explains. Nor can a
  // thrifty engine or a hill make one alone, without a rise between a stop's own readings.
  claim if above_books + likely_burn(gauge, last.level, level) <= gauge.noise() {
    result.is_empty()
  }

  claim if above_books + engine.least <= gauge.noise()
      and every each in all { not each.has_surge(gauge) } {
    result.is_empty()
  }

  // A gap takes all that's unexplained.
  claim if gaps_in(known).size > 0 { result.is_empty() }

  if all.is_empty() or known.any(change => change.kind() is :unobserved) { return [] }

  burn = gauge.rates.burn(last.level.odometer, level.odometer)
  gained = level.liters - last.fuel - net(known)
  surplus = Surplus {
    at_least: gained + burn.least,
    by_rates: gained + burn.usual,
    by_levels: gained + likely_burn(gauge, last.level, level),
    by_steps: level.track.stepped - last.level.track.stepped - net(known),
  }

  shown = all.filter(each => {
    each.rise.after.to <= level.to
      and each.left_at(gauge, each.cleaned, known, level) > threshold(gauge)
  })

  likely = borne_out(gauge, shown, surplus, last.is_on_level_ground)
  first = likely.first() else return []
  rises = likely.map(each => each.rise)

  // The levels can show too much burn, so either the rises or the rates have to agree with them.
  by_levels = min(surplus.by_levels, first.left_at(gauge, first.cleaned, known, level))
  liters = min(by_levels, max(net(rises), surplus.by_rates))
  if liters <= threshold(gauge) { return [] }

  // A lone one is left to the last step of the closing, if that finds the same refill without it.
  if rises.size == 1
      and remainder.new_refill(gauge, last, known, level, burn) is some(refill)
      and (liters - refill.liters).abs() <= gauge.jitter() {
    return []
  }

  with_total(gauge, rises, liters)
}

// A slope can pass for a top-up. If it began and ended in a step, the steps add up to nothing. If
// not, there's no more fuel than a thrifty engine could have saved. A plain top-up has to pass one
// of those tests, and any other both, in books that were right to begin with.
fn borne_out(gauge: Gauge, all: [TopUp], surplus: Surplus, are_books_sure: Bool) -> List<TopUp> {
  beyond_steps = surplus.by_steps - telling_part(gauge)
  beyond_thrift = surplus.at_least - gauge.noise()
  plain = all.filter(each => each.is_plain(gauge) and (beyond_steps > 0 or beyond_thrift > 0))

  in_plain = plain.sum(each => each.rise.liters)
  has_others = are_books_sure
    and min(beyond_steps, beyond_thrift) > in_plain
    and min(surplus.by_rates, surplus.by_levels) > in_plain + threshold(gauge)
  if has_others { copy all } else { plain }
}

// The rises as they are if they about add up to `liters`, or else one that spans them.
fn with_total(gauge: Gauge, rises: [Change], liters: Liters) -> List<Change> {
  are_apart = rises.size > 1
    and rises.all(rise => rise.liters > threshold(gauge))
    and (liters - net(rises)).abs() <= gauge.noise()
  if are_apart { return copy rises }
  [Change { before: rises[0].before, after: rises[rises.size - 1].after, liters }]
}

// Puts each of `rises` in its place among the `known` changes. Rises at one stop are one refill.
pub fn added_to(known: [Change], rises: [Change]) -> List<Change> {
  require every rise in rises { rise.kind() is :refill }
  claim if rises.is_empty() { result == known }
  claim has_same_losses(result, known)

  var all = copy known
  for index, rise in rises {
    invariant has_same_losses(all, known) and if index == 0 { all == known }

    at = all.find_where(change => change.after.to > rise.after.to) else all.size
    if all.get(at) is some(next) and changes.continues(next, rise) {
      all[at] = changes.join(rise, next)
    } else if all.get(at - 1) is some(last)
        and last.kind() is :refill
        and is_same_stop(last.after, rise.before) {
      all[at - 1] = changes.join(last, rise)
    } else {
      all.insert(at, rise)
    }
  }

  all
}

// Whether they only differ in their refills.
pub spec fn has_same_losses(now: [Change], then: [Change]) -> Bool {
  exact_loss(now) == exact_loss(then)
    and (every change in now { change.kind() is :refill or then.has(change) })
    and every change in then { change.kind() is :refill or now.has(change) }
}
