// Decides when a supply's books can be closed. Anything but plain consumption has to last on level
// ground first, since a hill can look like a drop or a refill.
//
// An Auditor is all that's saved of a supply between levels, so it also holds a few fields that
// other modules work out. `add_level` hands each level to those modules, in order.
import bytes { Bytes }
import ./books { Books }
import ./changes { Change }
import ./checks { Check, Closing, exact_loss }
import ./cleaning { Cleaner }
import ./gauge { Gauge }
import ./lulls { Trail }
import ./odometer { Odometer }
import ./persistence
import ./reading { Reading }
import ./reconcile
import ./recovery
import ./settling { Level }
import ./spotting { Spotter }
import ./top_ups { TopUp }
import ./tracking
import ./units { Liters }

// A change lasts if it shows in this many levels on ground that's marked as level, or throughout
// this much open road. That's more than any slope: at 3%, it would be a climb of 3,000 meters.
const marked_levels_needed = 3
const open_road_needed = 100 * odometer.millimeters_per_km
const longest_fast_slope = open_road_needed / 2

// Where the road rolls so much that its levels disagree, the watch goes on for this far.
const rolling_road_needed = 150 * odometer.millimeters_per_km

// A fall has seemed to come back once this many levels in a row have shown no drop.
const levels_to_come_back = 3

// Some trucks never reach ground that's known to be level. Past either limit, their books are
// closed anyway, with nothing called a drop.
const max_pending = 50
const max_tankfuls_unchecked = 2

// A closing of the books, and the level that it was made at.
pub data Verdict { level: Level, closing: Closing }

pub type Auditor {
  pub readonly books: Books,
  pub readonly check: Check,
  pending: List<Change> = [],
  pub readonly cleaned: Liters,  // for cleaning.stet: the latest level, without its slope
  spotter: Spotter,
  watched: List<Level> = [],   // the levels that have shown what's pending, on likely level ground
  recovered: Liters = 0,       // for cleaning.stet: how much of the pending falls seems to be back
  trail: Trail = Trail.new(),  // for lulls.stet: the latest readings, while a fall is pending
  top_ups: List<TopUp> = [],   // for top_ups.stet: those since the check that aren't pending
}
  claim @books.end == @check.fuel
  claim every level in @watched { level.ground is :level | :open_road }

pub Auditor is Bytes

pub fn Auditor.new(first: Level) -> Auditor {
  Auditor {
    books: Books(first.liters),
    check: Check { level: first, fuel: first.liters, is_on_level_ground: first.ground is :level },
    cleaned: first.liters,
    spotter: Spotter(first),
  }
}

// Takes each reading before any level that it completes. `liters` is what it shows.
pub fn Auditor.add_reading(
  edit self,
  gauge: Gauge,
  reading: Reading,
  totals: Odometer,
  liters: Liters,
) {
  claim @books == old @books

  if changes.has_fall(@pending) { @trail.add(gauge, reading, totals, liters) }
}

// Returns what was posted to the books, if anything was.
pub fn Auditor.add_level(edit self, gauge: Gauge, settled: Level) -> Verdict? {
  // **Level ground.** No drop is posted at a level that's on a slope, or on unknown ground.
  claim if settled.ground is :slope | :unknown { @books.drops == old @books.drops }

  // The books change only through `close`, and by just what's returned.
  claim never uses Books.post except [Auditor.close]
  claim if result is none { @books == old @books }
  claim if result is some(verdict) {
    @books.drops == old @books.drops + exact_loss(verdict.closing.changes)
      and (verdict.level.ground is :level | :open_road or @books.drops == old @books.drops)
  }

  previous = @spotter.previous
  level = Level { ..settled, track: tracking.follow(gauge, previous, settled) }

  // The base belongs to the previous level, so it's taken before anything that's pending changes.
  base_for_fills = @cleaner(gauge).base_for_fills(previous)

  // What the earlier levels forgave is settled first, so that a new change can't bring it back.
  @forgive_on_leaving(gauge, previous, level)
  spotted = @spotter.spot(gauge, level, base_for_fills)
  if spotted is not none { @restart_watch(gauge) }

  // The level is judged with its own change pending, or that would go to the engine.
  @take_in(gauge, previous, spotted, level)
  verdict = @close_if_due(gauge, level)

  // This comes last, since a closing moves the check, and `take_in` needs the old cleaned level.
  cleaner = @cleaner(gauge)
  @cleaned = if verdict is none {
    cleaner.next(previous, spotted?.liters else 0, level)
  } else {
    cleaner.nearest_to(level)
  }

  verdict
}

// Adds what `level` showed to the pending changes, or else to the top-ups.
fn Auditor.take_in(edit self, gauge: Gauge, previous: Level, spotted: Change?, level: Level) {
  if spotted is some(change) {
    top_ups.make_pending_before(gauge, change, edit @top_ups, edit @pending)
    changes.add_pending(edit @pending, change, gauge.noise())
  } else {
    top_ups.follow(gauge, @pending, previous, @cleaned, level, edit @top_ups)
  }

  // Both of these correct the latest pending change, so they wait until it has been joined up.
  @recovered += @trail.take_out_recovery(gauge, spotted, level, edit @pending)
  if not @check.is_on_level_ground {
    @spotter.adjust_for_first_slope(gauge, previous, level, edit @pending)
  }
}

// Closes the books if the watch for level ground is over, or if they can't wait any longer.
fn Auditor.close_if_due(edit self, gauge: Gauge, level: Level) -> Verdict? {
  claim if level.ground is :slope | :unknown { @books.drops == old @books.drops }
  claim if result is none { @books == old @books }
  claim if result is some(verdict) {
    @books.drops == old @books.drops + exact_loss(verdict.closing.changes)
      and (verdict.level.ground is :level | :open_road or @books.drops == old @books.drops)
  }

  if @watch(gauge, level) is some(confirmed) {
    @close(gauge, confirmed, is_on_level_ground: true)
    return confirmed
  }

  if not @is_overdue(gauge, level) { return none }

  // Falls that came back don't count toward the limit.
  @pending = recovery.without_recovered(gauge, @waiting(gauge), level)
  @recovered = 0
  if not @is_overdue(gauge, level) { return none }

  forced = Verdict { level, closing: reconcile.without_blame(gauge, @check, @pending, level) }
  @close(gauge, forced, is_on_level_ground: false)
  forced
}

pub fn Auditor.latest_level(self) -> Level { @spotter.previous }

// The changes that wait for level ground.
pub fn Auditor.waiting(self, gauge: Gauge) -> List<Change> {
  changes.summary(@pending, gauge.noise())
}

// The rises that may yet be refills, including any that `waiting` takes to be a recovery. Those at
// one stop can make one event, so they're also given as `waiting` or a closing would join them.
pub fn Auditor.pending_rises(self, gauge: Gauge) -> List<Change> {
  spotted = (@pending + @waiting(gauge)).filter(change => change.kind() is :refill)
  firsts = spotted + @top_ups.map(each => each.rise)
  joined = @likely_rises(gauge).filter(rise => {
    firsts.any(first => first.before == rise.before)
      and spotted.any(last => last.after == rise.after)
  })

  spotted + joined
}

// The rises that would be found if the latest level were on level ground. A quick top-up is seldom
// pending, so it may only show here.
pub fn Auditor.likely_rises(self, gauge: Gauge) -> List<Change> {
  latest = @latest_level()
  closing = @verdict_at(gauge, latest).closing

  // A gap, a refill or the engine can take it up, but may yet be posted at a level before it.
  least = gauge.rates.burn(@check.level.odometer, latest.odometer).least
  liters = inflow(closing.changes) - inflow(@pending) + max(least - closing.consumption, 0)
  taken_up = Change { before: @check.level, after: latest, liters }

  rises = closing.changes.filter(change => change.kind() is not :unobserved) + [taken_up]
  rises.filter(change => change.liters > gauge.noise())
}

fn inflow(all: [Change]) -> Liters {
  changes.total(all, :refill) + changes.total(all, :unobserved)
}

// A new change starts the watch again, but falls that were back on a road that's marked level, or
// for longer than a slope could explain, stay forgiven.
fn Auditor.restart_watch(edit self, gauge: Gauge) {
  if changes.has_fall(@pending)
      and @watched.last() is some(latest)
      and ((latest.ground is :level and not latest.is_standing)
        or @watched_distance() >= longest_fast_slope)
      and not @verdict_at(gauge, latest).has_drop() {
    @keep_lasting(gauge, latest)
  }

  @watched.clear()
}

// A fall that was back by the end of a stop on marked level ground stays forgiven, whatever the
// road shows later. Any sooner, the start of a refill could pass for its recovery.
fn Auditor.forgive_on_leaving(edit self, gauge: Gauge, last: Level, next: Level) {
  has_left = next.ground is not :level or not changes.is_same_stop(last, next)
  if last.is_standing and last.ground is :level and has_left and changes.has_fall(@pending) {
    @keep_lasting(gauge, last)
  }
}

fn Auditor.keep_lasting(edit self, gauge: Gauge, level: Level) {
  @pending = persistence.lasting_changes(gauge, @check, @pending, level)
  @recovered = 0
}

fn Auditor.watch(edit self, gauge: Gauge, level: Level) -> Verdict? {
  claim if result is some(verdict) { @is_reconciled(gauge, verdict) }
  claim if level.ground is :slope | :unknown { result is none }
  claim @books == old @books

  if level.ground is :slope | :unknown { return none }

  // A rise that goes away again in a step wasn't fuel coming back.
  if @watched.last() is some(previous) and is_step_down(gauge, previous, level) {
    for edit change in @pending { change.has_come_back = false }
  }

  latest = @verdict_at(gauge, level)

  // A descent can make a fall seem to have come back, so that takes the whole watch.
  if @is_routine(gauge, latest) and not changes.has_fall(@pending) { return latest }

  // A drop has to show without a break. So does the absence of one, or a descent could hide it.
  if @watched.last() is some(previous)
      and @verdict_at(gauge, previous).has_drop() != latest.has_drop() {
    @watched.clear()
  }

  @watched.push(level)
  @note_recovery(gauge, latest)
  marked = @watched.filter(each => each.ground is :level)
  if marked.size >= marked_levels_needed { return @choose(gauge, marked) }
  distance = @watched_distance()
  if distance < open_road_needed { return none }
  if distance < rolling_road_needed and @is_road_rolling(gauge) { return none }
  @choose(gauge, @watched)
}

// Whether over a third of the watched levels are far from the middle one, which may then be on a
// slope itself.
fn Auditor.is_road_rolling(self, gauge: Gauge) -> Bool {
  surpluses = @watched.map(level => @check.surplus_at(gauge, level)).sorted()
  middle = surpluses[surpluses.size / 2]
  far = surpluses.count(liters => (liters - middle).abs() > gauge.noise_of_two_levels())
  far * 3 > surpluses.size
}

fn is_step_down(gauge: Gauge, from: Level, to: Level) -> Bool {
  most = gauge.rates.burn(from.odometer, to.odometer).most
  from.liters - to.liters > most + gauge.noise_of_two_levels()
}

fn Auditor.watched_distance(self) -> Int { @watched.sum(each => each.millimeters) }

fn Auditor.note_recovery(edit self, gauge: Gauge, latest: Verdict) {
  @recovered = 0
  if latest.has_drop() { return }

  @recovered = @cleaner(gauge).recovered_at(latest.level)
  if @watched.size >= levels_to_come_back {
    for edit change in @pending { change.has_come_back = change.kind() is :drop }
  }
}

spec fn Auditor.is_reconciled(self, gauge: Gauge, verdict: Verdict) -> Bool {
  verdict.level.ground is :level | :open_road
    and verdict.closing == reconcile.reconcile(gauge, @check, @pending, verdict.level, @top_ups)
}

fn Auditor.verdict_at(self, gauge: Gauge, level: Level) -> Verdict {
  Verdict { level, closing: reconcile.reconcile(gauge, @check, @pending, level, @top_ups) }
}

fn Verdict.has_drop(self) -> Bool { @closing.lost() > 0 }

// A level that agrees with the books is its own evidence that the ground is level. After a slow
// road, the engine's allowance is wide enough to hold a slope. So unless it's marked, the level
// also has to agree with the burn that was seen on the way.
fn Auditor.is_routine(self, gauge: Gauge, verdict: Verdict) -> Bool {
  Verdict { level, closing } = verdict
  least = gauge.rates.burn(@check.level.odometer, level.odometer).least
  seen = tracking.possible_burn(gauge, @check.level, level)
  @check.is_on_level_ground
    and closing.changes.is_empty()
    and closing.consumption >= least
    and (level.ground is :level or (closing.consumption - seen).abs() <= gauge.noise())
}

// Some of the levels may be on slopes. The middle one is the likeliest to be right, but a loss
// beyond what was seen at a stop is never more than the smallest that they show.
fn Auditor.choose(self, gauge: Gauge, levels: [Level]) -> Verdict {
  claim levels.has(result.level)
  claim result.closing == reconcile.reconcile(gauge, @check, @pending, result.level, @top_ups)

  by_height = levels.sorted_by(level => {
    level.liters + gauge.rates.burn(@check.level.odometer, level.odometer).usual
  })

  verdicts = by_height.map(level => @verdict_at(gauge, level))

  // If a fall has stayed back, the levels that agree with the books are the level ones.
  if verdicts.first_where(verdict => @is_routine(gauge, verdict)) is some(routine) {
    return routine
  }

  middle = verdicts[verdicts.size / 2]
  kindest = verdicts.min_by(verdict => verdict.closing.lost()) else panic("there's a middle one")
  seen = -changes.total(@pending, :drop)
  if middle.closing.lost() > max(seen, kindest.closing.lost()) { kindest } else { middle }
}

fn Auditor.is_overdue(self, gauge: Gauge, level: Level) -> Bool {
  burned = gauge.rates.burn(@check.level.odometer, level.odometer).usual
  @pending.size > max_pending or burned > gauge.capacity * max_tankfuls_unchecked
}

fn Auditor.close(edit self, gauge: Gauge, verdict: Verdict, is_on_level_ground: Bool) {
  // **What's posted** is `reconcile`'s answer on level ground, so its claims hold of the books.
  // Anywhere else, it's the answer that has no drop.
  proved require if is_on_level_ground {
    @is_reconciled(gauge, verdict)
  } else {
    verdict.closing == reconcile.without_blame(gauge, @check, @pending, verdict.level)
  }

  claim @books.drops == old @books.drops + exact_loss(verdict.closing.changes)

  @books.post(verdict.closing)
  @check = @check.next(gauge, verdict.level, @books.end, is_on_level_ground)
  @pending.clear()
  top_ups.forget_through(verdict.level, edit @top_ups)
  @watched.clear()
  @recovered = 0
}

fn Auditor.cleaner(self, gauge: Gauge) -> Cleaner {
  Cleaner { gauge, check: @check, pending: @pending, recovered: @recovered, cleaned: @cleaned }
}
