// Accounts for the difference between the books and a level on level ground. Wherever it can't be
// sure, the driver gets the benefit of the doubt.
//
// A closing has four steps. persistence.stet keeps the pending changes that still show, swings.stet
// leaves out the leans that swung both ways, top_ups.stet adds the quick fills that weren't
// pending, and remainder.stet accounts for the rest.
import ./changes { Change, gaps_in, has_fall, net, total }
import ./checks { Check, Closing, exact_loss }
import ./gaps { keeps_gaps }
import ./gauge { Gauge }
import ./persistence { lasting_changes }
import ./recovery { is_back_to, is_plainly_gone, is_recovery, refilled }
import ./remainder { account_for_the_rest }
import ./settling { Level }
import ./swings { without_swings }
import ./terms {
  could_be_leans, exact_net, has_allowed_for_gaps, has_drop_at, has_no_drop, is_adjusted,
  is_beyond_engine, is_part_of, is_still_missing, made_up,
}
import ./top_ups { TopUp }
import ./units { Liters }

// `pending` has the changes that were spotted since `last`, and `all_top_ups` the rises that
// weren't.
pub fn reconcile(
  gauge: Gauge,
  last: Check,
  pending: [Change],
  level: Level,
  all_top_ups: [TopUp] = [],
) -> Closing {
  spec engine = gauge.rates.burn(last.level.odometer, level.odometer)
  spec gone = last.fuel - level.liters
  spec beyond_seen_burn = last.expected_at(gauge, level) - level.liters

  // **No blame.** If the fuel is where the books expect it, there's no drop, except as far as other
  // fuel came in to make up for one.
  spec fits_usual_burn = -gauge.noise() <= gone - engine.usual <= gauge.noise()
  spec do_books_agree = fits_usual_burn and beyond_seen_burn <= gauge.noise()
  spec came_in = made_up(pending, gauge.noise())
  claim if do_books_agree and came_in <= 0 { has_no_drop(result.changes) }
  claim if do_books_agree and came_in > 0 { exact_loss(result.changes) <= came_in + gauge.noise() }

  // **Leans.** Rises that a lean could explain make up for no fall, if all of them are at one stop.
  claim if do_books_agree
      and beyond_seen_burn >= -gauge.noise()
      and could_be_leans(gauge, pending) {
    has_no_drop(result.changes)
  }

  // **Sloshing.** With nothing pending, a level that's within the noise of the books is no event.
  // A hard climb can burn as much as a top-up adds, so that's unless one was seen to go in.
  claim if pending.is_empty()
      and last.is_on_level_ground
      and fits_usual_burn
      and every each in all_top_ups { not each.has_surge(gauge) } {
    result.changes.is_empty()
  }

  // **Recovery.** A drop is a pending fall that hasn't recovered, or else it's a shortfall over the
  // whole stretch since the books began to be short.
  claim every change in result.changes {
    if change.kind() is :drop {
      is_still_missing(gauge, pending, change, level)
        or (change.before == last.shortfall_start()
          and change.after == level
          and is_beyond_engine(gauge, last, level))
    }
  }

  // So a driver isn't blamed if the truck leans after a refill, and the level comes back. It may do
  // that on the road, or in a rise while the truck still stands there.
  claim if (pending.size == 2
        or (pending.size == 3 and is_recovery(pending[2], pending[1], gauge.noise())))
      and pending[0].kind() is :refill
      and is_back_to(gauge, pending[1].before, 0, level)
      and not is_beyond_engine(gauge, last, level) {
    has_no_drop(result.changes)
  }

  // **Losses at a stop.** A lone fall that the levels since then can't account for is a drop there.
  claim if pending is [fall]
      and is_plainly_gone(gauge, last, fall, level)
      and (gone - engine.usual > gauge.noise() or beyond_seen_burn > gauge.noise()) {
    has_drop_at(result.changes, fall)
  }

  // **Losses.** With nothing else to explain it, fuel that the engine can't have burned is a drop.
  claim if pending.is_empty()
      and last.is_on_level_ground
      and not changes.has_gap(last.level, level)
      and gone > engine.most + gauge.noise() * 2 {
    result.changes is [change] and change.kind() is :drop and change.liters == engine.usual - gone
  }

  // **Gaps.** Each is an event with the liters that were seen across it, less any that came back in
  // it, and the last also takes all that's unexplained. None of that goes to the engine, a refill,
  // a drop or the next closing.
  claim if gaps_in(pending).size > 0 {
    has_allowed_for_gaps(gauge, result.changes, pending)
      and result.consumption == engine.usual
      and gone + exact_net(result.changes) == engine.usual
      and refilled(result.changes) <= refilled(pending)
      and every change in result.changes {
        (change.kind() is not :adjustment or is_adjusted(last, pending, change))
          and if change.kind() is :drop { is_still_missing(gauge, pending, change, level) }
      }
  }

  // **The books follow the tank,** and never by blaming the engine for more than it can burn.
  claim -gauge.noise() <= gone + exact_net(result.changes) - result.consumption <= gauge.noise() * 2
  claim 0 <= result.consumption <= engine.most

  noise = gauge.noise()
  burn = gauge.rates.burn(last.level.odometer, level.odometer)
  shortfall = last.expected_at(gauge, level) - level.liters

  // If the fuel is about where the engine alone would have left it, and the pending changes fit no
  // better, then whatever came and went was slopes.
  misfit = (shortfall + net(pending)).abs()
  is_as_expected = (last.fuel - burn.usual - level.liters).abs() <= noise and shortfall <= noise
  cover = cover_for_falls(pending, noise)
  is_unchanged = if has_fall(pending) {
    is_as_expected and cover <= 0 and not has_large_gap(pending, noise)
  } else {
    shortfall.abs() <= noise + min(burn.usual - burn.least, misfit)
      and not changes.has_gap(last.level, level)
  }

  kept = if is_unchanged {
    only_gaps(pending)
  } else {
    lasting =
      without_swings(gauge, lasting_changes(gauge, last, pending, level), pending, shortfall)
    if is_as_expected { limit_drops(lasting, max(cover, 0) + noise, noise) } else { lasting }
  }

  prove keeps_gaps(gauge, pending, kept, pending)
  prove refilled(kept) <= refilled(pending)
  prove every change in kept {
    change.kind() is not :adjustment or is_adjusted(last, pending, change)
  }

  known = top_ups.added_to(kept, top_ups.lasting(gauge, last, kept, all_top_ups, level))
  prove if gaps_in(pending).size > 0 { known == kept }
  prove if pending.is_empty() and gone > engine.most { known.is_empty() }
  prove if pending is [fall] and has_drop_at(kept, fall) { has_drop_at(known, fall) }
  account_for_the_rest(gauge, last, known, level, burn)
}

// Closes the books on ground that may not be level, so a fall is only an adjustment.
pub fn without_blame(gauge: Gauge, last: Check, pending: [Change], level: Level) -> Closing {
  claim has_no_drop(result.changes)

  known = pending.map(change => Change { ..change, is_adjustment: change.liters < 0 })
  burn = gauge.rates.burn(last.level.odometer, level.odometer)
  account_for_the_rest(gauge, Check { ..last, is_on_level_ground: false }, known, level, burn)
}

fn only_gaps(all: [Change]) -> List<Change> {
  claim gaps_in(result) == gaps_in(all) and refilled(result) == 0
  claim every change in result { change.kind() is :unobserved }

  all.filter(change => change.kind() is :unobserved)
}

fn is_large_gap(change: Change, noise: Liters) -> Bool {
  change.kind() is :unobserved and change.liters.abs() > noise
}

fn has_large_gap(pending: [Change], noise: Liters) -> Bool {
  pending.any(change => is_large_gap(change, noise))
}

// How much of the pending falls could be real, even though the fuel is where the books expect it.
fn cover_for_falls(pending: [Change], noise: Liters) -> Liters {
  require noise > 0
  claim result == made_up(pending, noise)

  last_fall = pending.find_last_where(change => change.kind() is :drop) else return 0
  fell_in_gap = pending.any(change => is_large_gap(change, noise) and change.liters < 0)
  counted = if fell_in_gap { pending.size } else { last_fall }
  total(pending[..counted], :refill)
    + pending.sum(change => if is_large_gap(change, noise) { change.liters } else { 0 })
}

// Cuts the drops down until they add up to no more than `limit`, and leaves out any that are then
// within the noise.
fn limit_drops(all: [Change], limit: Liters, noise: Liters) -> List<Change> {
  require limit >= 0 and noise > 0
  claim exact_loss(result) <= limit
  claim gaps_in(result) == gaps_in(all) and refilled(result) == refilled(all)
  claim if limit <= noise { has_no_drop(result) }
  claim every change in result {
    if change.kind() is :drop {
      any fall in all { is_part_of(change, fall) }
    } else {
      all.has(change)
    }
  }

  var kept = List<Change>(), left = limit
  for change in all {
    invariant left >= 0 and exact_loss(kept) + left == limit and left <= limit

    size = min(-change.liters, left)
    if change.kind() is not :drop {
      kept.push(change)
    } else if size > noise {
      kept.push(Change { ..change, liters: -size })
      left -= size
    }
  }

  kept
}
