# Fuel Through the Slosh

A TCP server that turns a truck's jumpy tank readings into steady fuel levels, refills and doubtful
drops, allowing for hills and linked tanks. It keeps every reading, so that each report comes with
its evidence. It also checks pump receipts against what reached the tanks.

## Running it
Build it with `stet build`, and give it one or more `name:token` pairs, separated by commas:

    TOKENS=office:change-this-long-secret tmp/main --listen 127.0.0.1:9000 --data data

Every token can read and write everything. The connection isn't encrypted, so keep it on a private
network or in a tunnel. In this bash example, 60 liters go from two linked tanks in a level yard:

    exec 3<> /dev/tcp/127.0.0.1/9000
    { echo "AUTH change-this-long-secret"
      echo "TRUCK KBX1 2.5 35"
      echo "TANK KBX1 left 0:0 600:300"
      echo "TANK KBX1 right 0:0 600:300"
      echo "LINK KBX1 left right"
      for m in {10..13}; do echo "READ KBX1 2026-12-01T02:$m:00+03:00 0 off 400,400 level"; done
      for m in {14..22}; do echo "READ KBX1 2026-12-01T02:$m:00+03:00 0 off 310,370 level"; done
      echo "BALANCE KBX1"; } >&3
    timeout 1 cat <&3 | grep -E '^(event|balance)'

It prints:

    event id=1 tanks=left+right kind=drop liters=-60.00 from=2026-11-30T23:11:00Z to=2026-11-30T23:16:00Z before=400.00 after=340.00 checked=2026-11-30T23:19:00Z
    balance tanks=left+right from=2026-11-30T23:13:00Z to=2026-11-30T23:19:00Z start=400.00 refills=0.00 consumption=0.00 unexplained=60.00 end=340.00 drops=60.00 unobserved=0.00 adjustments=0.00

## The protocol
A request is one line. The reply is `OK n` and then n lines, or `ERR word explanation`. Requests can
be sent without waiting for replies, and any can safely be sent again. Times are RFC 3339, in whole
seconds.

| Request | What it does |
|-|-|
| `AUTH token` | Has to be the first line |
| `TRUCK truck idle driving` | Adds a truck that usually burns `idle` liters an hour when standing, and `driving` per 100 km |
| `TANK truck tank height:liters …` | Adds a tank and its table, which has to cover all that the sensor can read |
| `LINK truck tank tank` | Says that fuel can move between two tanks. The engine draws on the first tank added, and those linked to it |
| `READ truck time km/h on\|off height,… [level\|slope]` | Adds a reading, with a height for each tank in order, and the ground if it's known. Returns any new `level` and `event` lines |
| `STATUS truck` | The latest `level`, and the `pending` changes that wait for level ground |
| `LEVELS truck [time]`, `READINGS truck [time]`, `EVENTS truck [id]` | The history, from that point on |
| `EVIDENCE truck id [time]` | An event, the readings across it, and those of the level that it was checked against |
| `BALANCE truck [from to]` | `start + refills - consumption - unexplained = end`, where `unexplained` is `drops + unobserved + adjustments` |
| `RECEIPT truck number time liters` | Records a pump receipt, before its readings or long after. The number is a name, and is unique across the fleet |
| `VOID truck number` | Cancels a receipt for good. It stays listed, and its number stays taken |
| `RECEIPTS truck [time]`, `PURCHASES truck [time]` | The receipts, or the purchases that begin, from that time on |
| `SPENDING truck [from to]` | `paid - seen = waiting + matched + unclear + short + extra`, for the purchases that begin at or after `from` and before `to` |

With the engine off, a speed of up to 10 km/h is GPS drift and counts as 0. `READINGS` and `EVIDENCE`
still show what was sent.

A long list ends with `more from=X`. To go on, repeat the request with X as its optional argument.
For `RECEIPTS`, X is a time, a comma and a number.

A `level` has the `settled` liters, which are free of sloshing, and the `cleaned` liters, which also
leave out slopes. On a slope, `cleaned` sinks no faster than the engine can burn, and doesn't rise,
however slow the road before it was. So a half-hour climb at 40 km/h puts it about 16 liters low, and
a long or very gradual one can take it all the way. After hours of heavy sloshing, with an engine
that's far from its usual rate, a slope can move it further.

Linked tanks are reported as one. An event's `liters` are negative for a fall, and its kind is one of
these:
- `refill`
- `drop`: a doubtful drop, which is still missing on level ground. Only this is a loss.
- `unobserved`: whatever changed across a gap of over 10 minutes in the readings.
- `adjustment`: a difference that can't be shown to be fuel going in or out, as when the first level
  was on a slope. So is a fall from readings marked `slope` to readings marked `level`, at a truck's
  first stop and before any level marked `level`.

A drop that no stop showed, such as a leak on the road, runs from the last level at which the books
weren't short. So its times, its levels and its `EVIDENCE` cover its liters, to within the noise. More
may have gone than it says, since the engine is given its whole allowance first.

**An event waits for level ground,** and until then only shows in `STATUS`. That takes three settled
levels from readings that are marked `level`, which is about 10 minutes in a yard. Without marks it
takes 100 km at 50 km/h or more, or up to 150 km while over a third of its levels disagree with the
rest. That assumes that fast slopes make up less than half of the distance. NOTES.md has the other
thresholds.

**A fall within one stop is forgiven only as far as the fuel comes back,** and stays back on level
ground. The rest is a drop at that stop. What the engine might have burned isn't fuel coming back,
and nor is a rise that goes away again in a step while the readings continue.

**A lean can end just before a fill.** If the level then holds steady for at least five readings and 4
minutes, moving or standing, what came back is no drop and no part of the refill. With fewer readings
it can't be told from the start of the fill, so it's taken not to have come back.

**A fall that only ends the slope that the truck stopped on is no drop.** A stop that isn't marked
`level` is taken to be on a slope as far as it shows more fuel than the books and every rise since can
account for.

**A lean can end in a gap.** A gap is *early* if it begins after a fall at a stop, before the truck has
since had 10 km of settled levels on open road, or one marked `level`. The truck is taken to have
driven through it at 60 km/h, at its usual rate. As far as the fuel fell by less than that, or rose, it
came back. That comes off the drop, and goes to the gap's `unobserved` event.

Where the readings can't tell, the rule is that **a rise is fuel coming back, unless it's seen to go
away faster than the engine can burn.** That favors the driver, so a real loss can be missed, or
reported as smaller than it was, in these cases:
- **A hard climb.** A level that sinks no faster than the engine can burn, which is three times its
  usual rate below 50 km/h, counts as burned. If it then rises again, that's fuel coming back. The
  engine also gets its whole allowance wherever no level settles for a long way. On a rough road,
  sloshing can look like such a climb, and hide a loss of up to about 60 liters in a 600-liter tank.
- **What looks like a lean fading.** A long coast or a thrifty engine after the stop can hide as much
  as it saves. A gentle climb that slowly flattens out can hide a loss too.
- **A refill that cancels it,** however large both are. That's a refill which comes next, or next
  after early gaps, and is no larger than the fall, or an equal one just before it at the same stop.
- **A quick siphoning.** A fall is only seen at a stop if a level settles there on both sides of it.
  That takes 4 readings and 3 minutes, and starts again at any speed over 2 km/h, or over 10 km/h with
  the engine off. Otherwise its liters can go to a slow road's allowance, to a gap, or come off a refill.
- **An early gap.** A siphoning just before a long gap can become partly or wholly unobserved. At 40
  liters per 100 km, each hour of a gap in which no fuel goes takes 24 liters off it. A refill at the
  same stop, of up to a fifth of the capacity, can then be left out with it.
- **A siphoning as the first slope ends.** If no still level comes between the two, it's part of the
  adjustment. Any part after the first level that's marked `level` is still a drop.
- **Any gap.** A rise across a gap is fuel coming back, even if it was a refill. So is a rise that's
  still there when a gap begins, and the end of a slope that began in one. The same goes for a slope
  that touches a refill which is small, or wasn't seen within one stop.
- **A descent to the pump.** If a slope shows too much for the last five readings before a fill, and
  is gone by the first level after it, it looks like a lean ending. That can come off a siphoning.
- **A quick fill that seems too small.** What it misses can come off a later siphoning, before the books
  are closed. That takes a slope at the pump, or a fill that's too small or quick to be seen going in.
- **A small siphoning on a slope.** If the stop shows too little, leaving it looks like fuel coming
  back. That can hide up to about 45 liters, which go to consumption, or to a gap if there's one.

**The doubt can also go against the driver,** even where the ground is marked. So read a drop's
evidence before you blame anyone. These can give a drop or a refill that never happened:
- **A lean whose end is hidden.** The readings are those of a siphoning if it ends in an early gap in
  which more goes than 60 km/h would burn, or in any other gap in which fuel goes. They can be too if
  it runs into a climb and then a gap.
- **A lean that ends under five readings or 4 minutes before a fill,** or runs into a climb to the pump.
  That's a drop, and makes the refill larger by as much. A lean of little more than the sloshing can too.
- **A lean that outlasts an early gap,** and ends at a stop. That can be called a refill.
- **Slopes with no level road between them,** or fast slopes over half of the wait for level ground.
- **A truck's very first stop,** if it begins on a slope that ends there, unless the marks go from
  `slope` to `level` with it.
- **A slope that ends at a stop, if the books can't show it.** That's one which began at the pump during
  a quick fill, or which comes after an unchecked siphoning, a fall in a gap, or a lean that raised the
  level.
- **A lean before a small siphoning on a slope,** which can put the drop at the wrong stop.
- **A lean that raises the level near a gap or a refill,** which can be called a refill, or add to one.

Here's how often that happened in one-off runs of simulated trips, with a 600-liter tank and a lean
or a siphoning of 30 to 80 liters. Up to 60 liters go in a gap, whatever its length. Each first figure
is for gaps of 20 minutes, and each second for gaps of 35 minutes to 3 hours. They were measured on an
earlier version, which blamed more leans and slopes near a fill.

| Trips | Of each | Leans with a false drop | Siphonings with no drop |
|-|-|-|-|
| No marks, and level road between slopes | 30,000 | None, none | 0.2%, **2.9%** |
| The same with heavy sloshing | 10,000 | 1.9%, 0.5% | **10.4%**, **14.3%** |
| No marks, and half of the slopes, leans and gaps run into the next | 10,000 | **3.9%**, 1.7% | 1.8%, **5.1%** |
| The same with marks | 10,000 | **3.5%**, 1.3% | 1.0%, 2.3% |
| The same with marks and heavy sloshing | 10,000 | **5.4%**, 2.7% | **3.4%**, **5.2%** |

**A fill of a tenth of the capacity or more is a refill,** however quick its stop and however slow the
road, if it's still there on level ground. These fills can still give no event, or too small a one:
- **A smaller fill,** unless a level settles at the pump on both sides of it. The engine gets its liters.
  So does one of no more than the noise, which is all that a tenth is in a tank of up to 50 liters.
- **One with a gap** before or after it, with no closing of the books between them. The gap takes it.
- **One after a fall** that's still pending. It can count as that fall coming back.
- **One that's all in by the stop's first reading,** after a hard climb, or before the books have been
  checked on level ground. That reads like the end of a slope.
- **One after a hard climb, with a slope at the pump or a climb after it,** for the same reason.
- **One that's siphoned again,** at the same stop if no level had settled before the fill, or at a later
  one if the fill wasn't seen to go in. Only what's left is found, and there's no drop.
- **A slow one that's under way before a level settles at the pump,** or after the last. That part is missed.
- **One in a truck that finds no level ground** for two tankfuls, unless it's over a fifth of the capacity.

A slope that comes on slowly, and ends at a stop, can pass for such a fill. That takes one that ends
while the truck stands, or an engine that burns under three quarters of its usual rate for hours. With
such an engine, heavy sloshing can make any slope at a stop look like that.

## Receipts and purchases
Receipts and refills that are at most 30 minutes apart, directly or through others, make one
*purchase*. Void receipts don't count. Purchases follow what's known when you ask, so later readings,
receipts and voids can change them. A receipt never changes a level, an event or a balance.

    purchase from=2026-09-21T03:08:00Z to=2026-09-21T03:22:00Z receipts=A1 refills=1 paid=250.00 seen=200.00 missing=50.00 verdict=short

`refills` has event ids, `seen` is their liters, and `missing` is paid minus seen. A purchase's *reach*
is its span and 30 minutes on each side, and *capacity* is that of all the truck's tanks. The verdict
is the first that fits:
1. `waiting`: some tank's books aren't yet closed up to 2 hours after it ends, and the truck's latest
   reading is less than 24 hours after it ends. A truck with no tanks, or with a tank that has no level
   yet, has only `waiting` purchases.
2. `matched`: missing, either way, is at most 5% of capacity, or at most 10 liters.
3. `unclear`: its reach touches an unobserved event or an adjustment, or begins before some tank's
   books opened. A quick top-up can go unseen, so one with no refill and at most a fifth of capacity
   paid is unclear too, unless the readings in its reach are all standing, or all at 50 km/h or more.
4. `short`: more was paid than seen.
5. `extra`: more was seen than paid.

**A day is long enough.** On unmarked ground a parked truck's books never close, so from exactly 24
hours on, a purchase is judged from the events so far. The day is counted by the truck's readings, and
not by the server's clock. It closes no books, and changes no level, event or balance.

**No purchase is `short` while its refill waits for level ground, or with a gap in its reach.** Neither
is an event yet, so one that would be `short` gets another verdict in these cases:
- `unclear`, if its books are open and its reach touches a gap that's no event yet, or the time since
  some tank's latest level began.
- `waiting`, while a rise in its reach is pending, however long that takes.
- `waiting`, if its books are open, its reach could hide a quick top-up, and the latest level shows a
  rise since the last closing that no stop did. A slope where the truck is parked can look like that.

**`short` isn't a drop, and doesn't say who took the fuel,** or that anyone did. The pump may have
given less than it charged for, fuel may have gone into a can, or been siphoned and bought back, or the
receipt may have the wrong time, truck or liters. An honest purchase can get it too:
- A slope at the pump, or a quick stop there, can make a refill look smaller than it was.
- A fill that no level showed can go to a gap that's up to a few hours away, outside its reach. So
  look for an `unobserved` event of about the missing size.
- A refill that cancels an earlier fall gives no event, as above.

Here's how often that happened in a one-off run of 10,000 simulated trips for each figure, with a
600-liter tank, sloshing, hills and gaps. Each receipt was exact, and the truck stood for up to 10
minutes on each side of the fill. Each first figure is for a level pump beside the open road. Each
second is for one on a slope that shows up to 50 liters, with slow road around it.

| Honest purchases | `short` | `extra` | `unclear` |
|-|-|-|-|
| No marks, 30 to 120 liters | 0.4%, 0.4% | 0.5%, 0.8% | 13%, 17% |
| No marks, 120 to 300 liters | **1.8%**, **3.1%** | 0.5%, 1.1% | 3.6%, 2.9% |
| With marks, 30 to 120 liters | 0.01%, 0.01% | None, 0.01% | 2.7%, 4.0% |
| With marks, 120 to 300 liters | 0.05%, 0.08% | 0.02%, 0.02% | 3.4%, 2.4% |

Those trips ended on open road. In 2,000 more with no marks, the truck went from the pump to a day
parked on a slope, and none was then `short`. The fills of up to 120 liters were `unclear`, and the
larger ones were still `waiting`.

## What's proved
The server keeps *books* of each tank's fuel, with linked tanks as one. A change that it spots is
*pending* until the books are *closed* at a level, which posts the events. The *noise* is 2% of the
capacity, and at least 5 liters.

Most of these rules are about settled levels and spotted changes, and not about the real fuel. They
rest on these, which are only tested:
- Spotting falls and refills, measuring them, and which of them stay pending. **Nothing proves that a
  refill is reported,** or that its size is right.
- Judging which ground is level, when to close the books, and at which level.
- The estimates of the noise and of the engine's burn: what's usual, what the levels showed, and the
  most that they allow.
- Deciding which gaps are early, and the burn that's assumed in them.

**The books**
- They always balance exactly, for a truck's life and for any period.
- The drop events add up to the drops in the books.
- No drop is posted while the latest level is on a slope or on unknown ground.
- The books are only closed in two ways. A closing that's forced for want of level ground has no drop.
  Any other is on *level ground*, which is marked so or is open road, and follows all the rules below.
- Each closing on level ground leaves the books within twice the noise of its level, and never
  charges the engine more than it can burn. It can charge less than was burned, and so miss a refill.

**Recovery and blame,** at a closing on level ground
- A fall at a stop is no drop if the fuel is back where it was before, within the noise. That allows
  for the engine's burn, and the burn that's assumed in early gaps. If the level also fell as the
  truck pulled in, it has to be back where it was on the way in.
- Refills before the fall make no difference to that. Later ones don't count as fuel that's back, except
  for a rise that comes next and is no larger than the fall plus the noise. **So a fall can still be a
  drop if it comes back just before a larger refill,** and the two are spotted as one rise. Telling them
  apart by the readings between them is only tested. So is that a rise after an early gap can be a
  recovery, and how much such a gap takes off a drop.
- A drop at a stop is never more than the fall that was seen. Any other drop needs level ground at the
  last closing, no gap since, and books that are short by twice the noise more than the engine can burn.
- Say that the fuel is where the usual burn would leave it, and no lower than the burn that was seen
  would, both within the noise. Then there's no drop unless other fuel came in, and the drops are at
  most what came in plus the noise. What came in is the refills before the last fall, plus the net change
  across the gaps that showed more than the noise. Later refills only count if the fuel fell in such a
  gap. **So a refill that equals several earlier thefts can hide them all.**
- If the fuel fits both of those burns, and all that's pending was seen at one stop, there's no drop
  unless the level rose there by over a fifth of the capacity.

**Losses,** at a closing on level ground
- A fall that's the only pending change is a drop at its own stop, if all of these hold:
  - It's larger than the noise, and began no more than the noise above what the books expected.
  - The books are still short by more than the noise.
  - The fuel is still down by twice the noise more than the most that the levels allow for the engine.
    That allowance grows with long idling, and wherever no level settles.
- With nothing pending, a fall of more than the engine can burn plus twice the noise is a drop. That
  needs level ground at the last closing, and no gap since.
- No other loss is proved to be reported. A fall with gaps, refills or other falls around it is only
  tested. So are the exact size of a drop at a stop, and telling a fall from the end of a first slope.

**Gaps**
- Every silence of over 10 minutes is counted as a gap, and a change is labeled unobserved exactly
  when the count differs between its two levels.
- All that the level moved across a gap, apart from the burn that was seen, is spotted as one change.
  That it's then pending until the next closing is only tested.
- At a closing on level ground, each pending gap is an event with those liters, and the last also
  takes all that's unexplained. The engine is charged just its usual burn, and neither a drop nor the
  total of the refills is larger than what was spotted.
- Otherwise only an early gap's liters can change, and only down to a fall of the burn that's assumed in
  it. That it takes up just what came back is only tested, and so is what a forced closing does with a gap.

**Tanks and sloshing**
- Every height within a table, and no other, gives liters. They're on the line between the two points
  around it, to the nearest hundredth, and each tank is read by its own table.
- `LINK` joins the groups of two tanks, joins no others, and undoes no link. A supply has just the
  tanks of one group, and all that follows sees only their total. That every group gets a supply is
  only tested.
- A window of readings settles to an amount within its middle half, however wild the rest are. When
  standing, it settles exactly if that half is within the noise. Choosing the windows, allowing for
  the burn in them, and how well the waves on a rough road cancel out are only tested.
- Within a stop where no fuel is flowing, a level is no change if it's within the noise of two others:
  the last still level, and the first since the truck stopped or its fuel changed.
- With nothing pending and level ground at the last closing, a level that's within the noise of what
  the usual burn would leave is no event, unless the readings were seen to rise during a quick stop.

**Quick fills.** At a closing on level ground, the search for fills that no stop measured changes
nothing but refills, and finds none if a gap is pending. It only finds one if the fuel is over the noise
above what the other changes and the levels' burn would leave. If no stop's readings rose, the same goes
for the thriftiest burn that's allowed. That it finds the real ones, their sizes, and making one pending
before a fall are only tested.

**GPS drift.** With the engine off, the odometer and every supply are given a speed of up to 10 km/h
as 0, and they're given any other speed as it was sent. That the reports are then the same is tested.

**Receipts and purchases**
- Adding or voiding a receipt changes nothing that's stored except the receipts.
- Of the refills and receipts that are read for a request, each refill and each receipt that isn't void
  is put in exactly one purchase, whatever their order. A purchase spans all that's in it, and is over
  30 minutes from the next. That it joins nothing further apart is only tested, against a slow model.
- Paid minus seen equals the five verdicts' liters exactly. That periods which meet add up is only
  tested, and so is reading the right receipts and events for a period.
- A purchase is `waiting` until its books are closed 2 hours past its end, or have opened and the latest
  reading is 24 hours past it. Once they're closed that far, the day makes no difference to its verdict.
- After that it only waits if too little was seen, and its reach touches a rise that's pending, or one
  that closing the books now would find. That wait has no limit.
- A purchase is only `short` if the books opened by the start of its reach, and its reach touches no
  unobserved event, adjustment or pending rise.
- If its books aren't closed 2 hours past it, a `short` one's reach also touches no pending gap. If the
  readings there could hide a top-up, it touches no rise that closing the books now would find.
- A `matched` purchase is within 10 liters or 5% of capacity, and a `short` or an `extra` one is beyond
  both, in its own direction.
- Those rules limit each verdict, but **don't prove that a false receipt is ever `short`.** That a
  purchase gets the first verdict that fits is only tested. So is all that a verdict is worked out from:
  the liters paid and seen, the capacity, the times of the books and the latest reading, whether the
  readings could hide a top-up, and finding every gap, adjustment and rise.

**Tokens.** No request is run until its connection has given a token that was found to be valid.

Checked on every write: readings and reports are never changed or removed, a truck's events add up to
the changes in its books, and a receipt is never removed and only changes to void.

The rest is only tested. That includes the cleaned levels, the end of a slope after a fill, that a drop's
times cover its liters, the text of replies, surviving crashes, and that no reading makes the server
panic. Simulated trips over hills, with a known amount of fuel, test it end to end.
REVIEWS.md lists the cases that are known to go wrong.
