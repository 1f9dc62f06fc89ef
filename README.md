# Fuel Through the Slosh

Rough roads and long climbs make a truck's fuel gauge swing, and drivers get blamed for losses that
never happened. This TCP server takes a fleet's tank readings and turns them into steady fuel levels,
refills and doubtful drops, allowing for hills and linked tanks. It keeps every reading, so that each
report comes with its evidence. It also checks pump receipts against what reached the tanks.

A drop isn't proof of theft, so read the [limits](#limits) before you blame anyone.

## Running it
Run `stet build`, and then paste this into bash. It starts a server with a new data folder, adds a
truck with two linked tanks, and sends readings from a level yard in which 60 liters go.

    TOKENS=office:change-this-long-secret tmp/main --listen 127.0.0.1:9000 --data "$(mktemp -d)" &
    sleep 2
    exec 3<> /dev/tcp/127.0.0.1/9000
    { echo "AUTH change-this-long-secret"
      echo "TRUCK KBX1 2.5 35"
      echo "TANK KBX1 left 0:0 600:300"
      echo "TANK KBX1 right 0:0 600:300"
      echo "LINK KBX1 left right"
      for m in {10..13}; do echo "READ KBX1 2026-12-01T02:$m:00+03:00 0 off 400,400 level"; done
      for m in {14..22}; do echo "READ KBX1 2026-12-01T02:$m:00+03:00 0 off 310,370 level"; done
      echo "BALANCE KBX1"; } >&3
    timeout 2 cat <&3 | grep -E '^(event|balance)'
    kill $!

The server logs a few warnings about its new folder. The example then prints the drop, and a balance
that accounts for it:

    listening on 127.0.0.1:9000
    event id=1 tanks=left+right kind=drop liters=-60.00 from=2026-11-30T23:11:00Z to=2026-11-30T23:16:00Z before=400.00 after=340.00 checked=2026-11-30T23:19:00Z
    balance tanks=left+right from=2026-11-30T23:13:00Z to=2026-11-30T23:19:00Z start=400.00 refills=0.00 consumption=0.00 unexplained=60.00 end=340.00 drops=60.00 unobserved=0.00 adjustments=0.00

For real use, give `--data` a folder that you keep. `TOKENS` has one or more `name:token` pairs,
separated by commas, and every token can read and write everything. The connection isn't encrypted, so
keep it on a private network or in a tunnel.

## The protocol
A request is one line. The reply is `OK n` and then n lines, or `ERR word explanation`. Requests can
be sent without waiting for replies, and any can safely be sent again. Times are RFC 3339, in whole
seconds.

| Request | What it does |
|-|-|
| `AUTH token` | This has to be the first line. |
| `TRUCK truck idle driving` | Adds a truck that usually burns `idle` liters an hour when standing, and `driving` per 100 km. |
| `TANK truck tank height:liters …` | Adds a tank and its table, which has to cover all that the sensor can read. |
| `LINK truck tank tank` | Says that fuel can move between two tanks, which are then reported as one. The engine draws on the first tank added, and those linked to it. |
| `READ truck time km/h on\|off height,… [level\|slope]` | Adds a reading, with a height for each tank in order, and a *mark* if the ground is known. It returns any new `level` and `event` lines. |
| `STATUS truck` | Gives the latest `level`, and the `pending` changes that wait for level ground. |
| `LEVELS truck [time]`, `READINGS truck [time]`, `EVENTS truck [id]` | Lists the history from that point on. |
| `EVIDENCE truck id [time]` | Gives an event, the readings across it, and those of the level that it was checked against. |
| `BALANCE truck [from to]` | Shows that `start + refills - consumption - unexplained = end`, where `unexplained` is `drops + unobserved + adjustments`. |
| `RECEIPT truck number time liters` | Records a pump receipt, before its readings or long after. Its number is unique across the fleet. |
| `VOID truck number` | Cancels a receipt for good. It stays listed, and its number stays taken. |
| `RECEIPTS truck [time]`, `PURCHASES truck [time]` | Lists the receipts, or the purchases that begin, from that time on. |
| `SPENDING truck [from to]` | Shows that `paid - seen = waiting + matched + unclear + short + extra`, for the purchases that begin at or after `from` and before `to`. |

A long list ends with `more from=X`. To go on, repeat the request with X as its optional argument.

## Levels and events
A `level` has the `settled` liters, which are free of sloshing, and the `cleaned` liters, which also
leave out slopes. Levels that differ by no more than the *noise* show no change. That's 2% of the
capacity, and at least 5 liters. An event's `liters` are negative for a fall, and it has one of four kinds:
- A `refill` is fuel that went in.
- A `drop` is fuel that's still missing on level ground. Only this is a loss.
- An `unobserved` event is whatever changed across a *gap* of over 10 minutes in the readings.
- An `adjustment` is a difference that can't be shown to be fuel going in or out, as when the first
  level was on a slope.

A hill can move the level and not the fuel, and so can a *lean*, as when a parked truck is jacked up.
So a change is *pending* until the truck is on *level ground*. That takes three levels that are marked
`level`, which is about 10 minutes in a yard. Without marks it takes 100 to 150 km of *open road*, at
50 km/h or more. The server then *closes its books*, which posts the events. A fall at a stop is
forgiven as far as the fuel has come back, and the rest is a drop at that stop.
[NOTES.md](NOTES.md) has the exact rules.

## Receipts and purchases
Receipts and refills that are at most 30 minutes apart, directly or through others, make one
*purchase*. Void receipts don't count. Purchases follow what's known when you ask, so later readings,
receipts and voids can change them.

    purchase from=2026-09-21T03:08:00Z to=2026-09-21T03:22:00Z receipts=A1 refills=1 paid=250.00 seen=200.00 missing=50.00 verdict=short

`refills` has event ids, `seen` is their liters, and `missing` is paid minus seen. A purchase's *reach*
is its span and 30 minutes on each side, and the capacity here is that of all the truck's tanks. The
verdict is the first of these that fits:
1. It's `waiting` if some tank's books aren't yet closed up to 2 hours after it ends, and the truck's
   latest reading is less than 24 hours after it ends.
2. It's `matched` if what's missing, either way, is at most 5% of the capacity or at most 10 liters.
3. It's `unclear` if its reach touches an unobserved event or an adjustment, or begins before some
   tank's books opened. A quick fill can go unseen, so one with no refill and at most a fifth of the
   capacity paid is unclear too, unless the readings in its reach are all standing, or all at 50 km/h
   or more.
4. It's `short` if more was paid than seen. But it stays `waiting` while a rise that could be its refill
   waits for level ground, and it's `unclear` if a gap in its reach is no event yet.
5. It's `extra` if more was seen than paid.

## Limits
The readings can't always tell a slope from a loss. src/known_wrong.tests has examples of wrong answers.

**An honest driver can get a drop** in these cases, even where the ground is marked:
- In a yard marked `level`, a fall that lasts a quarter of an hour is a drop even if it comes back, as
  with a dead sensor.
- A heavy load can be called a loss, since the engine may only burn a quarter more than usual on open
  road, and a truck's rates can't be changed.
- A lean looks like a siphoning if its end is hidden by a gap in which much fuel goes, by a climb to a
  gap or a pump, or by a fill that begins less than five readings or 4 minutes later.
- A lean that first rises by just the noise can give a drop. A lean can also get the blame for a small
  siphoning at a later stop.
- A slope that ends during a stop can give a drop if the books can't show it. That happens at an
  unmarked first stop, and after a quick fill, an unchecked siphoning, a fall in a gap or a rising lean.
- Slopes can give a drop if there's no level road between them, or if they make up half of the open road.

**An honest purchase can be `short`,** and that verdict never says who took the fuel, or that anyone did:
- A hill of about a fill's size, soon after it, can move the refill away from its receipt.
- A slope at the pump, or a quick stop there, can make a refill look smaller than it was.
- A fill that cancels an earlier fall gives no refill at all.
- A quick fill can go to a gap a few hours away, so look for an `unobserved` event of the missing size.

This is how honest purchases were judged in 10,000 simulated trips for each figure, with a 600-liter
tank, sloshing, hills and gaps. Each first figure is for a level pump beside the open road, and each
second is for a sloping one on a slow road.

| Honest purchases | `short` | `extra` | `unclear` |
|-|-|-|-|
| No marks, 30 to 120 liters | 0.4%, 0.4% | 0.5%, 0.8% | 13%, 17% |
| No marks, 120 to 300 liters | **1.8%**, **3.1%** | 0.5%, 1.1% | 3.6%, 2.9% |
| With marks, 30 to 120 liters | 0.01%, 0.01% | None, 0.01% | 2.7%, 4.0% |
| With marks, 120 to 300 liters | 0.05%, 0.08% | 0.02%, 0.02% | 3.4%, 2.4% |

**A real loss can be missed,** or made smaller, since most doubts favor the driver:
- A siphoning can be hidden by a later rising lean and a fill, by a fill that equals several siphonings,
  or by 16 hours of idling. A fill of no more than its size can cancel it too, so that neither is reported.
- Most of a slow leak is consumption, and a truck that never finds level ground gets no drop.
- A gap soon after a siphoning takes off what the truck could have burned there, so switching off the
  tracker can hide it. So can a rise across any gap.
- A siphoning may go unseen unless the truck stands for four readings and 3 minutes on each side of it.
- A hard climb, a rough road, a long coast or a thrifty engine after the stop can hide some 60 liters.
- A slope at the stop or at a nearby pump can hide a siphoning, and so can a fill that's measured too small.

**A refill can be false, missed or the wrong size:**
- A light load can give false refills among hills. The engine is taken to burn at least three quarters
  of its usual rate, and below that, a slope that ends at a stop can pass for a quick fill. So can any
  slope that comes on slowly and ends while the truck stands.
- Sloshing can give a small refill just after a gap. A lean near a gap or a fill can be called a refill,
  or add to one.
- A fill of under a tenth of the capacity needs a level to settle at the pump on each side of it, and
  one within the noise is never seen. A slow fill loses what goes in outside those levels.
- A larger fill can go to a gap or a pending fall, or be siphoned again before it's found. It can pass
  for the end of a slope after a hard climb, or before the books' first closing. Up to a fifth of the
  capacity, it's missed if the truck finds no level ground for two tankfuls.

**The cleaned level and the verdicts can lag.** On a climb, `cleaned` sinks as fast as the engine could
burn, so it's about 16 liters too low after half an hour at 40 km/h. A long or very gradual slope moves
it further, as do hours of heavy sloshing with an engine that's far from its usual rate.
While a truck stays parked on unmarked ground, a purchase near a rise stays `waiting`, two fills can
join into one long refill, and readings over 10 minutes apart make a purchase `unclear`.

## What's proved, and what's only tested
The compiler proves the rules below. They're about settled levels and spotted changes, and not about
the real fuel.

**The books** always balance exactly, for a truck's life and for any period, and the drop events add up
to the drops in them. No drop is posted while the latest level is on a slope or on unknown ground, or
when the books are closed for want of level ground.

**Each closing on level ground** follows these rules:
- It leaves the books within twice the noise of its level, and never charges the engine more than it
  can burn.
- A fall at a stop is no drop if the fuel is back where it was, both at that stop and on the way in.
  That's to within the noise, and allows for the engine's burn. The fuel has to be back without the
  later refills, apart from one that comes next and is no larger than the fall plus the noise.
- A drop at a stop is never more than the fall that was seen. Any other drop needs level ground at the
  last closing, no gap since, and books that are short by twice the noise more than the engine can burn.
- If the fuel fits both the usual burn and the burn that the levels showed, there's no drop unless other
  fuel came in. The drops are then at most what came in, plus the noise.
- A fall of over the noise that's the only pending change is a drop at its stop, if it began no higher
  than the books expected, the books are still short by over the noise, and the fuel is still down by
  twice the noise more than the levels allow for the engine.
- With nothing pending, level ground at the last closing and no gap since, a fall of more than the
  engine can burn plus twice the noise is a drop. **No other loss is proved to be reported.**
- With nothing pending and level ground at the last closing, a level within the noise of what the usual
  burn would leave is no event, unless the readings rose during a quick stop.
- Each pending gap becomes an event, and the last one takes all that's unexplained.
- The search for quick fills changes nothing but refills, and only finds one if there's more fuel than
  the other changes and the levels' burn would leave.

**Readings.** Every silence of over 10 minutes is counted as a gap, and a change is unobserved exactly
when there's a gap between its levels. Each height is read from its own tank's table, to the nearest
hundredth of a liter. `LINK` joins the groups of two tanks and no others, and only a group's total is
used. A run of readings settles to an amount within its middle half, however wild the rest are. With the
engine off, a speed of up to 10 km/h counts as 0.

**Purchases.** A receipt changes nothing that's stored except the receipts. Each refill and each receipt
that isn't void, of those that are read for a request, is in exactly one purchase. Paid minus seen equals
the five verdicts' liters exactly. No purchase is judged before the 2 hours or the day above. A `matched`
one is within the margin above, and a `short` or an `extra` one is beyond it. A `short` one has no
unobserved event, adjustment or pending rise in its reach, and no pending gap if its books are open.

**Tokens.** No request is run until its connection has given a valid one.

**These rules are checked on every write:** readings and reports are never changed or removed, a
truck's events add up to the changes in its books, and a receipt is never removed and only changes to void.

**Everything else is only tested,** partly on simulated trips with a known amount of fuel. That includes:
- Spotting falls and refills, measuring them, and keeping them pending. **Nothing proves that a refill
  is reported,** or that its size is right.
- Judging which ground is level and when to close the books, and estimating the noise and the burn.
- How much of a fall came back in a gap or just before a fill, and the cleaned level.
- Finding the events, gaps and rises that a verdict rests on, and choosing the first verdict that fits.
  **Nothing proves that a false receipt is ever `short`.**
- The text of replies, surviving crashes, and that no reading makes the server panic.
