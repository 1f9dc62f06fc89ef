# Fuel Through the Slosh

A TCP server that turns a truck's jumpy tank readings into steady fuel levels, refills and doubtful
drops, allowing for hills and linked tanks. It keeps every reading, so that each report comes with
its evidence.

## Running it
Build it with `stet build`, and give it one or more `name:token` pairs, separated by commas:

    TOKENS=office:change-this-long-secret tmp/main --listen 127.0.0.1:9000 --data data

Every token can read and write everything. The connection isn't encrypted, so keep it on a private
network or in a tunnel. In this bash example, 60 liters go from two linked tanks in a level yard:

    exec 3<> /dev/tcp/127.0.0.1/9000
    { echo "AUTH change-this-long-secret"
      echo "TRUCK KBX1 2.5 35"
      echo "TANK KBX1 left 0:0 600:300"
      echo "TANK KBX1 right 0:0 600:300"
      echo "LINK KBX1 left right"
      for m in {10..13}; do echo "READ KBX1 2026-12-01T02:$m:00+03:00 0 off 400,400 level"; done
      for m in {14..22}; do echo "READ KBX1 2026-12-01T02:$m:00+03:00 0 off 310,370 level"; done
      echo "BALANCE KBX1"; } >&3
    timeout 1 cat <&3 | grep -E '^(event|balance)'

It prints:

    event id=1 tanks=left+right kind=drop liters=-60.00 from=2026-11-30T23:11:00Z to=2026-11-30T23:16:00Z before=400.00 after=340.00 checked=2026-11-30T23:19:00Z
    balance tanks=left+right from=2026-11-30T23:13:00Z to=2026-11-30T23:19:00Z start=400.00 refills=0.00 consumption=0.00 unexplained=60.00 end=340.00 drops=60.00 unobserved=0.00 adjustments=0.00

## The protocol
A request is one line. The reply is `OK n` and then n lines, or `ERR word explanation`. Requests can
be sent without waiting for replies, and any can safely be sent again. Times are RFC 3339, in whole
seconds.

| Request | What it does |
|-|-|
| `AUTH token` | Has to be the first line |
| `TRUCK truck idle driving` | Adds a truck that usually burns `idle` liters an hour when standing, and `driving` per 100 km |
| `TANK truck tank height:liters …` | Adds a tank and its table, which has to cover all that the sensor can read |
| `LINK truck tank tank` | Says that fuel can move between two tanks. The engine draws on the first tank added, and those linked to it |
| `READ truck time km/h on\|off height,… [level\|slope]` | Adds a reading, with a height for each tank in order, and the ground if it's known. Returns any new `level` and `event` lines |
| `STATUS truck` | The latest `level`, and the `pending` changes that wait for level ground |
| `LEVELS truck [time]`, `READINGS truck [time]`, `EVENTS truck [id]` | The history, from that point on |
| `EVIDENCE truck id [time]` | An event, the readings across it, and those of the level that it was checked against |
| `BALANCE truck [from to]` | `start + refills - consumption - unexplained = end`, where `unexplained` is `drops + unobserved + adjustments` |

A long list ends with `more from=X`. To go on, repeat the request with X as its optional argument.

A `level` has the `settled` liters, which are free of sloshing, and the `cleaned` liters, which also
leave out slopes. Linked tanks are reported as one. An event's `liters` are negative for a fall, and
its kind is one of these:
- `refill`
- `drop`: a doubtful drop, which is still missing on level ground. Only this is a loss.
- `unobserved`: whatever changed across a gap of over 10 minutes in the readings.
- `adjustment`: a difference that can't be shown to be fuel going in or out, as when the first level
  was on a slope.

**An event waits for level ground,** and until then only shows in `STATUS`. That takes three settled
levels from readings that are marked `level`, which is about 10 minutes in a yard. Without marks it
takes 100 km at 50 km/h or more, or up to 150 km while over a third of its levels disagree with the
rest. That assumes that fast slopes make up less than half of the distance. NOTES.md has the other
thresholds.

**A fall within one stop is forgiven only as far as the fuel comes back,** and stays back on level
ground. The rest is a drop at that stop. What the engine might have burned isn't fuel coming back,
and nor is a rise that goes away again in a step while the readings continue.

Where the readings can't tell, the rule is that **a rise is fuel coming back, unless it's seen to go
away faster than the engine can burn.** That favors the driver, so a real loss can be missed, or
reported as smaller than it was, in these cases:
- **A hard climb.** A level that sinks no faster than the engine can burn, which is three times its
  usual rate below 50 km/h, counts as burned. If it then rises again, that's fuel coming back. The
  engine also gets its whole allowance wherever no level settles for a long way. On a rough road,
  sloshing can look like such a climb, and hide a loss of up to about 40 liters in a 600-liter tank.
- **A gap.** A rise across a gap is fuel coming back, even if it was a refill. So is a rise that's
  still there when a gap begins, and the end of a slope that began in one. The same goes for a slope
  that touches a refill which is small, or wasn't seen within one stop.

## What's proved
These are about settled levels. They use the server's own estimate of the engine's burn, of what
the levels allow for it, and of the sensors' noise. Those estimates are only tested.
- The books always balance exactly, for a truck's life and for any period.
- No drop is posted while the latest level is on a slope or on unknown ground.
- At the level that the books are closed on, there's no drop if the fuel is where the books expect
  it, unless a refill before a fall or a change across a gap could have made up for that fall.
- A drop that was spotted at an earlier level is left out if the fuel is back where it was before
  that drop. That's within the noise, apart from any pending refills, and less the engine's usual
  burn or any more that the levels allow. If the level fell as the truck pulled in to that stop, it
  has to be back where it was on the way in.
- If one fall is all that's pending, and it began at a level that the books expected, it's a drop at
  its own stop whenever the books are still short, and the fuel is still down by twice the noise more
  than the levels allow for the engine. Its size, and a fall with gaps, refills or other falls around
  it, are only tested.
- If the last check was on level ground, and there's no gap or other change since, a fall of more
  than the engine can burn plus twice the noise is a drop at that level.
- Each closing leaves the books within twice the noise of its level, and never charges the engine
  more than it can burn.
- Every silence of over 10 minutes is counted as a gap, and a change is labeled unobserved exactly
  when the count differs between its two levels.

Checked on every write: readings and reports are never changed or removed, and a truck's events add
up to the changes in its books.

The rest is only tested. That includes settling the slosh, linked tanks, spotting changes, judging
which ground is level and which level to close on, the sizes of events, tokens, the text of replies,
and surviving crashes. Simulated trips over hills, with a known amount of fuel, test it end to end.
