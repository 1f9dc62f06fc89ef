# Reviews

Findings that have been fixed are taken out, and the rest keep their numbers.

## 2027-01-07, at 00d0868

Four bugs, all in what's reported as a drop, of which three are still open. I found none in the
protocol, the storage or the rule of a day.

**What I tried,** on the built server:
- Odd numbers, names and times, a line cut short, and wrong tokens.
- Four callers sending the same trip, and eight racing for the same receipt numbers.
- A kill while busy, a second server on the same data, a journal cut in half, and 10,000 trucks,
  nearly all with 8 tanks. No acknowledged reading was lost, and the damaged journal was refused.
- 3,805 wild trips. None gave an error, lost a gap, had a `short` with a gap in its reach, or had
  events that disagreed with its balance.
- 12,000 drawn trips with known siphonings, leans, hills and fills. 38 went wrong, some of them in
  ways that README.md names. Bugs 2 and 3 are cut down from the others.

**The inputs below** each have a new truck, `TRUCK T 2.5 40` and `TANK T main 0:0 60000:600`, so a
height is a hundredth of a liter. It starts with 400 liters, and sends a reading each minute from
00:01 on 2026-09-21 (UTC), with no sloshing and no marks. It burns exactly its usual rates.
- *Road* is 60 km/h. **Each input begins with 180 minutes of road, and ends with 300.**
- *Parked* is speed 0 with the engine off. A siphoning, a fill or a lean happens evenly while parked.
- A *lean* moves the level and not the fuel. It's gone at the next reading that's moving.
- A fill has an exact receipt, timed at its last minute.

### Bugs
**2. A lean at another stop hides a siphoning, and makes an honest purchase `short`.**
- Input: parked 10, a siphoning of 60 over 5, parked 10, road 40. Then parked 10, a lean of +60 over 2,
  parked 10, 1 minute at 20 km/h, road 40. Then parked 10, a fill of 200 over 10, parked 1.
- Right: a drop of 60, a refill of 200, and `matched`, which is what it gives without the lean. That's
  rule 8. README.md says that a rise which goes away again in a step isn't fuel coming back, and this
  one had been gone for 40 km before the pump.
- Got: no drop, `refill liters=150.06`, and `missing=49.94 verdict=short`. With a lean of +50, the
  drop is 20.46 and the refill 160.06.

**3. Two siphonings and a later fill all vanish, if the fill is about their sum.**
- Input: twice over, parked 10, a siphoning of 75 over 5, parked 10, road 40. Then parked 10, a fill
  of 160 over 10, parked 10.
- Right: two drops of 75, a refill of 160, and `matched`. Rule 8 says that a fall's liters don't go to
  a refill. README.md only lets a refill cancel a fall if it comes next and is no larger than that
  fall. A fill of 130 or of 200 gives all three events.
- Got: no event, `refills=0.00` in BALANCE, and `seen=0.00 verdict=short`. A fill of 150 does the same.
  README.md's proved rule about fuel that's where the books expect it demands this answer, so it
  clashes with rule 8.

**4. Long idling after a siphoning turns it into consumption.**
- Input: parked 10, a siphoning of 30 over 5, parked 10, and then 30 hours standing with the engine
  on, as in a border queue.
- Right: a drop at that stop, by rule 8. The level never rises, and sinks at exactly the usual idle
  rate. README.md says that what the engine might have burned isn't fuel coming back. With the engine
  off for those hours, there's a drop of 28.00.
- Got: STATUS lists a pending fall of 28.00 until the truck leaves. Then there's no event, and
  consumption is 30 too high. A siphoning of 20 is lost after 16 hours.

### Gaps for the owner to decide
README.md or NOTES.md names each of these. I saw each happen, and each could hurt someone.

*An honest driver is blamed:*
- **A quick fill can go to an earlier gap.** A gap of 20 minutes, road 50, and 121 liters in a 3-minute
  stop give an unobserved rise of 112.60 and `verdict=short`.
- **A lean that ends in a gap.** A lean of -50 that ends in a 20-minute gap, in which 40 liters go,
  gives a drop of 31.85.
- **An unmarked first stop.** With no road before it, the end of a slope that showed 50 liters too
  many gives a drop of 50.00.

*A theft isn't called one:*
- **A tracker that's switched off.** A siphoning of 60 that's plainly seen, and then 3 hours of
  silence, give only an unobserved event.
- **A truck that stays below 50 km/h on unmarked roads** gets no drop. A siphoning of 100 became an
  adjustment.
- **A quick siphoning.** 60 liters in a 3-minute stop, and then 120 minutes at 40 km/h, give no event.
- **Fuel that's bought back.** A siphoning of 150, road 40 and a fill of 150 give no event, though the
  purchase is `short`.

*A day isn't always enough for a verdict,* which the owner has since accepted:
- A receipt for 400 with a fill of 200 is still `waiting` after a week parked on unmarked ground.
- A false receipt for 250, a day from each of two fills of 100 at one stop, stays `waiting` while the
  truck is parked. Once it drives, the fills make one refill that's two days long, and only 50 of the
  250 is missing.
- If a parked truck's tracker reports every 30 minutes, the workshop receipt is `unclear`, not `short`.

## 2027-01-07, second review, at dcbe744

Four more bugs, numbered on from those above. One is still open.

**What I tried,** on the built server, where the first review hadn't looked:
- 4,000 drawn trips with readings from 10 seconds to 5 minutes apart, sloshing, marks, town traffic,
  and light and heavy loads. None gave an error, a false drop or a false refill.
- 6,000 with one hill, steep or gradual, alone or after a fill or a siphoning. Bug 6 is from those.
- Slow leaks, slow fills, towing and a sensor that drops out, and the `cleaned` levels and EVIDENCE.
- 107 trips split at random over two linked tanks, beside an unlinked one. Each gave the events that
  it gave with one tank, and its balances for periods that meet added up.
- Data from the servers of 168136b and 64fe204, each with 86 trucks in mid-trip. No level, event or
  balance changed, and the trips went on without an error. One that began on 168136b ended with no
  drop, where today's server alone gives one of 30. I didn't find out why.
- A store that can't be written. It gave `ERR down`, and all went in when sent again after a restart.

**The inputs below** are set up as in the first review, so each begins with 180 minutes of road and
ends with 300. A *hill* of +40 shows 40 liters too many in each of its readings, and moves no fuel.

### Bugs
**6. One short hill wipes out a fill that was plainly seen, and the honest purchase is `short`.**
- Input: parked 30, a fill of 60 over 10, parked 40, road 60. Then road 12 on a hill of -60, road 30,
  parked 10.
- Right: a refill at the pump and `matched`, which is what it gives without the hill. The fill shows
  for 40 minutes parked and 60 km, and again after the hill. README.md says that a change waits for
  100 km, and allows for fast slopes over less than half of that. This one is 12 km, an hour away from
  the pump, and isn't among its reasons for an honest `short`.
- Got: the receipt has `seen=0.00 verdict=short`. A `refill liters=60.00` is reported from 05:27 to
  06:48, where no fuel went in, and is a second purchase that's `extra`. Without the last stop, that's
  an adjustment. With only 10 minutes parked on each side of the fill, the receipt is `unclear`, and a
  hill of 6 minutes and -54, -60 or -66 is enough. A fill of 125 and a hill of -120 are then `short`.

### Gaps for the owner to decide
These follow from thresholds that README.md or NOTES.md gives. README.md's list of false drops has
neither of the first two.
- **A fall that comes back in a level yard is still a drop, if it lasts a quarter of an hour.** With
  every reading marked `level`, a sensor that reads 0 for 15 minutes while parked gives a drop of
  328.00, a refill of 328.00 and an `extra` purchase. A lean of -50 that comes back after 15 minutes
  does the same with 50. The wait for level ground is over by then, but SPEC.md's first rule says never.
- **A heavy load is called a loss.** 240 minutes of road at 1.6 times the usual burn give a drop of
  25.20, and a truck's rates can't be changed to suit its load.
- **Most of a leak on the road is consumption.** Of 60 liters that leak out over 180 minutes of road, 35
  are never reported.
