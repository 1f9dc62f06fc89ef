# Notes

## Rules that must always hold
1. A fall that's all made up once the truck is on level ground is never reported as a loss. That holds
   whatever fills come before or after it, and allows for the burn in its early gaps.
2. Starting fuel plus refills, minus consumption and unexplained changes, equals ending fuel exactly.
3. A change during a gap in the readings is labeled unobserved, and is never a refill or a drop.
4. Sloshing, and fuel that moves between linked tanks, are never a refill or a drop. With the engine
   off, speeds of up to 10 km/h change no level or event.
5. Fuel that's really gone is reported, with times, levels and readings that cover its going, within the
   noise. If it's seen to go at a stop, it's a drop at that stop, and its liters don't go to consumption,
   to a gap or to a refill. Where this clashes with rule 1, rule 1 wins.
6. A fill of a tenth of the capacity or more that's still there on level ground is a refill, however
   slow the road before it, and its times take in its stop. README.md's limits have the exceptions.
7. A slope moves the cleaned level no further after a slow road than straight after open road.
8. A reading or a receipt that was acknowledged is never lost, changed or counted twice, except that a
   receipt can be voided, for good. A report is never rewritten.
9. Nobody reads or writes a fleet's data without a token.
10. Every refill, and every receipt that isn't void, counts in exactly one purchase, whatever order
    receipts arrive in. Paid minus seen equals the five verdicts' liters exactly, and periods that meet
    add up.
11. A purchase is never `short` while its refill waits for level ground, or with a gap in its reach.
12. Neither a receipt nor the passing of a day closes the books, or changes a level, an event or a
    balance. Once the books are closed 2 hours past a purchase, the day doesn't change its verdict.

## Other rules

### Readings and levels
- A reading is refused if it's older than the truck's latest, more than an hour ahead of the server's
  clock, or has a height outside its tank's table. An exact repeat is accepted and does nothing.
- Up to 2 km/h is standing, and so is up to 10 with the engine off. READINGS and EVIDENCE still show the
  speed that was sent.
- A standing level skips the stop's first minute, and takes 2 minutes and 3 readings. A moving one takes
  5 minutes and 5 readings, and up to an hour on a rough road.
- The engine may burn a quarter more than usual, and three times as much below 50 km/h. It burns nothing while it's off, or in a
  gap, where its burn is part of the unobserved change. A fall on the road that it could have burned is
  consumption, and it gets its whole allowance wherever no level settles for a long way.
- On a slope, `cleaned` doesn't rise. From one level to the next on a slow road, it falls by no more than
  the engine can burn, apart from what's spotted. It only moves faster, or rises, to get back to the fuel
  that the levels' burn would leave, as it does when a slope ends, or when a small rise goes again as the
  truck leaves its stop.

### Closing the books
- A level that agrees with the books closes them at once, on marked level ground or open road, unless
  a fall is pending. Then it takes the whole wait, and STATUS lists a fall that came back on the road
  until that's over. On open road, the level also has to agree with the burn that the levels showed.
- The wait on open road goes on from 100 to 150 km while over a third of its levels disagree with the
  rest. A new pending change starts the wait again.
- What the spotted changes don't explain goes to a gap if there was one, then to top-ups, then to the
  engine, then to the size of a refill, and only then to a new event.
- A change within the noise is carried forward until it adds up. A drop that wasn't seen within one stop
  has to be twice the noise, and is dated from the last closing that carried forward no more than a
  quarter of the noise.
- Every gap gives an unobserved event, even of 0 liters. Gaps with no level between them give one.
- After two tankfuls or 50 pending changes with no level ground, the books are closed anyway, and
  the pending falls become adjustments. Falls that came back are left out first, and don't count.
- A balance runs between closings of the books: each end moves back to the last one, or the start
  forward to the first. It leaves out what's pending.

### Falls that come back
- A rise is fuel coming back, unless it's seen to go away again in a step, faster than the engine can
  burn. That includes a rise across a gap, and one that's still there when a gap begins. What the engine
  might have burned isn't fuel coming back.
- A fall is forgiven if no more than the noise is missing, or twice the noise once it has seemed to be
  back for three levels, with no step down on the open road since. It keeps its whole size if no more
  than the noise came back, or up to twice that after a climb.
- A fall stays forgiven after a new change if it had been back for 50 km of open road or on marked level
  ground, or had seemed to be back for three levels and still was. So does one that's back at the end of
  a stop marked `level`, even after only one level.
- A rise that's no larger than the fall before it is a recovery at any size, if nothing else brought that
  back. So is a larger one, if no more than that is left of it on level ground.
- A rise and then a fall that cancel out within one stop are both left out. If a stop has both falls and
  rises of up to a fifth of the capacity, they're all left out whenever the books add up without them,
  or its early gaps can explain what the books are short of.
- If the fuel fits the usual burn, and isn't short of the burn that was seen, the drops are cut down
  to what came in to make up for them, plus the noise. The latest are cut first. What came in is the
  refills before the last fall, and the net change across the gaps that showed more than the noise.
  Later refills only count if the fuel fell in such a gap.
- A fall that only ends the slope that the truck stopped on is left out, whatever refills came before it.
  A stop that isn't marked `level` is taken to be on a slope as far as it shows more fuel than the books
  and every rise since can account for.
- At a truck's first stop, before any level marked `level`, a fall from readings marked `slope` to
  readings marked `level` is an adjustment. That's all that the level fell without a pause, up to the
  first level that's marked `level`. What went before a pause, or after that level, is still a fall, and
  no other change of mark excuses one. The first stop is the first at which a level settles, if that's
  before the books are checked on level ground. It lasts until a reading shows the truck moving.
- A fall's *early gaps* are those that begin after it, before the truck has since had 10 km of open
  road or a settled level marked `level`. The kilometers add up over any stops and gaps, and are those
  of settled levels, as in the wait of 100 km. The level that ends the fall counts as one since.
- The truck is taken to have driven through an early gap at 60 km/h, at its usual rate. As far as the
  fuel fell by less than that, or rose, the difference came back. It comes off the drop, and that gap's
  event takes it up. A gap's liters count once, and go to the latest fall first.
- A rise that comes next after a fall's early gaps is its recovery, if it's no larger than the fall
  and makes up all that they leave. So 60 liters siphoned, a gap and a refill of 60 give no drop or refill.

### Fills
- A fill after a fall is measured from the last five readings, over at least 4 minutes, that held steady
  in the hour before the fill's level, moving or standing. They have to be above the fall by more than
  the noise, and more if they slosh. Any lower reading at the pump counts in their place.
- A rise between two stops is pending only if it's over a fifth of the capacity, or if both are
  marked level. A rise with no stop at all is an adjustment.
- A *top-up* is a smaller rise across a stop, of over a tenth of the capacity less the noise, that level
  ground bears out. Its refill runs between the levels on each side of the stop, or spans all the stops
  that it may have been at. A lone one that the engine couldn't have taken runs from the last closing.
  One that was seen to go in, with no slope beside it, becomes pending when a later fall does.

### Receipts and purchases
- A receipt's number is a name, and numbers are compared and sorted byte by byte, so `A10` comes before
  `A2`, and `a1` isn't `A1`. For RECEIPTS, the X in `more from=X` is a time, a comma and a number.
- A receipt is refused for the first of these that fits: `future`, a `missing` truck, `conflict`, `full`.
- For a verdict, a tank's books opened at the `from` of its whole BALANCE, and are closed up to its
  `to`. A truck with no tanks, or with a tank that has no level yet, has only `waiting` purchases.
- A purchase that would be `short` is `unclear` if its books are open, and its reach touches a gap that's
  no event yet, or the time since some tank's latest level began. Like its event, a gap runs from the
  level before it through the level after it.
- Otherwise it's `waiting` while a rise in its reach is pending, even if the books are closed or a day has
  passed. Rises at one stop that would make one refill count from the first to the last.
- With open books, it's also `waiting` if closing them at the latest level would find a rise of over the
  noise across its reach, unless the readings in its reach are all standing, or all at 50 km/h or more.
  Liters that would be added to a gap or a refill, or leave the engine less than three quarters of its
  usual burn, count as a rise since the last closing.

### Sizes and connections
- Nothing is removed. Tanks and links can't change after a truck's first reading, so a truck whose
  tanks change is added under a new name.
- Names have up to 32 letters, digits, `-` and `_`. There can be 10,000 trucks, each with 8 tanks and
  100,000 receipts, counting the void ones. A line can have 8,192 bytes. Heights are whole numbers up to
  65,535, and speeds up to 250. Liters have two decimal places, up to 100,000 in a tank and 500 in a rate.
- The server closes a connection after `ERR denied`, `unknown`, `long` or `down`, or 15 idle minutes.
  After `down` a write may have been saved, so send it again.
