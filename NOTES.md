# Notes

## Open questions
- **How does the server know that the ground is level?** SPEC.md gives it heights, speed and engine
  state, and none of those shows a slope. For now the office may mark a reading `level` or `slope`.
  Without marks, 100 km at cruising speed is taken to include level ground, and a drop waits for that.
- **How is consumption told from loss?** There's no flow meter. For now the office gives each truck's
  usual burn, and a fall that the engine could have burned is consumption.

## Rules that must always hold
1. A drop that recovers once the truck is on level ground is never reported as a loss.
2. Starting fuel plus refills, minus consumption and unexplained changes, equals ending fuel exactly.
3. A change during a gap in the readings is labeled unobserved, and is never a refill or a drop.
4. Sloshing, and fuel that moves between linked tanks, are never a refill or a drop.
5. Fuel that's really gone is reported, with the readings that show it.
6. A reading that was acknowledged is never lost or counted twice, and a report is never rewritten.
7. Nobody reads or writes a fleet's data without a token.
