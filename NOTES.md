# Notes

## Open questions about the spec
- Is a weight that is exactly on the edge of the supports "within" them? Here it is, so the chair
  stands.
- Does "each key lifts or places one of its four legs" allow other keys? Here each leg has its own
  key, which lifts it and then places it. The arrows also shift the seat and aim a lifted foot, since
  a player couldn't otherwise choose a foothold or take the weight off a leg.
- Does the night pass in real time? Here it doesn't: moves take minutes, and thinking is free.

## Rules that must always hold
1. **Balance.** The chair stands exactly when the weight of chair and cat together is within its
   supports. Nothing is rounded.
2. **Reach.** No leg ever stretches beyond its reach.
3. **Footing.** A foot only stands on a foothold, and the chair only leans on a wall or hooks a
   railing that is really there.
4. **The cat.** It slides toward the lowest side, never uphill, and never off the seat.
5. **No surprises.** Before I lift a leg, the screen shows whether the chair will tip and where the
   cat will slide, and that is what happens.
6. **Opening time.** I win only by reaching the sea and getting back under the table by opening time.
7. **A fair night.** The walk can be done in time, and I can always back out of a bad stance.
