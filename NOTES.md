# Notes

## Open questions
- **How does a jack turn?** The spec doesn't say. Here the forks take one square and the worker the
  square behind. It's pushed or pulled along its own line. To turn it or shunt it sideways takes a
  clear block of two by two, so lanes can be one square wide but aisles need two.
- **What counts as blocking?** A pallet blocks an earlier departure if, left where it is, it stops
  that departure from getting out or makes it take more digging. Pallets that haven't arrived yet
  aren't counted, since nobody knows where they will stand.
- **A day or a week?** The spec rehearses a day and loads a week. The rehearsal starts at the first
  job and can go on through every day, and the move list is split by day.

## Rules that must always hold
1. A pallet is lifted only from an open side that accepts the jack.
2. The worker and the jack never pass through a wall or a pallet, on the way in or on the way out.
3. Every pallet is in exactly one place after each move, and no two share a spot.
4. If I can reach a spot that blocks no earlier departure, I'm only offered spots like that.
5. Before I set a pallet down, I see every earlier shipment that it would bury.
6. The crew can follow the move list as written, and it counts every double handling.
