# Notes

## Open questions
- **Must a doubtful station be rejected whenever some other choice would suit every station?** It
  isn't. No search is made for such a choice, since which ones exist depends on the rejected stations,
  and rule 1 comes first. The station is kept as `disputed`.

## Rules that must always hold
1. A rejected station has no influence on the grid. Leaving out one, several or all of them gives both
   grids bit for bit, and the same statuses for the accepted ones.
2. A station is never rejected just for being isolated, which is having fewer than two accepted
   neighbors on similar terrain.
3. A cell beyond the reach of every accepted station stays exactly as it was.
4. Each observation gets exactly one status, with its reason.
5. No cell is corrected by more than an accepted station that reaches it departs from the forecast.
   Its uncertainty is from zero to `forecast_error`.
6. A call that's refused writes nothing.
7. A station is only contradicted by stations that were accepted, and it takes at least two, which
   both object on the same side.
8. The stations' order doesn't change the grids.
9. Every accepted station is used, in each cell that it reaches, unless `max_stations` others tell that
   cell more.
10. A station is only a `duplicate` if a copy of it was judged.

## Other rules
- Possible values are -100 to 70 °C, heights of -500 to 9,000 m, and land fractions of -0.01 to 1.01.
- A station exactly at the reach is beyond it.
- The grid extends half a step beyond its outer cells' centers. A station further out isn't used, even
  if it's within reach of a cell.
- A station beside missing cells takes its forecast from whichever of the four around it are there.
- A station needs its own height. The grid's isn't used in place of a missing one.
- An expected error of zero is rejected, since feeds use it for "unknown". One under a thousandth of
  `forecast_error` counts as that much.
- A station with several faults gets the first of them, in the order of the statuses in README.md.
  Duplicates are only looked for among stations with no fault.
- Where stations with the same position, height and error compete for a place in a system, they're
  taken by a lot that each reading draws. It favors neither cold nor warm, and is the same in every call.
- At most one copy of a reading is accepted. The one with the smallest error is tried first, and of
  equal ones the first. If it's contradicted at its turn, one with a larger error may get in, as it
  would if it had come alone. The rest are `duplicate`, except that if none gets in, the first to be
  tried is `contradicted`.
