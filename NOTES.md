# Notes

## Open questions
None.

## Rules that must always hold
1. A rejected station has no influence on the grid. Leaving out one, several or all of them gives both
   grids bit for bit, and the same statuses for the accepted ones. Any that isn't accepted counts as
   rejected here, so that includes one that's `on_trial`.
2. A station is never rejected just for being isolated, which is having fewer than two accepted
   neighbors on similar terrain. The limits apply to it as to any other.
3. A cell beyond the reach of every accepted station stays exactly as it was.
4. Each observation gets exactly one status, with its reason.
5. No cell is corrected by more than an accepted station that reaches it departs from the forecast.
   Its uncertainty is from zero to `forecast_error`.
6. A call that's refused writes nothing.
7. A station is only contradicted by stations that were accepted, and it takes at least two, which
   both object on the same side.
8. The stations' order doesn't change the grids.
9. Every accepted station is used, in each cell that it reaches, unless `max_stations` others tell that
   cell more.
10. A station is only a `duplicate` if a copy of it was judged.
11. A reading that the stations already accepted contradict doesn't come in with a group on the word of
    weaker stations, as its leader or as a backer. A station is weaker if two accepted neighbors object
    to the reading, on the same side, and each tells it more than that station does.
12. A usable trusted reading is always accepted, once. No other reading beyond the limits ever is.
13. Trusted stations can widen what the limits allow, and never narrow it.
14. With no trusted station and no limits, every answer is what it was before those were added, bit for
    bit, except where rules 17 and 18 change it. Statuses and refusals keep their numbers.
15. An untrusted station on trial is never accepted.
16. With no station on trial, every answer is what it was before trials were added, bit for bit, with
    the same exceptions.
17. No cell is warmed, or cooled, by more than the stations that it's worked out from would do one at a
    time, added up on that side. The same goes for a trusted correction. A correction that's within this
    and rule 5 isn't cut, and no uncertainty changes with a cut.
18. A station never objects to a reading for being too cold if it stands three quarters of `height_scale`
    or more above it, by their stated heights. That holds in rules 7 and 11, and on trial. It's still a
    neighbor, counts in the score, and may object to a warm reading.

## Other rules
- Possible values are -100 to 70 °C, heights of -500 to 9,000 m, and land fractions of -0.01 to 1.01.
- A station exactly at the reach is beyond it.
- The grid extends half a step beyond its outer cells' centers. A station further out isn't used, even
  if it's within reach of a cell.
- A station beside missing cells takes its forecast from whichever of the four around it are there.
  One that's exactly at a missing cell's center, or on the line between two such, has no forecast.
- A station needs its own height. The grid's isn't used in place of a missing one.
- An expected error of zero is rejected, since feeds use it for "unknown". One under a thousandth of
  `forecast_error` counts as that much, also when copies are compared.
- A station with several faults gets the first of them, in the order of the statuses in README.md.
  Duplicates are only looked for among stations with no fault, and only those are held to the limits.
- A limit is compared with the departure as it's reported, and the trusted correction as a `float`,
  with no allowance for rounding.
- The lot that chooses among stations at one place is drawn from the reading alone. It favors neither
  cold nor warm, nor a trusted station, and doesn't change with the forecast.
- Stations that tell a place equally much from different places go in order of y, x and then height. So
  with height ignored, the lowest of a crowd at one position are heard.
- At most one copy of a reading is accepted. If it has usable trusted copies, that's the one of those
  with the smallest error, and of equal ones the first. Every other usable copy is a `duplicate`.
- If it has none and is beyond the limits, each copy is `too_warm` or `too_cold`.
- Otherwise the copy with the smallest error is tried first, and of equal ones the first. If it's
  contradicted at its turn, one with a larger error may get in, as it would if it had come alone. The
  rest are `duplicate`, except that if none gets in, the first to be tried is `contradicted`.
- Copies on trial are tried after all the others, whatever errors they state, and change nothing for
  those. If another copy is accepted, they're `duplicate`. Otherwise the most precise that passes is
  `on_trial`, and the rest are `duplicate`, except that the first to be tried is `contradicted` if none
  passes and every copy is on trial.
