# Notes

## Open questions
None.

## Rules that must always hold
1. A rejected station has no influence on the grid. Leaving out one, several or all of them gives both
   grids bit for bit, and the same statuses for the accepted ones. Any that isn't accepted counts as
   rejected, and an untrusted station on trial is never accepted.
2. A station is never rejected just for being isolated, which is having fewer than two accepted
   neighbors on similar terrain. The limits apply to it as to any other.
3. A cell beyond the reach of every accepted station stays exactly as it was. Every accepted station is
   used in each cell that it reaches, unless `max_stations` others tell that cell more.
4. Each observation gets exactly one status, with its reason. Statuses and refusals keep their numbers.
5. No cell is corrected by more than an accepted station that reaches it departs from the forecast. Nor
   is it warmed, or cooled, by more than the stations that it's worked out from would do one at a time,
   added up on that side. The same goes for a trusted correction. A correction within both bounds isn't
   cut. A cell's uncertainty is from zero to `forecast_error`, and no cut changes it.
6. A call that's refused writes nothing.
7. A station is only contradicted by at least two accepted stations, which object on the same side. A
   station never objects to a reading for being too cold if it stands three quarters of `height_scale`
   or more above it, by their stated heights, in groups and on trial too. It's still a neighbor, counts
   in the score, and may object to a warm reading.
8. The stations' order doesn't change the grids.
9. A reading that the stations already accepted contradict doesn't come in with a group on the word of
   weaker stations, as its leader or as a backer. A station is weaker if two accepted neighbors object
   to the reading, on the same side, and each tells it more than that station does.
10. At most one copy of a reading is accepted, and a station is only a `duplicate` if a copy of it was
    judged.
11. A usable trusted reading is always accepted, and no other reading beyond the limits ever is. Trusted
    stations can widen what the limits allow, and never narrow it.

## Other rules
- Possible values are -100 to 70 °C, heights of -500 to 9,000 m, and land fractions of -0.01 to 1.01.
- A station exactly at the reach is beyond it.
- The grid extends half a step beyond its outer cells' centers. A station further out isn't used, even
  if it's within reach of a cell.
- A station beside missing cells takes its forecast from whichever of the four around it are there.
  One that's exactly at a missing cell's center after rounding, or on the line between two such, has no
  forecast.
- A station needs its own height. The grid's isn't used in place of a missing one.
- An expected error of zero is rejected, since feeds use it for "unknown". One under a thousandth of
  `forecast_error` counts as that much, also when copies are compared.
- A station with several faults gets the first of them, in the order of the statuses in README.md.
  Duplicates are only looked for among stations with no fault, and only those are held to the limits.
- A limit is compared with the departure as it's reported, and the trusted correction as a `float`,
  with no allowance for rounding.
- Stations that tell a place equally much go in order of y, x and then height. So with height ignored, the
  lowest of a crowd at one position are heard. At one place they go by a lot that's drawn from the reading
  alone, which favors neither cold nor warm, nor a trusted station, and doesn't change with the forecast.
- Copies of a reading are tried in turn: the trusted ones, then those with neither flag, then those on
  trial, and within each kind by the smallest error and then by their order. The first that passes stands
  for the reading, as it would if it had come alone, and the rest are `duplicate`. But the first to be
  tried is `contradicted` if none passes, and a copy on trial changes nothing for one that isn't. If the
  reading is beyond the limits and no usable copy is trusted, each copy is `too_warm` or `too_cold`.
