# Notes

## Open questions
- **Must a doubtful station be rejected whenever some other choice would suit every station?** It
  isn't. No search is made for such a choice, since which ones exist depends on the rejected stations,
  and rule 1 comes first. The station is kept as `disputed`. That can be a gross error. On a flat strip,
  stations at 0 to 5 km read 0, and one at 8 km reads 20 and is rejected. Add one at 27 km that reads 20,
  and the two come in as a group, which moves the cell at 8 km by 11 degrees. A group could be barred
  from bringing in a station that accepted ones contradict, at the price of the edges of cold pools.
- **Should a station with a huge stated error have a full vote in a group?** It has. The one at 27 km
  above does the same with an error of 100. The alternative is a limit on the error of a group's members.
- **What makes two observations the same one?** Today it's exactly the same position, height and reading.
  The alternative is a station id, which would change the C interface. Today's rule errs both ways:
  - If two feeds put one station a meter apart, it vouches for itself. With 25,000 of the made-up country's
    stations each sent twice like that, 33% of the faulty ones are kept, against 15% for exact copies.
  - If a feed rounds both positions and readings, many sound stations count as one, and the faulty ones
    can outvote them. At 10 km and whole degrees, some of that country's towns are over 7 degrees off.
    At 1 km and whole degrees, or 10 km and tenths, they aren't harmed.
- **Must hundreds of copies of a rejected reading, each with another error, be quick?** They aren't.
  Rule 1 gives each copy its own try with each partner, so two such readings side by side take 2 s with
  400 copies each, and 13 s with 800. Judging a pair without its stated errors would avoid that.

## Rules that must always hold
1. A rejected station has no influence on the grid. Leaving out one, several or all of them gives both
   grids bit for bit, and the same statuses for the accepted ones.
2. A station is never rejected just for being isolated, which is having fewer than two accepted
   neighbors on similar terrain.
3. A cell beyond the reach of every accepted station stays exactly as it was.
4. Each observation gets exactly one status, with its reason.
5. No cell is corrected by more than an accepted station that reaches it departs from the forecast.
   Its uncertainty is from zero to `forecast_error`.
6. A call that's refused writes nothing.
7. A station is only contradicted by stations that were accepted, and it takes at least two, which
   both object on the same side.
8. The stations' order doesn't change the grids.
9. Every accepted station is used, in each cell that it reaches, unless `max_stations` others tell that
   cell more.
10. A station is only a `duplicate` if a copy of it was judged.

## Other rules
- Possible values are -100 to 70 °C, heights of -500 to 9,000 m, and land fractions of -0.01 to 1.01.
- A station exactly at the reach is beyond it.
- The grid extends half a step beyond its outer cells' centers. A station further out isn't used, even
  if it's within reach of a cell.
- A station beside missing cells takes its forecast from whichever of the four around it are there.
  One that's exactly at a missing cell's center, or on the line between two such, has no forecast.
- A station needs its own height. The grid's isn't used in place of a missing one.
- An expected error of zero is rejected, since feeds use it for "unknown". One under a thousandth of
  `forecast_error` counts as that much.
- A station with several faults gets the first of them, in the order of the statuses in README.md.
  Duplicates are only looked for among stations with no fault.
- The lot that chooses among stations at one place is drawn from the reading alone. It favors neither
  cold nor warm, and doesn't change with the forecast.
- At most one copy of a reading is accepted. The one with the smallest error is tried first, and of
  equal ones the first. If it's contradicted at its turn, one with a larger error may get in, as it
  would if it had come alone. The rest are `duplicate`, except that if none gets in, the first to be
  tried is `contradicted`.
