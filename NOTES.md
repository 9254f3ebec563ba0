# Notes

## Open questions
SPEC.md leaves these open. Each says what the library does today.

- **Which coordinates?** Grids are regular, in a map projection, and positions are in meters. The
  job projects latitudes and longitudes before it calls.
- **Should a lone station that's far from the forecast be believed?** It is, as long as air can have
  that temperature, since it may be the cold valley that the forecast missed. So a broken lone
  station is believed too. Its report has the departure, for the job to watch.
- **Who wins when just two neighbors disagree?** Neither. Nothing says which is wrong, so both are
  kept. It takes two stations to reject a third.
- **What if rejections go in a circle?** Rarely, A gets B rejected, which gets A rejected, which
  clears B. No choice is then consistent. After four appeals, whichever is out stays out as
  `unsettled`, so that no contradicted reading reaches the grid. It may be a good station, and a
  neighbor that spoke against it may have been rejected too.

## Rules that must always hold
1. A rejected station has no influence on the grid. Leaving it out of the call changes nothing.
2. A station is never rejected just for being isolated.
3. A cell beyond the reach of every accepted station stays exactly as it was.
4. Each observation gets exactly one status, with its reason.
5. No cell is corrected by more than a station departs from the forecast.
6. A call that's refused writes nothing.

## Other rules
- Possible values are -100 to 70 °C, heights of -500 to 9,000 m, and land fractions of -0.01 to 1.01.
- A station exactly at the reach is beyond it.
- The grid extends half a step beyond its outer cells' centers. A station further out isn't used, even
  if it's within reach of a cell.
- A station beside missing cells takes its forecast from whichever of the four around it are there.
- A station needs its own height. The grid's isn't used in place of a missing one.
- An expected error of zero is rejected, since feeds use it for "unknown". One under a thousandth of
  `forecast_error` counts as that much.
- A station with several faults gets the first of them, in the order of the statuses in README.md.
  Duplicates are only looked for among stations with no fault.
- Of duplicates, the one with the smallest error is kept, and then the first.
