# Notes

## Open questions
SPEC.md leaves these open. Each says what the library does today.

- **Which coordinates?** Grids are regular, in a map projection, and positions are in meters. The
  job projects latitudes and longitudes before it calls.
- **Should a lone station that's far from the forecast be believed?** It is, as long as air can have
  that temperature, since it may be the cold valley that the forecast missed. So a broken lone
  station is believed too. Its report has the departure, for the job to watch.
- **Who wins when just two neighbors disagree?** Neither. Nothing says which is wrong, so both are
  kept. It takes two stations to reject a third.
- **What if rejections go in a circle?** Rarely, A gets B rejected, which gets A rejected, which
  clears B. No choice is then consistent. After four appeals, whichever is out stays out as
  `unsettled`, so that no contradicted reading reaches the grid. It may be a good station, and a
  neighbor that spoke against it may have been rejected too.

## Rules that must always hold
1. A rejected station has no influence on the grid. Leaving it out of the call changes nothing.
2. A station is never rejected just for being isolated.
3. A cell beyond the reach of every accepted station stays exactly as it was.
4. Each observation gets exactly one status, with its reason.
5. No cell is corrected by more than a station departs from the forecast.
6. A call that's refused writes nothing.
