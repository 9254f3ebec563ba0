# Reviews

## 2027-01-09, at bb57150

Tried through the released C library, on four cores:
- The ticket's seven cases, the full-size country with and without trials, and eight calls at once. All held.
- 134,000 random scenes with trust, limits, trials, copies, signed zeros, missing cells, negative steps and
  absurd settings. Shuffling the stations, or leaving out rejected ones or those on trial, changed no grid.
  Sampled scores, neighbor counts and cells matched a separate solver, on the scenes with sane settings.
- About 30 kinds of crowd, of up to 50,000 stations, for time. That found bugs 1 and 2.

Below, the forecast and heights are 0, the land fraction is 1, the settings are the defaults, and stations
are unflagged with an error of 0.5, unless it says otherwise.

### Bugs

1. **A dense town takes minutes if a few precise stations disagree with it, with none trusted.**
   - Input: 200 by 200 cells of 1 km, with stations spread evenly at random within 10 km of the middle.
     30 read 0 ± 0.1 with an error of 0.1, and 50,000 read 5 ± 0.5 with an error of 1 (± is a standard
     deviation). That's a city whose private stations read warm.
   - Right: seconds. The same stations take 14 s if the crowd reads 0 ± 0.5, and the full-size country takes
     6 s here. README.md only warns of this with fewer than `max_stations` precise stations that are trusted.
   - Seen: 316 s, and 10 s with a crowd of 10,000. With the 30 trusted, it was stopped after 200 s.
2. **A crowd that's nearly at one position takes minutes.**
   - Input: the same grid, and 30,000 stations that read 0 ± 1, at random in a square 10 cm wide. A feed's
     default position could look like that after rounding or reprojection.
   - Right: about the 1.4 s that they take at exactly one position. All state the same error, so none of
     README.md's slow cases applies.
   - Seen: 155 s, and 13 s for 10,000. In a square of 1 mm it's 168 s, and within 5 m it's 17 s.
3. **A station exactly at a missing cell's center can be blended** (minor).
   - Input: one row of five cells with `first_x` 500.3 and a step of 1000, whose third temperature is NaN.
     One station reads -8 at x = 2500.3, which equals `first_x + 2 * step_x` as a double.
   - Right: `no_forecast` and no change, as NOTES.md says, and as it gives with 500 and 2500.
   - Seen: `isolated`, and the cells on either side became -7.51.

### For the owner to decide

README.md or NOTES.md names each of these gaps. They're listed because they could hurt. The grid is the
ticket's row of 41 cells, and positions are in km.

- **Should stations on trial check each other?** Four at 1, 3, 7 and 9 read 0, and one at 5 reads 25. With all
  five on trial, each is `on_trial` ("it passed the checks") with no score. Unflagged, the fifth is
  `contradicted`, with a score of 44. So a trial gives no scores for a network in a new area.
- **Should they bear each other out?** Four at 0, 1, 2 and 3 read 0, and two at 10 and 11 read -8. Unflagged,
  both are `consistent`. On trial, both are `contradicted`, so a sound network in a hollow looks faulty.
- **Should a cold pool be lost whole?** Stations stand every 2 km from 0 to 40. The five from 16 to 24 read
  -8, and the rest 0. All five are `contradicted`, and the cell at 20 stays 0. SPEC.md is about such cold,
  though here the terrain doesn't mark it.
- **Should distant stations outvote close ones?** Three at 0, 1 and 3 read 0, and one at 2 reads 15, which is
  `contradicted`. Add three at 17, 18 and 19 that read 15: it's `consistent`, the first three are
  `contradicted`, and its cell is 14.4. If the distant three state an error of 100, it still gets in, as
  `disputed`, and its cell is 4.0.
- **Should one trusted station be able to reject others?** It's at 5 and reads 0, and two at 4 and 6 read 20.
  With no limits, all are `disputed`, and its own cell is 13.1.
- **Should two wrong trusted stations win?** Two at 4 and 6 read 15, and four untrusted at 1, 3, 7 and 9 read
  0. The four are `contradicted`, and the cell at 5 is 14.6. The trusted two are `isolated`, so watching for
  `disputed`, as README.md advises, doesn't find them.
- **Should near copies count twice?** Beside four at 0, 1, 2 and 3 that read 0, one at 10 that reads 8 is
  `contradicted`. Sent again a meter away, both are `consistent`, and the cell is 7.1.
- **Should equal readings at one rounded position count once?** Ten at 5 read 0, and three there read 10,
  10.1 and 10.2. The three win, and the cell is 9.9.
- **Should the limits be on by default?** A lone station that reads 60 is `isolated`, and its cell is 56.5. But
  with a cold limit of 10 and none trusted, five that all read -12 are `too_cold`, and no cell changes.

## 2027-01-09, a second look, at ecc1838

Tried through the released C library, on four cores, where the first review didn't look:
- Terrain, and what the cells between stations get: valleys, peaks, coasts and the edge of a town. That found bug 1.
- The full-size country with 28 changes of settings or feed, such as kelvin, holes in the grid, rounded positions
  and a feed sent twice. None gave a stray NaN, or took over 10 s, except `max_stations` of 50, at 17 s.
- Other shapes, for time: a grid of 50 m, one of 25 km, one column, a road, a ring, a mast and 500,000 stations.
  That found bug 2.
- The C side: floating-point traps and modes, a fork, signals, a stack of 128 KB, and 3,000 calls for leaks. Inside
  `gridblend_TRY`, overlapping grids, an unknown unit and 354 memory limits. All held, and no call that ran out
  of memory had changed a temperature.

The defaults for the cases are as in the first review, and positions are in km. Its bugs weren't tried again.

### Bugs

1. **A far mountain station lets a local slope be extrapolated, and warms the lowland by 10 degrees.**
   - Input: one row of 101 cells of 1 km, where the cell at 90 is 1,200 m high. Stations at 20 and 22 read -8
     and 0, with errors of 0.2. One on the peak, at 90 and 1,200 m, reads 10. That's a cold hollow and a mild
     summit, as in a winter inversion.
   - Right: about 0 from 31 to 40. Those cells get 0.00 from the two low stations alone, and 0.00 from the peak's
     alone, whose correlation with the cell at 31 is 4e-10. README.md says that a steep local slope isn't
     extrapolated, and SPEC.md that corrections spread over similar terrain.
   - Seen: the cell at 30 is 0.00, the one at 31 is **9.38** with an uncertainty of 1.01, and those at 35 and 40
     are **10.00**. All three stations are `isolated`. It's the same if the peak's states an error of 1,000.
     The proved bound on a correction is met, so it's too loose to rule this out.
   - With errors of 0.5: replace the low two by nine at 16 to 24 that read -8, -7 and so on to 0. All nine are
     `consistent`, and the cell at 40 is 4.07 with the peak's station, and 0.00 without.
   - It opens the limits too. Trust the first three, set a warm limit of 6, and add one at 45 that reads 15.
     It's accepted, and the cell at 40 is 15.00. Without the peak's station it's `too_warm`, and the cell is 0.00.
2. **With `height_scale` at infinity, a crowd at one position takes minutes if its heights differ.**
   - Input: 200 by 200 cells of 1 km, and 30,000 stations at (100, 100) that read 0 ± 0.5, with heights at random
     from 0 to 100 m, not rounded. A feed's default position could look like that. The header offers infinity as
     the way to ignore height.
   - Right: about a second. They take 0.8 s with the default `height_scale`, and 0.6 s with infinity and equal
     heights. All state the same error, so none of README.md's slow cases applies.
   - Seen: stopped after 450 s, and 69 s for 10,000. With heights in whole meters, 30,000 take 12.5 s. It
     resembles the first review's bug 2, so try both after a fix.

### For the owner to decide

These follow from the rules as they're written, but could hurt. The grid is the ticket's row, unless it says otherwise.

- **Should hilltops outvote a valley 200 m deep?** The ground is at 200 m, except for the cell at 20, which is at
  0 m. Six on top, at 14, 16, 18, 22, 24 and 26, read 0, and one on the floor reads -8. It's `contradicted`, and its
  cell stays 0. At 250 m deep, -8 gets in and -9 doesn't. That's the case that SPEC.md opens with.
- **Should a town hide the stations outside it?** Twenty stand 50 m apart from 0 and read 0, and one at 30 reads
  -8. The map jumps from 0.00 at 15 to -4.19 at 16. With nineteen it's smooth, at -3.86 and -4.20. Put a trusted
  one at 7 instead, that reads -8 with an error of 1.5: it's accepted, but its own cell stays 0.00.
- **Should useless neighbors count as a check?** Two at 1 and 3 read 0 with an error of 999, as a feed might
  write for "unknown". One at 2 that reads 30 is `consistent` ("its neighbors bear it out"), with a score of
  0.04, and its cell is 28.2.
- **Should one station's repeated reports count as several stations?** Four at 1, 3, 7 and 9 read 0, and a faulty
  one at 5 comes four times, as 10, 10.1, 10.2 and 10.3. The sound four are `contradicted`, and the cell is 9.99.
  README.md doesn't tell the job to pass one reading for each station.
- **Should so many faulty stations go unchecked?** On the made-up country, 51 of the 53 that get in are `isolated`,
  and 16,279 cells end up over 5 degrees off, the worst by 18.8. With `neighbor_correlation` at 0 it's 164 cells,
  and no more sound stations are rejected, though real valleys would then be easier to outvote.
