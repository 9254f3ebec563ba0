# Reviews

## 2027-01-09, at bb57150

Tried through the released C library, on four cores:
- The ticket's seven cases, the full-size country with and without trials, and eight calls at once. All held.
- 134,000 random scenes with trust, limits, trials, copies, signed zeros, missing cells, negative steps and
  absurd settings. Shuffling the stations, or leaving out rejected ones or those on trial, changed no grid.
  Sampled scores, neighbor counts and cells matched a separate solver, on the scenes with sane settings.
- About 30 kinds of crowd, of up to 50,000 stations, for time. That found bugs 1 and 2.

Below, the forecast and heights are 0, the land fraction is 1, the settings are the defaults, and stations
are unflagged with an error of 0.5, unless it says otherwise.

### Bugs

1. **A dense town takes minutes if a few precise stations disagree with it, with none trusted.**
   - Input: 200 by 200 cells of 1 km, with stations spread evenly at random within 10 km of the middle.
     30 read 0 ± 0.1 with an error of 0.1, and 50,000 read 5 ± 0.5 with an error of 1 (± is a standard
     deviation). That's a city whose private stations read warm.
   - Right: seconds. The same stations take 14 s if the crowd reads 0 ± 0.5, and the full-size country takes
     6 s here. README.md only warns of this with fewer than `max_stations` precise stations that are trusted.
   - Seen: 316 s, and 10 s with a crowd of 10,000. With the 30 trusted, it was stopped after 200 s.
2. **A crowd that's nearly at one position takes minutes.**
   - Input: the same grid, and 30,000 stations that read 0 ± 1, at random in a square 10 cm wide. A feed's
     default position could look like that after rounding or reprojection.
   - Right: about the 1.4 s that they take at exactly one position. All state the same error, so none of
     README.md's slow cases applies.
   - Seen: 155 s, and 13 s for 10,000. In a square of 1 mm it's 168 s, and within 5 m it's 17 s.
3. **A station exactly at a missing cell's center can be blended** (minor).
   - Input: one row of five cells with `first_x` 500.3 and a step of 1000, whose third temperature is NaN.
     One station reads -8 at x = 2500.3, which equals `first_x + 2 * step_x` as a double.
   - Right: `no_forecast` and no change, as NOTES.md says, and as it gives with 500 and 2500.
   - Seen: `isolated`, and the cells on either side became -7.51.

### For the owner to decide

README.md or NOTES.md names each of these gaps. They're listed because they could hurt. The grid is the
ticket's row of 41 cells, and positions are in km.

- **Should stations on trial check each other?** Four at 1, 3, 7 and 9 read 0, and one at 5 reads 25. With all
  five on trial, each is `on_trial` ("it passed the checks") with no score. Unflagged, the fifth is
  `contradicted`, with a score of 44. So a trial gives no scores for a network in a new area.
- **Should they bear each other out?** Four at 0, 1, 2 and 3 read 0, and two at 10 and 11 read -8. Unflagged,
  both are `consistent`. On trial, both are `contradicted`, so a sound network in a hollow looks faulty.
- **Should a cold pool be lost whole?** Stations stand every 2 km from 0 to 40. The five from 16 to 24 read
  -8, and the rest 0. All five are `contradicted`, and the cell at 20 stays 0. SPEC.md is about such cold,
  though here the terrain doesn't mark it.
- **Should distant stations outvote close ones?** Three at 0, 1 and 3 read 0, and one at 2 reads 15, which is
  `contradicted`. Add three at 17, 18 and 19 that read 15: it's `consistent`, the first three are
  `contradicted`, and its cell is 14.4. If the distant three state an error of 100, it still gets in, as
  `disputed`, and its cell is 4.0.
- **Should one trusted station be able to reject others?** It's at 5 and reads 0, and two at 4 and 6 read 20.
  With no limits, all are `disputed`, and its own cell is 13.1.
- **Should two wrong trusted stations win?** Two at 4 and 6 read 15, and four untrusted at 1, 3, 7 and 9 read
  0. The four are `contradicted`, and the cell at 5 is 14.6. The trusted two are `isolated`, so watching for
  `disputed`, as README.md advises, doesn't find them.
- **Should near copies count twice?** Beside four at 0, 1, 2 and 3 that read 0, one at 10 that reads 8 is
  `contradicted`. Sent again a meter away, both are `consistent`, and the cell is 7.1.
- **Should equal readings at one rounded position count once?** Ten at 5 read 0, and three there read 10,
  10.1 and 10.2. The three win, and the cell is 9.9.
- **Should the limits be on by default?** A lone station that reads 60 is `isolated`, and its cell is 56.5. But
  with a cold limit of 10 and none trusted, five that all read -12 are `too_cold`, and no cell changes.
