# gridblend

gridblend is a library for C that corrects a forecast temperature grid with readings from weather stations.
It checks each station against its neighbors, spreads the accepted readings over similar terrain, and writes
each cell's uncertainty. So a valley can get the cold that its station records and the forecast missed.
[METHOD.md](METHOD.md) explains how.

## Correct a grid

Save this as example.c in this folder. It has a row of three cells, the last of them on a hill, and one
station that reads 10 degrees colder than the forecast.

```c
#include <stdio.h>
#include "gridblend.h"

int main(void) {
  gridblend_Layout layout = {.columns = 3, .rows = 1, .step_x = 1000, .step_y = 1000};
  float heights[] = {100, 150, 900}, land[] = {1, 1, 1};
  float temperatures[] = {-2, -2, -7}, uncertainties[3];
  gridblend_Station station = {.x = 0, .y = 0, .height = 100, .temperature = -12, .error = 0.5f};
  gridblend_Settings settings = gridblend_default_settings();

  gridblend_ReportListOrProblem result = gridblend_blend(
    &layout, (gridblend_F32Slice){heights, 3}, (gridblend_F32Slice){land, 3},
    (gridblend_StationSlice){&station, 1}, &settings,
    (gridblend_MutableF32Slice){temperatures, 3}, (gridblend_MutableF32Slice){uncertainties, 3});
  if (result.kind == gridblend_ReportListOrProblem_failed) return 1;  // See gridblend_problem_text.

  gridblend_Str status = gridblend_status_name(result.ok.data[0].status);
  printf("%.*s: %.1f %.1f %.1f\n", (int)status.size, status.data, temperatures[0], temperatures[1],
         temperatures[2]);
  gridblend_drop_ReportList(&result.ok);
}
```

Then build the library, which takes a few minutes the first time, and run the example:

    stet release gridblend.stet --lib c -o out
    cc -O2 -iquote out example.c out/libgridblend.a -pthread -lm -o out/example
    out/example

It prints `isolated: -11.4 -11.1 -7.1`. The header, out/gridblend.h, documents each type and setting, and
[the demo](hosts/c/demo.c) is a larger caller.

- Grids are stored by rows. Positions and heights are in meters, and temperatures are in Celsius unless
  `settings.unit` says kelvin. A NaN marks a missing cell, which is left alone and gets a NaN uncertainty.
- **Pass one reading for each station,** since repeated reports count as several stations.
- A `trusted` station is accepted whatever the others read. One that's `on_trial` is checked and reported,
  but never blended. Zero each station before you fill it in, since these flags have to be 0 or 1.
- `warm_limit` and `cold_limit` reject an untrusted reading that's too far from the forecast, unless trusted
  stations nearby bear it out. They're off by default.
- A bad setting, layout, size or cell refuses the call. A bad station only gets a status.
- Outside `gridblend_TRY`, the process aborts if a grid that's written overlaps another argument, the unit
  is unknown or memory runs out.
- Calls share no state, and each uses every core unless you call `gridblend_limit_threads`. On four cores,
  1800 by 2300 cells with 50,000 stations take 3 to 6 s and 60 to 80 MB.

Each station's report has one of these statuses. The first three are accepted, and the rest are rejected.

| Status | Meaning |
|-|-|
| `consistent` | Its neighbors bear it out. |
| `isolated` | It has fewer than two accepted neighbors on similar terrain, so it wasn't checked. |
| `disputed` | It stands out, but it's trusted, or fewer than two neighbors object, or it was accepted before they could. |
| `contradicted` | The accepted stations around it contradict it. |
| `unsettled` | This is never given, and only keeps the later statuses' numbers. |
| `duplicate` | Another observation has the same position, height and reading. |
| `bad_position`, `bad_height`, `bad_temperature`, `bad_error` | That value is missing or impossible. |
| `outside_grid`, `no_forecast` | There's no forecast to compare it with. |
| `too_warm`, `too_cold` | It's untrusted, and beyond a limit. |
| `on_trial` | It passed the checks, but is on trial. |

## Known limits

The default settings haven't been tuned on real observations.

**Wrong readings can get in.**
- A lone station is believed, and so are two that only disagree with each other. Neighbors with huge errors
  still make a station `consistent`.
- Small faults often pass. On made-up data with errors of 0.1, nearly half of those of 1 to 3 degrees do.
- A sensor that reads too cold gets in if all its neighbors stand 150 m or more above it, by default.
- Stations that are wrong in the same way can win by numbers, even from far away, with huge errors or beside
  one trusted station. One that's accepted early stays, as `disputed`, even if later ones contradict it.
- Only exact copies are duplicates, so a station that two feeds place a meter apart vouches for itself. If a
  reading's most precise copy is contradicted, one with a larger error may be accepted.
- A wrong trusted station moves the grid and widens the limits. Two can get their sound neighbors rejected
  and show as `isolated`, so watching for `disputed` can miss them.

**Sound readings can be lost.**
- A cold pool that the terrain doesn't mark often loses the stations along its edge, and most of them if it
  has only a few. Of three stations that all disagree, the one furthest from the forecast may be rejected.
- Stations whose positions and readings are rounded to the same values count as one, and can be outvoted.
- If the forecast is off by more than a limit and no trusted station is near, sound stations are rejected.
- A town of `max_stations` hides the stations outside it, even a trusted one, and can leave a step in the map.

**There are also some surprises.**
- Leaving out an accepted station, even a `disputed` one, can change which others are accepted.
- A station exactly at a missing cell's center has no forecast, but that's after rounding. With `first_x` at
  500.3, such a station can be blended.
- Crowds are slow if each member states another error. Two rejected readings with 1,600 such copies each take
  8 s, which grows with the cube of that number, and 96,000 such stations at one place take 19 s.

## What's proved

These hold for every call that returns. A station is *usable* if its own values and its place on the grid
pass their checks. A rule marked † is proved if `reach` is from 0.001 to 1e12, both terrain scales are at
least 1e-6, and the values worked out for each station and cell are finite.

- Leaving out any of the rejected stations changes neither grid, nor which stations are accepted, nor their
  statuses. † The proof leaves out stations that differ only in the sign of a zero.
- The accepted stations are those that the steps in METHOD.md choose, and no reading comes in with a group on
  the word of a weaker station, as NOTES.md defines that. †
- Each observation gets one report, and one that isn't usable is told which check it failed.
- A station is only `contradicted` if two accepted neighbors object to it on the same side, and none objects
  to cold from three quarters of `height_scale` or more above. With fewer than two accepted neighbors, a usable
  station is only rejected for being a duplicate, beyond a limit or on trial.
- A usable trusted reading is accepted once, as its most precise trusted copy. Any other usable one is `too_warm`
  or `too_cold` exactly when it's beyond that limit from both the forecast and the trusted stations' correction.
  Trusted stations never narrow a limit, nor widen it by more than one in reach departs from the forecast.
- An untrusted station on trial is never accepted, and no other is `on_trial`.
- A `duplicate` has a copy that was judged, and no reading is accepted twice. †
- Both grids come from the accepted stations alone, and a cell only changes if one is in reach. Each cell that
  isn't missing uses the `max_stations` that tell it the most, apart from weights too small for a float. †
- A correction is between zero and the departure of an accepted station in reach. It's also within what its
  stations would do one at a time, added up on that side. † An uncertainty is from zero to `forecast_error`.
  These bounds are rounded to a `float`, and don't rule out a NaN.
- A call is refused exactly when a check of its arguments fails, and then it writes nothing.

## What's only tested

- The proofs take the formulas as they are, including the departures, the weights, the trusted correction and
  what one station would do alone. Those are tested by worked cases, against a separate plain version, and
  from C against a made-up country at full size.
- Only tests show that wrong readings are in fact rejected and cold valleys are let in. The same goes for a
  report's score and count of neighbors, the verdict on a station on trial, which untrusted copy is kept, and
  what the checks of a station's values and a call's arguments let through.
- Tests show that the stations' order and the number of threads change no grid, that trust changes no weight,
  that stations on trial change no other report, and that a correction within its bounds isn't cut.
- They also show that a call ends without a panic, that its values are finite except in missing cells, which
  keep their bits, and that a crowd at one position is fairly sampled. The odd crowds in METHOD.md are tested
  to take at most three times the processor time of a town that agrees.
