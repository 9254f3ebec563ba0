# gridblend

A library for C that corrects a forecast temperature grid with station readings. It checks each
station against its neighbors, spreads the accepted ones over similar terrain by optimal
interpolation, and writes each cell's uncertainty.

## Build it and run the demo

    stet release gridblend.stet --lib c -o out
    cc -O2 -iquote out hosts/c/demo.c out/libgridblend.a -pthread -lm -o out/demo
    out/demo

[The demo](hosts/c/demo.c) finds a cold valley with a trusted station, rejects a station on a warm
balcony, has a limit that rejects one indoors, and keeps a new one on trial.
`out/gridblend.h` documents each type and setting. This is the smallest caller:

```c
#include <stdio.h>
#include "gridblend.h"

int main(void) {
  gridblend_Layout layout = {.columns = 3, .rows = 1, .step_x = 1000, .step_y = 1000};
  float heights[] = {100, 150, 900}, land[] = {1, 1, 1};
  float temperatures[] = {-2, -2, -7}, uncertainties[3];
  gridblend_Station station = {.x = 0, .y = 0, .height = 100, .temperature = -12, .error = 0.5f,
                               .trusted = true};
  gridblend_Settings settings = gridblend_default_settings();
  settings.cold_limit = 8;  // If the station weren't trusted, this would make it too_cold.

  gridblend_ReportListOrProblem result = gridblend_blend(
    &layout, (gridblend_F32Slice){heights, 3}, (gridblend_F32Slice){land, 3},
    (gridblend_StationSlice){&station, 1}, &settings,
    (gridblend_MutableF32Slice){temperatures, 3}, (gridblend_MutableF32Slice){uncertainties, 3});
  if (result.kind == gridblend_ReportListOrProblem_failed) return 1;  // See gridblend_problem_text.

  gridblend_Str status = gridblend_status_name(result.ok.data[0].status);
  printf("%.*s: %.1f %.1f %.1f\n", (int)status.size, status.data, temperatures[0], temperatures[1],
         temperatures[2]);  // isolated: -11.4 -11.1 -7.1
  gridblend_drop_ReportList(&result.ok);
}
```

- Grids are regular and stored by rows. Positions and heights are in meters, in your map projection.
  Temperatures are in Celsius, unless `settings.unit` says kelvin.
- A NaN in any grid marks a missing cell, which is left alone and gets a NaN for its uncertainty.
- A bad setting, layout or size, or a cell with an impossible value such as -999, refuses the call.
  A bad station only gets a status.
- Zero each station before you fill it in, as an initializer does, so that `trusted` and `on_trial` are
  false unless you set them. A byte there that's neither 0 nor 1 isn't checked for.
- The two grids that are written mustn't overlap another argument. That, an unknown `unit` or running
  out of memory aborts the process, unless the call is inside `gridblend_TRY`.
- Calls share no state. Each uses every core, unless you call `gridblend_limit_threads`. A grid of
  1800 by 2300 cells with 50,000 stations takes 3 to 4 s on four cores, and 60 MB of its own.

## Statuses

| Status | Accepted | Meaning |
|-|-|-|
| `consistent` | yes | Its neighbors bear it out. |
| `isolated` | yes | It has fewer than two neighbors on similar terrain, so it wasn't checked. |
| `disputed` | yes | It stands out, but fewer than two neighbors object, or it's trusted, or it was accepted before they could. |
| `contradicted` | no | The accepted stations around it contradict it. |
| `unsettled` | no | Never given. It keeps the numbers of the statuses below as callers know them. |
| `duplicate` | no | Another observation has the same position, height and reading. |
| `bad_position`, `bad_height`, `bad_temperature`, `bad_error` | no | That value is missing or impossible. |
| `outside_grid`, `no_forecast` | no | There's no forecast to compare it with. |
| `too_warm`, `too_cold` | no | It's untrusted, and beyond `warm_limit` or `cold_limit`. |
| `on_trial` | no | It passed the checks, but is on trial. |

On this page, any station that isn't accepted counts as rejected.

## The method

1. A station's **departure** is its reading minus the forecast, which is interpolated bilinearly and
   moved to the station's height by `lapse_rate`. Its land fraction comes from the grid.
2. The **correlation** of two places is `(1 - r)^4 (1 + 4r) / (1 + q/8)^4`, or zero from `r = 1` on.
   `r` is their distance over `reach`, and `q` is the sum of the squares of their differences in
   height and land fraction, over `height_scale` and `land_scale`.
3. A station's **neighbors** are the others that correlate with it by `neighbor_correlation` or more.
   They predict its departure by ordinary kriging. It's contradicted if it's more than
   `rejection_threshold` standard deviations from that, and at least two of them **object**, by each
   differing from it on that side by over half as many. Only accepted neighbors are heard.
4. Each **cell** solves a system of the `max_stations` accepted stations that tell it the most. Its
   correction is kept between zero and their departures. Each of them would also give it some correction
   alone, and it's never warmed by more than the sum of the warm ones, nor cooled by more than the sum
   of the cold ones. So a far station doesn't let a steep local slope be extrapolated. Its uncertainty is
   that system's standard deviation, or `forecast_error` if no station reaches it.

**A station never objects to a reading for being too cold if it stands three quarters of `height_scale` or
more above it,** by their stated heights. That's 150 m by default, and never when height is ignored. It
holds in groups and on trial too. The higher station is still a neighbor, counts in the score, and may
object to a warm reading. So a valley station that reads -8, under six that read 0 from 200 m higher, is
`disputed`, and its cell gets -7.3. The cost is that **a sensor that reads too cold gets in if it has only
higher neighbors,** since the readings can't tell it from a cold valley. `cold_limit` still applies to it.

Stations at one place that tell a cell, or a neighbor, equally much are chosen by a fixed lot.

## Trusted stations and limits

A **trusted** station is accepted whatever the others read, if it passes the checks of its own values
and its place on the grid. It's reported like any accepted station, so watch for one that's `disputed`.
Its weight comes from its stated error alone. Of a reading's usable trusted copies, the one with the
smallest error is accepted, and of equal ones the first. Every other usable copy is a `duplicate`.

`warm_limit` and `cold_limit` are in degrees, and above zero. The default is infinity, which is no limit.
They apply to every other usable station, alone or in a crowd, and also with the neighbor check off.

- Its **trusted correction** is what a cell with its position, height and land fraction would get from
  the accepted trusted stations alone, or zero if none reaches it.
- It's `too_warm` if its departure is more than `warm_limit` above both zero and that correction, and
  `too_cold` if it's more than `cold_limit` below both. So trusted stations can only widen what's allowed.
- Each copy of such a reading gets that status, with its departure, no score and no neighbors. It takes
  no part in the neighbor check.

For example, take a warm limit of 6 and a trusted station that departs by 10. A station that departs by
12 passes if it's 2 km away, where the trusted correction is 9.3, and is `too_warm` at 40 km, where it's 0.4.

## Stations on trial

Set a station's `on_trial` flag to watch it without blending it. It's never accepted, and changes neither
grid, nor the report of any station that isn't on trial. On a trusted station, the flag is ignored.

- It goes through the checks of its own values, the limits and the neighbor check. If it fails one, it gets
  the usual status. If it passes, it's `on_trial`, in place of `consistent`, `isolated` or `disputed`.
- Its report has its departure, its score and its count of neighbors, as usual.
- It's judged last and alone, by the accepted stations. Others on trial aren't its neighbors, so a network
  that reads warm throughout can't vouch for itself. With fewer than two accepted neighbors, it has no score.
- It's in no group or pair (see below). So it's `contradicted` whenever the accepted stations contradict it,
  even in a cold hollow where it would have come in with others.
- If a copy of its reading is accepted, it's a `duplicate`, even if it's the more precise.

For example, stations at 1, 3, 7 and 9 km depart by 0, and one on trial at 5 km departs by 2. It's
`on_trial`, with a score of 3.48 and 4 neighbors, and its cell isn't moved. With every tenth station of the
made-up country on trial, a call takes about as long as with none.

## Which stations are accepted

The trusted stations start out accepted, and the others start out waiting, unless they're beyond a limit
or on trial. One that's accepted stays accepted.

1. **Groups** go first. A station's backers are the waiting neighbors that agree with it, where neither
   of the two is too weak for the other (see below). It's accepted together with them, unless they're
   outnumbered by accepted stations among the `max_stations` of both kinds that tell it the most. The
   largest group goes first, and of equal ones the closest.
   This is done twice: agreeing first means being within a quarter of `rejection_threshold` standard
   deviations, and then within half. Here each error is taken as a quarter of `forecast_error`.
2. **Single stations** follow, unless the accepted ones contradict them. Those nearest to what their
   accepted neighbors predict go first, or with no such neighbors, nearest to the forecast.
3. **Pairs** come last. A station's partner agrees with it, and tells it more than any accepted
   neighbor does. The two are accepted if neither is contradicted once the other is heard.

A station is **too weak** for a reading if, of the reading's accepted neighbors that tell it more than
that station does, two object to it on the same side, or there are `max_stations` or more. Here the
reading's own error is taken as zero, and it needn't be contradicted. One station tells another
`c² / (1 + (error / forecast_error)²)`, where `c` is their correlation and `error` is its own. A reading
that's kept out of groups in this way may still come in singly or in a pair.

Steps 2 and 3 are repeated until they accept no more, and the rest are `contradicted`, each by at least
two accepted neighbors. No choice rests on a station that isn't accepted, so **you can leave out any of
the rejected stations**, and get both grids bit for bit, and the same statuses for the accepted ones.
On the made-up country in hosts/c, this rejects 96% of the faulty stations and 0.002% of the sound ones.
With every fiftieth sound station trusted, and limits of 10 warm and 25 cold, it's 97% and 0.002%, and
the call takes about as long.

The method has limits of its own:
- A trusted station that's wrong moves the grid, and widens the limits around it. Two can get their sound
  neighbors rejected. One by itself can't contradict a reading, so a group of wrong stations beside it
  can still be accepted, if it's within `warm_limit` and `cold_limit`.
- Where the forecast is off by more than a limit, and no trusted station is near, sound stations are
  rejected too.
- A station that came in with a group, or before its neighbors, is kept even if the accepted stations
  end up contradicting it. It's then `disputed`, and it does move the grid. No search is made for some
  other choice that would have suited every station.
- So a wrong reading that's within the limits still comes in with distant stations if their group goes before
  that of its close neighbors, as a larger one does. There's no limit on the stated error of a group's
  members, and each counts as one toward its size.
- Sound stations along the sharp edge of a cold pool are often rejected, and so is much of a pool that
  has only a few stations, if they're no nearer to each other than to those outside it. Keeping weaker
  stations out of groups adds to that. On a plain with stations 6 km apart, and pools 8 degrees cold and
  8 to 28 km wide, 69% of the pools' stations are rejected, against 38% without that rule. With them
  2 km apart, it's 25% against 12%.
- Small faults often get in. On the made-up country with errors of 0.1, nearly half of those of 1 to 3
  degrees are kept.
- Stations that are wrong in the same way can win by numbers. A few that are right, but are close to
  more that disagree with them on the same terrain, can lose.
- A lone station is believed if it's within the limits, and two that only disagree with each other are both kept. Of three that
  all disagree, the one furthest from the forecast may be rejected.
- If a reading comes twice with different errors, and the more precise copy is contradicted at its
  turn, the other may be accepted.
- Only exact copies are duplicates, so a station that two feeds place a meter apart vouches for itself.
  And stations whose positions and readings are rounded to the same values count as one, so faulty ones
  can outvote them.
- The promise is for the same readings, forecast and settings. Leaving out an accepted station, even a
  `disputed` one, can change which others are accepted.

## Crowds

On four cores, a town of 30,000 stations within 10 km takes about 4 s if they agree. These crowds are
tested to take at most three times its processor time, with 10,000 stations and with 30,000:

| 30,000 stations | Time |
|-|-|
| At one position with different heights, and height ignored | 0.5 s |
| Within 10 cm | 1.5 s |
| Within 1 mm | 6 s |
| A town that reads warmer than 30 precise stations, trusted or not | 3 to 6 s |

Two kinds are still slow:
- Copies of a rejected reading that each state another error take cubic time. Two such readings side by
  side take 1 s with 800 copies each, and 8 s with 1,600.
- Stations at one place that each state another error take more than linear time. 48,000 take 8 s, against
  1 s if their errors are the same, and 96,000 take 19 s.

## What's proved

These hold for every call of `blend` that returns. A station is *usable* if it passes the checks of its own
values and its place on the grid. A rule marked † is proved for ordinary values, as described after the list.

- **A rejected station has no influence.** † If you leave out any of the rejected stations, the same ones
  are accepted, with the same statuses, and both grids are the same. The proof leaves out calls in which
  two stations differ only in the sign of a zero.
- **The accepted stations are the trusted ones, and those of the groups, singles and pairs above.** †
- **No reading comes in with a group on the word of a weaker station.** † This holds both ways between a
  group's leader and each backer. A station is weaker if two neighbors that are already accepted object to
  the reading, on the same side and by the stated errors, and each tells it more than that station does.
  The reading may still come in singly or in a pair.
- **An untrusted station on trial is never accepted,** so the first rule covers it. If it's usable, it's
  `on_trial`, a `duplicate`, `contradicted` or beyond a limit. No other station is `on_trial`.
- **A usable trusted reading is accepted, once,** as its most precise trusted copy, and of equal ones the
  first. Its other usable copies are duplicates.
- **Any other usable station is `too_warm` or `too_cold` exactly when it's beyond that limit,** from both
  zero and its trusted correction. That correction is worked out from the accepted trusted stations alone,
  each once. That it's the one that a cell would get is only tested.
- **Trusted stations never narrow a limit, and only widen one by as much as they depart.** A station that's
  within the limits of the forecast is never `too_warm` or `too_cold`. An untrusted one that's further out
  is only accepted if it's at most the limit beyond the departure of an accepted trusted station in reach.
- **A station is only `contradicted` if two different accepted neighbors object to it,** both on the same
  side, and each by over half the threshold. If that's the cold side, both stand less than three quarters
  of `height_scale` above it. That it's the side of the score in its report is proved of the function that
  gives each verdict, and only tested of the report.
- **An isolated station is spared.** A usable one with fewer than two accepted neighbors on similar terrain
  is `isolated`, or `on_trial` if it's on trial, unless it's a duplicate or is beyond a limit.
- **A `duplicate` has a copy that was judged.** That copy has the same place and departure, and is accepted,
  `on_trial` or `contradicted`. Which untrusted copy goes first, and that a spare one on trial is a
  `duplicate`, is only tested.
- **No two accepted stations have the same position, height and reading.** †
- **Each observation gets one report.** If it isn't usable, its status is the check that it failed. Otherwise
  it's a duplicate, or it has its own departure and is accepted, `on_trial`, `contradicted` or beyond a limit.
- **Both grids are worked out from the accepted stations, and no others.**
- **No accepted station is passed over.** † Each cell that isn't missing is worked out from the
  `max_stations` in reach that tell it the most, leaving out any whose weight is too small for a float.
  The weight that each then gets is only tested.
- **A cell's temperature only changes if an accepted station is within reach of it.** That a NaN keeps
  its bits is only tested.
- **A correction is between zero and the departure of an accepted station that reaches the cell.**
  **An uncertainty is from zero to `forecast_error`.** Neither proof rules out a NaN. That only
  a missing cell gets one is tested.
- **No cell is warmed, or cooled, by more than its stations would do one at a time,** added up on that
  side. † The same goes for a trusted correction. What one station would do alone is a formula that's only
  tested, and so is that a correction within these bounds isn't cut.
- **A call is refused exactly when a check of its settings, layout, sizes or cells fails,** and then it
  writes nothing.

† Values are *ordinary* if `reach` is from 0.001 to 1e12, `height_scale` and `land_scale` are at least
1e-6, and what's worked out for each usable station and cell is finite, such as a departure or a
position. That it always is finite is only tested. Leaving out stations is also tested with scales
outside those ranges, and with signed zeros.

Where a departure bounds a correction or a limit, it's first rounded to a `float`.

Most of the rules are claims on `blend` in gridblend.stet. The first is in proved.stet, the second is on
`review` in core/report.stet, with its steps in core/method.stet, and the third is in core/groups.stet.
The one on sums is in core/analysis.stet.

## What's only tested

- The formulas, which the proofs take as they are: a cell's position, a station's departure, the
  correlation, the local systems, how much one station tells another, whether two agree or one objects,
  and what its neighbors make of one. They're tested by worked examples, against a plain version that
  shares no code with the library and chooses its own stations, and from C at full size against a
  made-up truth.
- That the neighbor check rejects a wrong reading, and lets in a cold hollow. The proofs limit when a
  station may be rejected, and would still hold if the formulas never found fault with one.
- The verdict on a station on trial. It's proved that it takes two objecting neighbors to contradict one,
  but not that it's judged by the right neighbors, or that it passes if its score is within the threshold.
- That the stations heard from a crowd at one position are a fair sample, and that any crowd is quick.
- What the checks of a station's own values and of a call's arguments let through.
- A report's score and its count of neighbors, and the line between `consistent` and `disputed`.
- That with no trusted station and no limits, the answers are those from before there were any, and with
  no station on trial, those from before there were trials. Both leave out the answers that the bound by
  sums and the rule for valleys change.
- That stations on trial don't change the others' scores or counts of neighbors, or why one is rejected.
- That trust doesn't change a station's weight.
- That neither the stations' order nor the number of threads changes the grids.
- That a call ends, and doesn't panic. Indexes are checked at run time where they aren't proved.

The default settings haven't been tuned on real observations.
