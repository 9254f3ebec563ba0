# The method

This page gives the steps that README.md leaves out. Any station that isn't accepted counts as rejected.

A station goes through these stages, and the first that rejects it gives it its status:
1. Its own values and its place on the grid are checked. If they pass, it's *usable*.
2. It gives way to a trusted copy of its reading, and is held to the limits.
3. The neighbor check chooses which stations are accepted.
4. A station on trial has no say in that choice, and is checked afterward by those that were accepted.

Both grids are then worked out from the accepted stations.

## The formulas

1. A station's **departure** is its reading minus the forecast, which is interpolated bilinearly and
   moved to the station's height by `lapse_rate`. Its land fraction comes from the grid.
2. The **correlation** of two places is `(1 - r)^4 (1 + 4r) / (1 + q/8)^4`, or zero from `r = 1` on.
   `r` is their distance over `reach`, and `q` is the sum of the squares of their differences in
   height and land fraction, over `height_scale` and `land_scale`.
3. A station's **neighbors** are the others that correlate with it by `neighbor_correlation` or more.
   They predict its departure by ordinary kriging. It's contradicted if it's more than
   `rejection_threshold` standard deviations from that, and at least two of them **object**, by each
   differing from it on that side by over half as many. Only accepted neighbors are heard.
4. Each **cell** solves a system of the `max_stations` accepted stations that tell it the most. Its
   correction is kept between zero and their departures. Each of them would also give it some correction
   alone, and it's never warmed by more than the sum of the warm ones, nor cooled by more than the sum
   of the cold ones. So a far station doesn't let a steep local slope be extrapolated. Its uncertainty is
   that system's standard deviation, or `forecast_error` if no station reaches it.

**A station never objects to a reading for being too cold if it stands three quarters of `height_scale` or
more above it,** by their stated heights. That's 150 m by default, and never when height is ignored. It
holds in groups and on trial too. The higher station is still a neighbor, counts in the score, and may
object to a warm reading. So a valley station that reads -8, under six that read 0 from 200 m higher, is
`disputed`, and its cell gets -7.3. `cold_limit` still applies to it.

Stations at one place that tell a cell, or a neighbor, equally much are chosen by a fixed lot.

## Trusted stations and limits

A **trusted** station is accepted whatever the others read, if it passes the checks of its own values
and its place on the grid. It's reported like any accepted station, and its weight comes from its stated
error alone. Of a reading's usable trusted copies, the one with the smallest error is accepted, and of
equal ones the first. Every other usable copy is a `duplicate`.

`warm_limit` and `cold_limit` are in degrees, and above zero. The default is infinity, which is no limit.
They apply to every other usable station, alone or in a crowd, and also with the neighbor check off.

- Its **trusted correction** is what a cell with its position, height and land fraction would get from
  the accepted trusted stations alone, or zero if none reaches it.
- It's `too_warm` if its departure is more than `warm_limit` above both zero and that correction, and
  `too_cold` if it's more than `cold_limit` below both. So trusted stations can only widen what's allowed.
- Each copy of such a reading gets that status, with its departure, no score and no neighbors. It takes
  no part in the neighbor check.

For example, take a warm limit of 6 and a trusted station that departs by 10. A station that departs by
12 passes if it's 2 km away, where the trusted correction is 9.3, and is `too_warm` at 40 km, where it's 0.4.

## Stations on trial

Set a station's `on_trial` flag to watch it without blending it. It's never accepted, and changes neither
grid, nor the report of any station that isn't on trial. On a trusted station, the flag is ignored.

- It goes through the checks of its own values, the limits and the neighbor check. If it fails one, it gets
  the usual status. If it passes, it's `on_trial`, in place of `consistent`, `isolated` or `disputed`.
- Its report has its departure, its score and its count of neighbors, as usual.
- It's judged last and alone, by the accepted stations. Others on trial aren't its neighbors, so a network
  that reads warm throughout can't vouch for itself. With fewer than two accepted neighbors, it has no score.
- It's in no group or pair (see below). So it's `contradicted` whenever the accepted stations contradict it,
  even in a cold hollow where it would have come in with others.
- If a copy of its reading is accepted, it's a `duplicate`, even if it's the more precise.

For example, stations at 1, 3, 7 and 9 km depart by 0, and one on trial at 5 km departs by 2. It's
`on_trial`, with a score of 3.48 and 4 neighbors, and its cell isn't moved. With every tenth station of the
made-up country on trial, a call takes about as long as with none.

## Which stations are accepted

The trusted stations start out accepted, and the others start out waiting, unless they're beyond a limit
or on trial. One that's accepted stays accepted.

1. **Groups** go first. A station's backers are the waiting neighbors that agree with it, where neither
   of the two is too weak for the other (see below). It's accepted together with them, unless they're
   outnumbered by accepted stations among the `max_stations` of both kinds that tell it the most. The
   largest group goes first, and of equal ones the closest.
   This is done twice: agreeing first means being within a quarter of `rejection_threshold` standard
   deviations, and then within half. Here each error is taken as a quarter of `forecast_error`.
2. **Single stations** follow, unless the accepted ones contradict them. Those nearest to what their
   accepted neighbors predict go first, or with no such neighbors, nearest to the forecast.
3. **Pairs** come last. A station's partner agrees with it, and tells it more than any accepted
   neighbor does. The two are accepted if neither is contradicted once the other is heard.

A station is **too weak** for a reading if, of the reading's accepted neighbors that tell it more than
that station does, two object to it on the same side, or there are `max_stations` or more. Here the
reading's own error is taken as zero, and it needn't be contradicted. One station tells another
`c² / (1 + (error / forecast_error)²)`, where `c` is their correlation and `error` is its own. A reading
that's kept out of groups in this way may still come in singly or in a pair.

Steps 2 and 3 are repeated until they accept no more, and the rest are `contradicted`, each by at least
two accepted neighbors. No choice rests on a station that isn't accepted, so **you can leave out any of
the rejected stations**, and get both grids bit for bit, and the same statuses for the accepted ones.

## How well it does

On the made-up country in hosts/c, this rejects 96% of the faulty stations and 0.002% of the sound ones.
With every fiftieth sound station trusted, and limits of 10 warm and 25 cold, it's 97% and 0.002%, and
the call takes about as long.

Cold pools that the terrain doesn't mark do worse. On a plain with stations 6 km apart, and pools 8 degrees
cold and 8 to 28 km wide, 69% of the pools' stations are rejected, against 38% if weaker stations weren't
kept out of groups. With them 2 km apart, it's 25% against 12%.

## Crowds

On four cores, a town of 30,000 stations within 10 km takes about 4 s if they agree. Odder crowds take
about as long, apart from the slow kind among the known limits in README.md.

| 30,000 stations | Time |
|-|-|
| At one position with different heights, and height ignored | 0.5 s |
| Within 10 cm | 1.5 s |
| Within 1 mm | 6 s |
| A town that reads warmer than 30 precise stations, trusted or not | 3 to 6 s |
