// Lemmas that carry what's known of the sites over to the stations.

part of report

// The rules are about statuses, so here a station with no report yet has one that no rule mentions.
pub spec fn statuses_so_far(reports: [Report?]) -> [Status] {
  opaque

  claim result.size == reports.size and every at, slot in reports {
    result[at] == if slot is some(report) { report.status } else { Status.unsettled }
  }

  reports.map(slot => if slot is some(report) { report.status } else { Status.unsettled })
}

// Whether no station is excluded with a verdict, and each that isn't excluded has a site.
pub spec fn are_unjudged(routes: [Route], given: [Site?]) -> Bool {
  routes.size == given.size and every at, way in routes {
    if way is :excluded(status) { not status.is_judged() } else { given[at] is not none }
  }
}

// Whether each station has the report that its route gives it before the trials.
pub spec fn follow_the_routes(reports: [Report?], routes: [Route], given: [Site?]) -> Bool {
  reports.size == routes.size == given.size and every at, slot in reports {
    match routes[at] {
      :excluded(status) => identical(slot, some(unchecked_report(given[at], status)))
      :to_check => slot is some(report)
        and given[at] is some(site)
        and (report.status is :duplicate
          or (report.status.is_verdict() and identical(report.departure, site.departure)))
      :to_trial => slot is none
    }
  }
}

// Whether each station that was checked has its own site's verdict, each exact copy is a duplicate,
// and no other has a verdict.
spec fn are_copied(
  statuses: [Status],
  given: [Site?],
  picked: Picked,
  verdicts: [Verdict],
) -> Bool {
  statuses.size == given.size
    and picked.origins.size == picked.sites.size == verdicts.size
    and (every at, origin in picked.origins {
      origin < statuses.size and statuses[origin] == verdicts[at].status
    })
    and every index, status in statuses {
      picked.origins.has(Size(index))
        or if given[index] is none { not status.is_judged() } else { status is :duplicate }
    }
}

proof fn lone_station_is_isolated(
  stations: [Station],
  at: Int,
  given: [Site?],
  picked: Picked,
  network: Network,
  verdicts: [Verdict],
  reported: [Status],
  settings: Settings,
) {
  require 0 <= at < stations.size,
    is_alone(stations, at, settings),
    are_placed(given, stations),
    given[at] is not none
  require picked.covers(given, :same_reading_and_error),
    are_copied(reported, given, picked, verdicts)
  require identical(network.sites, picked.sites), identical(network.scales, Scales.of(settings))
  require neighbor_check.spares_the_isolated(verdicts, network)
  claim reported[at] is :isolated

  prove every other, site in picked.sites {
    station = stations[picked.origins[other]]
    identical(site.place.x, station.x) and identical(site.place.y, station.y)
  }
}

pub proof fn accepted_keep_their_sites(
  stations: [Station],
  reports: [Report],
  kept: [Station],
  forecast: Forecast,
  settings: Settings,
) {
  require reports.size == stations.size
  require every station in kept {
    any at in 0..stations.size {
      reports[at].status.is_accepted and identical(stations[at], station)
    }
  }

  require every at, station in stations {
    if reports[at].status.is_accepted {
      any one in kept { identical(one, station) }
    }
  }

  spec used = accepted_sites(sites_of(stations, forecast, settings), reports)
  claim are_placed(used, stations)
  claim are_among(used, sites_of(kept, forecast, settings))
  claim are_among(sites_of(kept, forecast, settings), used)
}

proof fn witnesses_are_reported(
  given: [Site?],
  picked: Picked,
  verdicts: [Verdict],
  reported: [Status],
  settings: Settings,
) {
  spec sites = picked.sites.map(site => some(site))
  spec statuses = verdicts.map(verdict => verdict.status)

  require picked.covers(given, :same_reading_and_error),
    are_copied(reported, given, picked, verdicts),
    have_witnesses(sites, statuses, settings)

  claim have_witnesses(given, reported, settings)
}

proof fn copies_are_reported(
  given: [Site?],
  picked: Picked,
  verdicts: [Verdict],
  reported: [Status],
) {
  spec sites = picked.sites.map(site => some(site))
  spec statuses = neighbor_check.statuses_of(verdicts)

  require picked.covers(given, :same_reading_and_error),
    are_copied(reported, given, picked, verdicts)
  require every status in statuses { status.is_verdict() or status is :duplicate }
  require duplicates_have_originals(sites, statuses), accept_one_copy(sites, statuses)

  claim copies_have_originals(given, reported)
  claim accept_one_copy(given, reported)

  prove every at, site in picked.sites {
    every other in 0..sites.size {
      every index in 0..given.size {
        if given[index] is some(own)
            and site.repeats(own)
            and (stands_for(other, at, sites, statuses)
              or (other == at and statuses[at].is_verdict())) {
          stands_for(picked.origins[other], index, given, reported)
        }
      }
    }
  }
}

proof fn trusted_are_reported(
  given: [Site?],
  picked: Picked,
  verdicts: [Verdict],
  reported: [Status],
) {
  require picked.covers(given, :same_reading_and_error),
    picked.has_first_copies(given, :same_reading_and_error),
    has_no_rivals(given)
  require are_copied(reported, given, picked, verdicts)
  require every at, site in picked.sites { not site.is_trusted or verdicts[at].status.is_accepted }

  claim accept_the_trusted(given, reported)
}

pub proof fn copies_are_the_callers(
  stations: [Station],
  statuses: [Status],
  forecast: Forecast,
  settings: Settings,
) {
  spec given = sites_of(stations, forecast, settings)

  require accept_one_copy(given, statuses)

  claim if are_ordinary(given, settings) { accept_no_reading_twice(stations, statuses) }

  prove every b in 0..stations.size {
    every a in 0..b {
      if stations[a].is_same_reading(stations[b])
          and given[a] is some(first)
          and given[b] is some(second)
          and first.is_finite() {
        first.repeats(second)
      }
    }
  } by {
    station.same_readings_repeat(stations[a], stations[b], forecast, settings)
  }
}
