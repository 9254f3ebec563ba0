// Lemmas that carry what's known of the sites over to the stations.

part of report

proof fn lone_station_is_isolated(
  stations: [Station],
  at: Int,
  given: [Site?],
  screened: Screened,
  network: Network,
  verdicts: [Verdict],
  reports: [Report],
  settings: Settings,
) {
  require 0 <= at < stations.size,
    is_alone(stations, at, settings),
    are_placed(given, stations),
    given[at] is not none
  require screened.covers(given), are_copied(reports, screened, verdicts)
  require identical(network.sites, screened.sites), identical(network.scales, Scales.of(settings))
  require neighbor_check.spares_the_isolated(verdicts, network)
  claim reports[at].status is :isolated

  prove every other, site in screened.sites {
    station = stations[screened.origins[other]]
    identical(site.place.x, station.x) and identical(site.place.y, station.y)
  }
}

pub proof fn accepted_keep_their_sites(
  stations: [Station],
  reports: [Report],
  kept: [Station],
  forecast: Forecast,
  settings: Settings,
) {
  require reports.size == stations.size
  require every station in kept {
    any at in 0..stations.size {
      reports[at].status.is_accepted and identical(stations[at], station)
    }
  }

  require every at, station in stations {
    if reports[at].status.is_accepted {
      any one in kept { identical(one, station) }
    }
  }

  spec used = accepted_sites(sites_of(stations, forecast, settings), reports)
  claim are_placed(used, stations)
  claim are_among(used, sites_of(kept, forecast, settings))
  claim are_among(sites_of(kept, forecast, settings), used)
}

proof fn witnesses_are_reported(
  given: [Site?],
  screened: Screened,
  verdicts: [Verdict],
  reports: [Report],
  settings: Settings,
) {
  spec sites = screened.sites.map(site => some(site))
  spec statuses = verdicts.map(verdict => verdict.status)

  require screened.covers(given),
    are_copied(reports, screened, verdicts),
    have_witnesses(sites, statuses, settings)

  claim have_witnesses(given, statuses_of(reports), settings)

  origins = screened.origins
  prove every at in 0..sites.size {
    every a in 0..sites.size {
      every b in 0..sites.size {
        if are_witnesses(a, b, at, sites, statuses, settings) {
          are_witnesses(origins[a], origins[b], origins[at], given, statuses_of(reports), settings)
        }
      }
    }
  }
}

proof fn copies_are_reported(
  given: [Site?],
  screened: Screened,
  verdicts: [Verdict],
  reports: [Report],
) {
  spec sites = screened.sites.map(site => some(site))
  spec statuses = neighbor_check.statuses_of(verdicts)

  require screened.covers(given), are_copied(reports, screened, verdicts)
  require every status in statuses { status.is_verdict() or status is :duplicate }
  require duplicates_have_originals(sites, statuses), accept_one_copy(sites, statuses)

  claim trust.copies_have_originals(given, statuses_of(reports))
  claim accept_one_copy(given, statuses_of(reports))

  prove every at, site in screened.sites {
    every other in 0..sites.size {
      every index in 0..given.size {
        if given[index] is some(own)
            and site.repeats(own)
            and (stands_for(other, at, sites, statuses)
              or (other == at and statuses[at].is_verdict())) {
          stands_for(screened.origins[other], index, given, statuses_of(reports))
        }
      }
    }
  }
}

proof fn trusted_are_reported(
  given: [Site?],
  screened: Screened,
  verdicts: [Verdict],
  reports: [Report],
) {
  require screened.covers(given), screened.has_first_copies(given), has_no_rivals(given)
  require are_copied(reports, screened, verdicts)
  require every at, site in screened.sites {
    not site.is_trusted or verdicts[at].status.is_accepted
  }

  claim accept_the_trusted(given, statuses_of(reports))
}

pub proof fn copies_are_the_callers(
  stations: [Station],
  statuses: [Status],
  forecast: Forecast,
  settings: Settings,
) {
  spec given = sites_of(stations, forecast, settings)

  require accept_one_copy(given, statuses)

  claim if are_ordinary(given, settings) { accept_no_reading_twice(stations, statuses) }

  prove every b in 0..stations.size {
    every a in 0..b {
      if stations[a].is_same_reading(stations[b])
          and given[a] is some(first)
          and given[b] is some(second)
          and first.is_finite() {
        first.repeats(second)
      }
    }
  } by {
    station.same_readings_repeat(stations[a], stations[b], forecast, settings)
  }
}
