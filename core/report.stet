// Takes each station along its route, and gives it its one status.

part proofs/report

import ./analysis { are_among, are_ordinary }
import ./copies { Picked, has_no_rivals, without_exact_copies }
import ./correlation { Scales }
import ./grid { Forecast }
import ./method { Method }
import ./neighbor_check { Verdict }
import ./network { Network, bounds_hold }
import ./rules {
  accept_no_reading_twice, accept_one_copy, accept_the_trusted, apply_the_limits, are_witnesses,
  duplicates_have_originals, have_witnesses, keep_trials_out, respect_the_limits, spare_the_lone,
  stands_for,
}
import ./route { Route, bound_for_check, copies_have_originals, routes_of, sites_to_check }
import ./settings { Settings }
import ./station {
  Site, Station, Status, are_placed, have_noise, is_alone, site_if_usable, site_of, sites_of,
}
import ./trial { judge_trials }
import ./trust { trusted_network }

pub data Report {
  status: Status,
  // The reading minus the forecast for its height. It's NaN if the station couldn't be used.
  departure: F64,
  // How many standard deviations it's above what its neighbors predict. It's NaN if it wasn't
  // checked.
  score: F64,
  // How many neighbors were there to check it.
  neighbors: Size,
}

pub spec fn statuses_of(reports: [Report]) -> [Status] { reports.map(report => report.status) }

// Returns a report for each station, in the stations' order.
pub fn review(stations: [Station], forecast: Forecast, settings: Settings) -> List<Report> {
  proved require settings.find_bad() is none
  claim result.size == stations.size
  claim every at, station in stations {
    if site_of(station, forecast, settings) fails fault { result[at].status == fault }
  }

  spec given = sites_of(stations, forecast, settings)
  claim reports_the_sites(result, given)
  claim have_witnesses(given, statuses_of(result), settings)
  claim duplicates_have_originals(given, statuses_of(result))
  claim accept_one_copy(given, statuses_of(result))
  claim accept_the_trusted(given, statuses_of(result))
  claim respect_the_limits(given, statuses_of(result), settings)
  claim spare_the_lone(stations, given, statuses_of(result), settings)
  claim keep_trials_out(stations, statuses_of(result))
  claim if trusted_network(given, settings) returns trusted {
    apply_the_limits(given, statuses_of(result), trusted, settings)
  }

  claim if trusted_network(given, settings) returns trusted
      and routes_of(stations, trusted, forecast, settings) returns routes
      and without_exact_copies(bound_for_check(given, routes)) returns picked
      and are_ordinary(given, settings) {
    follow_the_method(statuses_of(result), picked, settings)
  }

  sites = stations.map(station => site_if_usable(station, forecast, settings))
  prove identical(sites, given)
  trusted = trusted_network(sites, settings)
  routes = routes_of(stations, trusted, forecast, settings)

  // So a trusted site has no copy in the check, and can be accepted from the start.
  proof route.rivals_are_excluded(routes, given, trusted.sites, settings)
  checked = run_check(stations, sites, routes, settings)
  reports = judge_trials(checked, sites, settings)

  spec statuses = statuses_of(reports)
  prove every at, slot in given {
    if slot is some(own) { own.is_trusted == stations[at].trusted }
  }

  proof trial.trials_keep_the_rules(stations, statuses, checked, routes, given, settings)
  prove every at, slot in given {
    if slot is not none {
      (reports[at].status is :too_warm) == (routes[at].exclusion() == :too_warm)
        and (reports[at].status is :too_cold) == (routes[at].exclusion() == :too_cold)
    }
  }

  proof route.exclusions_keep_the_rules(statuses, routes, given, trusted.sites, settings)
  proof route.lone_stations_are_spared(stations, statuses, routes, given, trusted.sites, settings)
  reports
}

// Runs the neighbor check, and returns each station's report, or none if it still awaits its trial.
fn run_check(
  stations: [Station],
  given: [Site?],
  routes: [Route],
  settings: Settings,
) -> List<Report?> {
  spec entered = bound_for_check(given, routes)
  proved require settings.find_bad() is none and are_placed(given, stations) and have_noise(given)
  proved require routes.size == given.size
    and has_no_rivals(entered)
    and are_unjudged(routes, given)
  claim follow_the_routes(result, routes, given)
  claim have_witnesses(entered, statuses_so_far(result), settings)
  claim copies_have_originals(entered, statuses_so_far(result))
  claim accept_one_copy(entered, statuses_so_far(result))
  claim accept_the_trusted(entered, statuses_so_far(result))
  claim every at, slot in entered {
    slot is none or not is_alone(stations, at, settings) or statuses_so_far(result)[at] is :isolated
  }

  claim if without_exact_copies(entered) returns picked and are_ordinary(given, settings) {
    follow_the_method(statuses_so_far(result), picked, settings)
  }

  picked = without_exact_copies(sites_to_check(given, routes))
  network = Network.new(picked.sites, Scales.of(settings))
  prove if are_ordinary(given, settings) { network.is_sound(settings) } by {
    bounds_hold(network, settings)
  }

  verdicts = neighbor_check.check(network, settings)
  reports = reports_of(given, routes, picked, verdicts)
  spec so_far = statuses_so_far(reports)
  proof witnesses_are_reported(entered, picked, verdicts, so_far, settings)
  proof copies_are_reported(entered, picked, verdicts, so_far)
  proof trusted_are_reported(entered, picked, verdicts, so_far)
  prove every at in 0..stations.size {
    if is_alone(stations, at, settings) and entered[at] is not none { so_far[at] is :isolated }
  } by {
    lone_station_is_isolated(stations, at, entered, picked, network, verdicts, so_far, settings)
  }

  reports
}

// Whether a station that can be used is accepted, on trial, contradicted or beyond a limit, and has
// its own departure, unless it's a duplicate. One that can't be used has a fault.
pub spec fn reports_the_sites(reports: [Report], given: [Site?]) -> Bool {
  reports.size == given.size and every at, report in reports {
    if given[at] is some(site) {
      report.status is :duplicate
        or (report.status.is_judged() and identical(report.departure, site.departure))
        or (report.status.is_breach()
          and identical(report.departure, site.departure)
          and report.score.is_nan()
          and report.neighbors == 0)
    } else {
      report.status.is_fault()
    }
  }
}

// Whether the stations that are accepted, and their statuses, are those of the plain method.
pub spec fn follow_the_method(statuses: [Status], picked: Picked, settings: Settings) -> Bool {
  opaque

  plain = Method { sites: picked.sites, settings }
  (every at, status in statuses { not status.is_accepted or picked.origins.has(Size(at)) })
    and every site, origin in picked.origins {
      origin < statuses.size
        and statuses[origin].is_accepted == method.has(plain.accepted(), site)
        and (not statuses[origin].is_accepted or plain.outcome(site) == statuses[origin])
    }
}

fn reports_of(
  given: [Site?],
  routes: [Route],
  picked: Picked,
  verdicts: [Verdict],
) -> List<Report?> {
  spec entered = bound_for_check(given, routes)
  proved require routes.size == given.size and are_unjudged(routes, given)
  proved require picked.covers(entered, :same_reading_and_error)
    and picked.sites.size == verdicts.size
  proved require every verdict in verdicts {
    verdict.status.is_verdict() or verdict.status is :duplicate
  }

  claim follow_the_routes(result, routes, given)
  claim are_copied(statuses_so_far(result), entered, picked, verdicts)

  var reports = List<Report?>.filled_by(given.size, at => match routes[at] {
    :excluded(status) => unchecked_report(given[at], status)
    // The only ones that get no verdict below are the exact copies that were left out.
    :to_check => unchecked_report(given[at], :duplicate)
    :to_trial => none
  })

  for at, origin in picked.origins { reports[origin] = report_of(picked.sites[at], verdicts[at]) }

  reports
}

pub fn unchecked_report(slot: Site?, status: Status) -> Report {
  departure = if slot is some(site) and status is not :duplicate {
    site.departure
  } else {
    F64.nan()
  }

  Report { status, departure, score: F64.nan(), neighbors: 0 }
}

fn report_of(site: Site, verdict: Verdict) -> Report {
  Report {
    status: verdict.status,
    departure: if verdict.status is :duplicate { F64.nan() } else { site.departure },
    score: verdict.score else F64.nan(),
    neighbors: verdict.witnesses.size,
  }
}

// Returns the stations whose reports accept them.
pub fn accepted(stations: [Station], reports: [Report]) -> List<Station> {
  claim every station in result {
    any at in 0..stations.size {
      reports[at].status.is_accepted and identical(stations[at], station)
    }
  }

  claim if reports.size == stations.size {
    identical(result, accepted_among(stations, statuses_of(reports), stations.size))
  }

  // None is left out, or given twice.
  claim every at, station in stations {
    if reports[at].status.is_accepted {
      any kept in result { identical(kept, station) }
    }
  }

  claim result.size == reports[..stations.size].count(report => report.status.is_accepted)

  var kept = List<Station>()
  for at, station in stations {
    if reports[at].status.is_accepted { kept.push(station) }
  }

  kept
}

// Those of the first `count` stations that are accepted, in order.
pub spec fn accepted_among(stations: [Station], statuses: [Status], count: Int) -> [Station] {
  decreases count

  if not 0 < count <= min(stations.size, statuses.size) { return [] }
  before = accepted_among(stations, statuses, count - 1)
  if statuses[count - 1].is_accepted { before + [stations[count - 1]] } else { before }
}

// Each station's site if it's accepted, and otherwise none.
pub spec fn accepted_sites(given: [Site?], reports: [Report]) -> [Site?] {
  claim result.size == given.size
  claim every at, slot in result {
    identical(
      slot,
      if at < reports.size and reports[at].status.is_accepted { given[at] } else { none },
    )
  }

  range_list(0, given.size).map(at => {
    if 0 <= at < min(given.size, reports.size) and reports[at].status.is_accepted {
      given[at]
    } else {
      none
    }
  })
}
