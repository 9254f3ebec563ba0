// Decides where each station goes, before any is judged by its neighbors.

part proofs/route

import parallel
import ./analysis { correction_at }
import ./copies { has_no_rivals, sites_where }
import ./correlation { Scales, equal_places_correlate_alike }
import ./grid { Forecast }
import ./network { Network }
import ./rules {
  accept_one_copy, accept_the_trusted, are_accepted_and_trusted, duplicates_have_originals,
  have_witnesses, is_vouched_for, lone_status, respect_the_limits, spare_the_lone, stands_for,
}
import ./settings { Settings }
import ./station { Site, Station, Status, are_placed, have_noise, is_alone, site_of, sites_of }
import ./trust { are_the_trusted, exclusion_of, is_breach_for, is_exclusion, is_ready }

pub type Route =
  // It isn't judged, since it has a fault, gives way to a trusted copy or is beyond a limit.
  | excluded(Status)
  // It takes part in the neighbor check, which decides which stations are accepted.
  | to_check
  // It's judged afterward, by those that were accepted.
  | to_trial

pub fn route_of(
  station: Station,
  trusted: Network,
  forecast: Forecast,
  settings: Settings,
) -> Route {
  proved require is_ready(trusted, settings)

  site = site_of(station, forecast, settings) catch fault { return :excluded(fault) }
  if exclusion_of(site, trusted, settings) is some(status) { return :excluded(status) }
  if station.is_on_trial() { :to_trial } else { :to_check }
}

pub fn routes_of(
  stations: [Station],
  trusted: Network,
  forecast: Forecast,
  settings: Settings,
) -> List<Route> {
  spec given = sites_of(stations, forecast, settings)
  proved require is_ready(trusted, settings)
  claim are_exclusions(result, given, trusted.sites, settings) and send_to_trial(result, stations)
  claim every at, station in stations {
    result[at] == route_of(station, trusted, forecast, settings)
  }

  claim every at, station in stations {
    if site_of(station, forecast, settings) fails fault { result[at] == :excluded(fault) }
  }

  claim every at, slot in given {
    if slot is some(site) and not site.is_trusted and result[at] is not :excluded(:duplicate) {
      is_breach_for(
        result[at].exclusion(),
        site,
        correction_at(site.place, trusted, settings),
        settings,
      )
    }
  }

  parallel.filled_by(stations.size, at => route_of(stations[at], trusted, forecast, settings))
}

// Returns the sites of the stations that go to the neighbor check, and none for the others.
pub fn sites_to_check(given: [Site?], routes: [Route]) -> List<Site?> {
  proved require routes.size == given.size
  claim identical(result, bound_for_check(given, routes))

  sites_where(given, at => routes[at] is :to_check)
}
