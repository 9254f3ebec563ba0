// The rule that compares two calls of `blend`: a rejected station has no influence.

import ./core/analysis { Outcome, analyze, are_ordinary }
import ./core/copies { Picked, has_copies_together, without_exact_copies }
import ./core/correlation { Scales }
import ./core/grid { Forecast }
import ./core/network { Network }
import ./core/proofs/fewer_stations {
  are_alike, are_tidy, is_selection, leaves_out_only_rejected, same_list,
  same_stations_are_accepted, same_trusted,
}
import ./core/report { Report, accepted, accepted_among, follow_the_method, review, statuses_of }
import ./core/route { Route, bound_for_check, route_of, routes_of, sites_to_check }
import ./core/rules { are_accepted_and_trusted }
import ./core/settings { Settings }
import ./core/station { Station, site_if_usable, sites_of }
import ./core/trust { are_the_trusted, is_ready, trusted_network }
import ./gridblend { blend }

// `fewer` has the stations at the indexes in `kept`, which include all that are accepted. Then the
// same ones are accepted, with the same statuses, and both grids are the same.
pub proof fn rejected_stations_have_no_influence(
  stations: [Station],
  fewer: [Station],
  kept: [Int],
  forecast: Forecast,
  settings: Settings,
) {
  require is_selection(kept, fewer, stations)
  claim if run(stations, forecast, settings) is some(whole)
      and run(fewer, forecast, settings) is some(part)
      and leaves_out_only_rejected(kept, statuses_of(whole.reports))
      // These two are about floats, and what they leave out is only tested.
      and are_ordinary(sites_of(stations, forecast, settings), settings)
      and are_tidy(sites_of(stations, forecast, settings)) {
    are_alike(kept, statuses_of(part.reports), statuses_of(whole.reports))
      and identical(part.temperatures, whole.temperatures)
      and identical(part.uncertainties, whole.uncertainties)
  }

  whole = run(stations, forecast, settings) else return
  part = run(fewer, forecast, settings) else return
  (given, some_given) =
    (sites_of(stations, forecast, settings), sites_of(fewer, forecast, settings))
  (before, after) = (statuses_of(whole.reports), statuses_of(part.reports))
  if leaves_out_only_rejected(kept, before) and are_tidy(given) and are_ordinary(given, settings) {
    // The trusted stations are all kept, so each station takes the same route.
    same_trusted(kept, some_given, part.trusted.sites, given, whole.trusted.sites, before)
    prove every at, was in kept { part.routes[at] == whole.routes[was] }
    same_stations_are_accepted(
      kept,
      bound_for_check(some_given, part.routes),
      part.picked,
      after,
      bound_for_check(given, whole.routes),
      whole.picked,
      before,
      settings,
    )
    same_list(kept, fewer, after, stations, before, fewer.size, stations.size)

    // The grids are worked out from these alone.
    prove identical(part.used, whole.used)
  }
}

// What `blend` gave, and then some of its steps again, for the proof to name.
pub data Run {
  reports: List<Report>,
  temperatures: List<F32>,
  uncertainties: List<F32>,
  trusted: Network,
  routes: List<Route>,
  picked: Picked,
  used: List<Station>,
  cells: List<List<Outcome>>,
}

// Returns none if the call is refused.
pub fn run(stations: [Station], forecast: Forecast, settings: Settings) -> Run? {
  spec given = sites_of(stations, forecast, settings)
  claim if result is some(it) {
    are_the_trusted(it.trusted.sites, given)
      and are_accepted_and_trusted(it.trusted.sites, given, statuses_of(it.reports))
      and is_ready(it.trusted, settings)
      and identical(it.trusted, Network.new(it.trusted.sites, Scales.of(settings)))
      and it.routes.size == given.size
      and every at, station in stations {
        it.routes[at] == route_of(station, it.trusted, forecast, settings)
      }
  }

  claim if result is some(it) {
    it.reports.size == stations.size
      and it.picked.has_all_but_exact_copies(bound_for_check(given, it.routes))
      and has_copies_together(it.picked.sites)
      and (not are_ordinary(sites_of(stations, forecast, settings), settings)
        or follow_the_method(statuses_of(it.reports), it.picked, settings))
      and identical(it.used, accepted_among(stations, statuses_of(it.reports), stations.size))
  }

  claim if result is some(it) {
    forecast.layout.columns > 0
      and settings.find_bad() is none
      and identical(it.cells, analyze(forecast, it.used, settings))
      and it.temperatures.size == it.uncertainties.size == forecast.temperatures.size
      and every cell, before in forecast.temperatures {
        outcome = it.cells[cell / forecast.layout.columns][cell % forecast.layout.columns]
        identical(
          (it.temperatures[cell], it.uncertainties[cell]),
          outcome.applied_to(before, settings),
        )
      }
  }

  // The rule's proof supposes this.
  tested claim if result is not none and settings.has_ordinary_scales() {
    are_ordinary(sites_of(stations, forecast, settings), settings)
  }

  var temperatures = copy forecast.temperatures, uncertainties = copy forecast.temperatures
  reports = blend(
    forecast.layout,
    forecast.heights,
    forecast.land_fractions,
    stations,
    settings,
    edit temperatures,
    edit uncertainties,
  ) catch _ {
    return none
  }

  _ = review(stations, forecast, settings)
  sites = stations.map(station => site_if_usable(station, forecast, settings))
  prove identical(sites, given)
  trusted = trusted_network(sites, settings)
  routes = routes_of(stations, trusted, forecast, settings)
  proof route.rivals_are_excluded(routes, given, trusted.sites, settings)
  picked = without_exact_copies(sites_to_check(sites, routes))
  used = accepted(stations, reports)
  cells = analyze(forecast, used, settings)
  Run { reports, temperatures, uncertainties, trusted, routes, picked, used, cells }
}
