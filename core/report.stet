// Gives each observation its one status.

import ./correlation { Scales }
import ./grid { Forecast }
import ./neighbor_check
import ./network { Network }
import ./settings { Settings }
import ./station { Station, Status, is_alone, screen, site_of }

pub data Report {
  status: Status,
  // The reading minus the forecast for its height. It's NaN if the station couldn't be used.
  departure: F64,
  // How many standard deviations it's above what its neighbors predict. It's NaN if it wasn't
  // checked.
  score: F64,
  // How many neighbors were there to check it.
  neighbors: Size,
}

// Returns a report for each station, in the stations' order.
pub fn review(stations: [Station], forecast: Forecast, settings: Settings) -> List<Report> {
  claim result.size == stations.size
  claim every at, station in stations {
    if is_alone(stations, at, settings) and site_of(station, at, forecast, settings) succeeds {
      result[at].status is :isolated
    }
  }

  screened = screen(stations, forecast, settings)
  verdicts = neighbor_check.check(Network.new(screened.sites, Scales.of(settings)), settings)

  var reports = screened.faults.map(fault => {
    fault.map(status => Report { status, departure: F64.nan(), score: F64.nan(), neighbors: 0 })
  })

  for at, site in screened.sites {
    invariant every index, station in stations {
      if is_alone(stations, index, settings)
          and site_of(station, index, forecast, settings) succeeds {
        reports[index] is none or reports[index]?.status == :isolated
      }
    }

    verdict = verdicts[at]
    reports[site.station] = Report {
      status: verdict.status,
      departure: if verdict.status is :duplicate { F64.nan() } else { site.departure },
      score: verdict.score else F64.nan(),
      neighbors: verdict.witnesses.size,
    }
  }

  reports.map(report => report else panic("a station has either a fault or a site"))
}

// Returns the stations whose reports accept them.
pub fn accepted(stations: [Station], reports: [Report]) -> List<Station> {
  claim every station in result {
    any at in 0..stations.size {
      reports[at].status.is_accepted and identical(stations[at], station)
    }
  }

  var kept = List<Station>()
  for at, station in stations {
    if reports[at].status.is_accepted { kept.push(station) }
  }

  kept
}
