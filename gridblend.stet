// Corrects a forecast temperature grid with station readings, by optimal interpolation.

import ./core/analysis {
  Outcome, analyze, are_bounded_by_departures, are_ordinary, is_in_range, use_all,
}
import ./core/grid { Forecast, Layout }
import ./core/report { Report, accepted, accepted_sites, reports_the_sites, review, statuses_of }
import ./core/rules {
  accept_no_reading_twice, accept_one_copy, accept_the_trusted, apply_the_limits,
  duplicates_have_originals, have_witnesses, keep_trials_out, respect_the_limits, spare_the_lone,
}
import ./core/settings { BadSetting, Settings }
import ./core/station { Station, Status, site_of, sites_of }
import ./core/trust { trusted_network }

// Why a call was refused. A bad station never causes one, and only gets a status.
pub type Problem = bad_setting(BadSetting) | bad_layout | wrong_size | impossible_cell(Size)

// Returns settings that suit a grid in degrees Celsius, with cells of a kilometer or a few.
export fn default_settings() -> Settings { Settings {} }

// Checks the stations, corrects `temperatures` with those that are accepted, and writes the
// standard deviation of each cell's remaining error to `uncertainties`. Returns a report for each
// station, in the same order.
//
// Each grid has a value for every cell of the layout. Heights are in meters, and land fractions are
// from 0 to 1. A cell with a NaN in any input is missing: it's left alone, and its uncertainty is
// NaN.
export fn blend(
  layout: Layout,
  heights: [F32],
  land_fractions: [F32],
  stations: [Station],
  settings: Settings,
  edit temperatures: [F32],
  edit uncertainties: [F32],
) -> List<Report> fails Problem {
  // A call that's refused writes nothing.
  claim if fails {
    identical(temperatures, old temperatures) and identical(uncertainties, old uncertainties)
  }

  // It's refused just if a setting, the layout, a size or a cell is bad.
  spec before = Forecast { layout, temperatures: old temperatures, heights, land_fractions }
  claim succeeds
    == (settings.find_bad() is none
      and layout.is_valid()
      and layout.has_size(heights.size)
      and layout.has_size(land_fractions.size)
      and layout.has_size(temperatures.size)
      and layout.has_size(uncertainties.size)
      and before.find_impossible_cell(settings.unit) is none)

  // Each observation gets one report.
  claim if succeeds { result.size == stations.size }

  // A station that can't be used is told why. Any other is judged, unless it's a duplicate or is
  // beyond a limit.
  spec sites = sites_of(stations, before, settings)
  claim if succeeds {
    reports_the_sites(result, sites) and every at, station in stations {
      if site_of(station, before, settings) fails fault { result[at].status == fault }
    }
  }

  // The reports are those of `review`, which proved.stet shows that a rejected station can't sway.
  claim if succeeds { identical(result, review(stations, before, settings)) }

  // A station is only checked if it has two accepted neighbors, and is only contradicted if two
  // object to it.
  claim if succeeds { have_witnesses(sites, statuses_of(result), settings) }

  // A duplicate has a copy that was judged, and no reading is accepted twice.
  claim if succeeds {
    duplicates_have_originals(sites, statuses_of(result))
      and accept_one_copy(sites, statuses_of(result))
  }

  // Copies are known by what the caller gave, whatever errors they state.
  claim if succeeds and are_ordinary(sites, settings) {
    accept_no_reading_twice(stations, statuses_of(result))
  }

  // A usable trusted reading is accepted, as its most precise trusted copy.
  claim if succeeds { accept_the_trusted(sites, statuses_of(result)) }

  // Any other is too warm or too cold just if it's beyond the limit from both zero and the accepted
  // trusted stations' correction.
  claim if succeeds and trusted_network(sites, settings) returns trusted {
    apply_the_limits(sites, statuses_of(result), trusted, settings)
  }

  // Trusted stations never narrow a limit, nor widen it by more than one in reach departs.
  claim if succeeds { respect_the_limits(sites, statuses_of(result), settings) }

  // An untrusted station on trial is never accepted, and only such a station is `on_trial`.
  claim if succeeds { keep_trials_out(stations, statuses_of(result)) }

  // The grids are worked out from the accepted stations alone.
  claim if succeeds and analyze(before, accepted(stations, result), settings) returns cells {
    every cell in 0..temperatures.size {
      identical(
        (temperatures[cell], uncertainties[cell]),
        cells[cell / layout.columns][cell % layout.columns].applied_to(
          (old temperatures)[cell],
          settings,
        ),
      )
    }
  }

  // Every accepted station is used, and no cell is corrected by more than one that reaches it
  // departs from the forecast.
  claim if succeeds and analyze(before, accepted(stations, result), settings) returns cells {
    blended = accepted_sites(sites, result)
    are_bounded_by_departures(cells, before, blended, settings)
      and (use_all(cells, before, blended, settings) or not are_ordinary(blended, settings))
  }

  // No cell is less certain than the forecast.
  claim if succeeds {
    every uncertainty in uncertainties { is_in_range(uncertainty, settings) }
  }

  // A station with no other in reach is accepted, unless its own values or its cells are unusable,
  // or it's beyond a limit. If it's on trial, it passes.
  claim if succeeds {
    spare_the_lone(stations, sites, statuses_of(result), settings) and Status.isolated.is_accepted
  }

  // A cell only changes if an accepted station reaches it.
  claim if succeeds {
    every cell in 0..temperatures.size {
      identical(temperatures[cell], (old temperatures)[cell]) or any at, station in stations {
        result[at].status.is_accepted
          and station.reaches(
            layout.x_of(cell % layout.columns),
            layout.y_of(cell / layout.columns),
            settings,
          )
      }
    }
  }

  if settings.find_bad() is some(setting) { fail :bad_setting(setting) }
  if not layout.is_valid() { fail :bad_layout }
  sizes = [heights.size, land_fractions.size, temperatures.size, uncertainties.size]
  if not sizes.all(size => layout.has_size(size)) { fail :wrong_size }

  forecast = Forecast { layout, temperatures, heights, land_fractions }
  if forecast.find_impossible_cell(settings.unit) is some(index) { fail :impossible_cell(index) }

  reports = review(stations, forecast, settings)
  kept = accepted(stations, reports)
  outcomes = analyze(forecast, kept, settings)

  proof report.copies_are_the_callers(stations, statuses_of(reports), before, settings)
  spec used = accepted_sites(sites, reports)
  proof report.accepted_keep_their_sites(stations, reports, kept, before, settings)
  proof analysis.same_sites_will_do(
    outcomes,
    before,
    sites_of(kept, before, settings),
    used,
    settings,
  )
  prove every cell in 0..temperatures.size {
    if outcomes[cell / layout.columns][cell % layout.columns] is :corrected(correction) {
      is_in_range(correction.uncertainty, settings) and any at, station in stations {
        reports[at].status.is_accepted
          and station.reaches(
            layout.x_of(cell % layout.columns),
            layout.y_of(cell / layout.columns),
            settings,
          )
      }
    }
  } by {
    analysis.cell_is_bounded_by_departures(cell, outcomes, before, stations, used, settings)
  }

  write(outcomes, layout.columns, settings, edit temperatures, edit uncertainties)
  reports
}

fn write(
  outcomes: [List<Outcome>],
  columns: Int,
  settings: Settings,
  edit temperatures: [F32],
  edit uncertainties: [F32],
) {
  claim every cell in 0..temperatures.size {
    identical(
      (temperatures[cell], uncertainties[cell]),
      outcomes[cell / columns][cell % columns].applied_to((old temperatures)[cell], settings),
    )
  }

  for index in 0..temperatures.size {
    match outcomes[index / columns][index % columns] {
      :missing => uncertainties[index] = F32.nan()
      :out_of_reach => uncertainties[index] = settings.forecast_error
      :corrected(correction) => {
        temperatures[index] += correction.change
        uncertainties[index] = correction.uncertainty
      }
    }
  }
}

// Returns whether a station with this status was blended into the grid.
export fn is_accepted(status: Status) -> Bool { status.is_accepted }

// Returns the status as one word, such as "outside_grid".
export fn status_name(status: Status) -> Str { status.name }

// Returns why a station got this status, such as "its neighbors contradict it".
export fn status_reason(status: Status) -> Str { status.reason }

// Returns a message for a log.
export fn problem_text(problem: Problem) -> Text {
  match problem {
    :bad_setting(setting) => "the setting {setting.name} is out of range"
    :bad_layout => "the layout needs rows, columns, steps that aren't zero, and a finite extent"
    :wrong_size => "each grid needs one value for every cell of the layout"
    :impossible_cell(index) => "cell {index} has an impossible temperature, height or land fraction"
  }
}
