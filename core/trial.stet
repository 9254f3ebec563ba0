// Judges the stations on trial, once the others are settled.
//
// They're never accepted, so they can't take part in the neighbor check, where they'd have a say in
// which others are. Each is judged alone, by the stations that were accepted without it.

import parallel
import ./assessment { Assessment, assess }
import ./correlation { Scales }
import ./network { Network, Wanted }
import ./report { Report, unchecked_report }
import ./settings { Settings }
import ./station { Site, Station, Status }

// Keeps each station on trial out of the neighbor check, if nothing else does.
pub fn with_trials(exclusions: [Status?], stations: [Station]) -> List<Status?> {
  List.filled_by(stations.size, at => {
    if exclusions[at] is none and stations[at].is_on_trial() { :on_trial } else { exclusions[at] }
  })
}

// Returns the reports, with a verdict for each station that was only kept out for being on trial.
pub fn judge_trials(settled: [Report], given: [Site?], settings: Settings) -> List<Report> {
  if not settled.any(report => report.status is :on_trial) { return copy settled }

  accepted = entries_of(given, settled, status => status.is_accepted)
    .sorted_by(entry => entry.site.sort_key())
  network = Network.new(accepted.map(entry => entry.site), Scales.of(settings))
  var reports = parallel.filled_by(settled.size, at => {
    if settled[at].status is :on_trial and given[at] is some(own) {
      judge(own, network, settings)
    } else {
      settled[at]
    }
  })

  mark_duplicates(edit reports, settled, given)
  reports
}

data Entry { site: Site, station: Size }

fn entries_of(given: [Site?], reports: [Report], is_wanted: fn(Status) -> Bool) -> List<Entry> {
  var entries = List<Entry>()
  for station, slot in given {
    if slot is some(site) and is_wanted(reports[station].status) {
      entries.push(Entry { site, station })
    }
  }

  entries
}

fn judge(own: Site, accepted: Network, settings: Settings) -> Report {
  witnesses = accepted.strongest<1>([own.place], Wanted.neighbors(settings), _ => true)[0]
  heard = witnesses.map(witness => accepted.sites[witness.site])
  Assessment { status, score, .. } = assess(own, heard, accepted.scales, settings)
  Report {
    status: if status is :contradicted { :contradicted } else { :on_trial },
    departure: own.departure,
    score: score else F64.nan(),
    neighbors: witnesses.size,
  }
}

// Makes a duplicate of each station on trial that has a better copy. One that passed is better than
// one that didn't. Next is one that isn't on trial, and then the more precise and the earlier.
fn mark_duplicates(edit reports: [Report], settled: [Report], given: [Site?]) {
  entries = entries_of(given, reports, status => {
    status.is_accepted or status is :contradicted | :on_trial
  })
    .sorted_by(
      entry => (
        entry.site.reading_key(),
        reports[entry.station].status is :contradicted,
        settled[entry.station].status is :on_trial,
        entry.site.noise,
      )
    )

  for at in 1..entries.size {
    Entry { site, station } = entries[at]
    if settled[station].status is :on_trial and entries[at - 1].site.repeats(site) {
      reports[station] = unchecked_report(site, :duplicate)
    }
  }
}
