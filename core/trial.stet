// Judges the stations on trial, once the others are settled.
//
// They're never accepted, so they can't take part in the neighbor check, where they'd have a say in
// which others are. Each is judged alone, by the stations that were accepted without it.

part proofs/trial

import parallel
import ./assessment { Assessment, assess }
import ./correlation { Scales }
import ./network { Network, Wanted }
import ./report { Report, statuses_of, unchecked_report }
import ./rules {
  accept_one_copy, accept_the_trusted, are_witnesses, both_object, have_witnesses, is_best_copy,
  is_neighbor, keep_trials_out, lone_status, stands_for,
}
import ./settings { Settings }
import ./station { Site, Station, Status, admitted, are_placed, has_no_rivals, is_alone }
import ./trust { copies_have_originals, obey }

// Keeps each station on trial out of the neighbor check, if nothing else does.
pub fn with_trials(exclusions: [Status?], stations: [Station]) -> List<Status?> {
  proved require exclusions.size == stations.size
  claim are_kept_out(result, exclusions, stations)

  List.filled_by(stations.size, at => {
    if exclusions[at] is none and stations[at].is_on_trial() { :on_trial } else { exclusions[at] }
  })
}

// Returns the reports, with a verdict for each station that was only kept out for being on trial.
pub fn judge_trials(settled: [Report], given: [Site?], settings: Settings) -> List<Report> {
  proved require settled.size == given.size
  claim result.size == settled.size and every at, report in result {
    if settled[at].status is :on_trial and given[at] is some(own) {
      report.status is :duplicate
        or (report.status is :on_trial | :contradicted
          and identical(report.departure, own.departure))
    } else {
      identical(report, settled[at])
    }
  }

  claim are_fair(statuses_of(result), statuses_of(settled), given, settings)

  if not settled.any(report => report.status is :on_trial) { return copy settled }

  accepted = entries_of(given, settled, status => status.is_accepted)
    .sorted_by(entry => entry.site.sort_key())
  network = Network.new(accepted.map(entry => entry.site), Scales.of(settings))
  var reports = parallel.filled_by(settled.size, at => {
    if settled[at].status is :on_trial and given[at] is some(own) {
      judge(own, network, settings)
    } else {
      settled[at]
    }
  })

  mark_duplicates(edit reports, settled, given)
  spec statuses = statuses_of(reports)
  prove every at, status in statuses {
    if settled[at].status is :on_trial and status is :contradicted {
      any a in 0..given.size {
        any b in 0..given.size { are_witnesses(a, b, at, given, statuses, settings) }
      }
    }
  } by {
    objectors_are_witnesses(at, accepted, statuses, given, settings)
  }

  reports
}

data Entry { site: Site, station: Size }

fn entries_of(given: [Site?], reports: [Report], is_wanted: fn(Status) -> Bool) -> List<Entry> {
  proved require reports.size == given.size
  claim result.all_distinct(entry => entry.station) and every entry in result {
    entry.is_among(given) and is_wanted(reports[entry.station].status)
  }

  var entries = List<Entry>()
  for station, slot in given {
    if slot is some(site) and is_wanted(reports[station].status) {
      entries.push(Entry { site, station })
    }
  }

  entries
}

fn judge(own: Site, accepted: Network, settings: Settings) -> Report {
  proved require identical(accepted.scales, Scales.of(settings))
  claim result.status is :on_trial | :contradicted and identical(result.departure, own.departure)
  claim if result.status is :contradicted { two_neighbors_object(own, accepted.sites, settings) }

  witnesses = accepted.strongest<1>([own.place], Wanted.neighbors(settings), _ => true)[0]
  heard = witnesses.map(witness => accepted.sites[witness.site])
  Assessment { status, score, .. } = assess(own, heard, accepted.scales, settings)
  Report {
    status: if status is :contradicted { :contradicted } else { :on_trial },
    departure: own.departure,
    score: score else F64.nan(),
    neighbors: witnesses.size,
  }
}

// Makes a duplicate of each station on trial that has a better copy. One that passed is better than
// one that didn't. Next is one that isn't on trial, and then the more precise and the earlier.
fn mark_duplicates(edit reports: [Report], settled: [Report], given: [Site?]) {
  proved require reports.size == settled.size == given.size
  claim every at, report in reports {
    identical(report, (old reports)[at])
      or (settled[at].status is :on_trial
        and report.status is :duplicate
        and any other in 0..given.size { stands_for(other, at, given, statuses_of(reports)) })
  }

  var entries =
    entries_of(given, reports, status => status.is_accepted or status is :contradicted | :on_trial)
  entries.sort_by(entry => {
    has_failed = reports[entry.station].status is :contradicted
    is_on_trial = settled[entry.station].status is :on_trial
    (entry.site.reading_key(), has_failed, is_on_trial, entry.site.noise)
  })

  for at, entry in entries {
    invariant every later in entries[at..] { reports[later.station].status.is_judged() }
    invariant every index, report in reports {
      identical(report, (old reports)[index])
        or (settled[index].status is :on_trial
          and report.status is :duplicate
          and any done in 0..at {
            reports[entries[done].station].status.is_judged()
              and given[index] is some(own)
              and entries[done].site.repeats(own)
          })
    }

    Entry { site, station } = entry
    if at > 0 and entries[at - 1].site.repeats(site) and settled[station].status is :on_trial {
      reports[station] = unchecked_report(site, :duplicate)
    }
  }
}
