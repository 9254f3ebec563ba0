// Judges the stations on trial, once the others are settled.
//
// They're never accepted, so they can't take part in the neighbor check, where they'd have a say in
// which others are. Each is judged alone, by the stations that were accepted without it.

part proofs/trial

import parallel
import ./assessment { Assessment, assess }
import ./correlation { Scales }
import ./network { Network, Wanted }
import ./report {
  Report, are_unjudged, follow_the_routes, statuses_of, statuses_so_far, unchecked_report,
}
import ./route { Route, admitted, bound_for_check, copies_have_originals, obey, send_to_trial }
import ./rules {
  accept_one_copy, accept_the_trusted, are_witnesses, both_object, have_witnesses, is_best_copy,
  is_neighbor, keep_trials_out, lone_status, stands_for,
}
import ./settings { Settings }
import ./station { Site, Station, Status, are_placed, is_alone }

// Returns every station's report. Those that have none in `checked` are the ones on trial.
pub fn judge_trials(checked: [Report?], given: [Site?], settings: Settings) -> List<Report> {
  proved require checked.size == given.size
  claim result.size == checked.size and every at, report in result {
    if checked[at] is some(earlier) {
      identical(report, earlier)
    } else {
      report.status is :duplicate
        or (report.status is :on_trial | :contradicted
          and given[at] is some(own)
          and identical(report.departure, own.departure))
    }
  }

  claim are_fair(statuses_of(result), checked, given, settings)

  if checked.all(report => report is not none) {
    return checked.map(report => report else panic("no station is on trial"))
  }

  accepted = entries_of(given, at => checked[at] is some(report) and report.status.is_accepted)
    .sorted_by(entry => entry.site.sort_key())
  network = Network.new(accepted.map(entry => entry.site), Scales.of(settings))
  var reports = parallel.filled_by(checked.size, at => {
    checked[at] else judge(given[at] else panic("a station on trial has a site"), network, settings)
  })

  mark_duplicates(edit reports, checked, given)
  spec statuses = statuses_of(reports)
  prove every at, status in statuses {
    if checked[at] is none and status is :contradicted {
      any a in 0..given.size {
        any b in 0..given.size { are_witnesses(a, b, at, given, statuses, settings) }
      }
    }
  } by {
    objectors_are_witnesses(at, accepted, statuses, given, settings)
  }

  reports
}

data Entry { site: Site, station: Size }

fn entries_of(given: [Site?], is_wanted: fn(Size) -> Bool) -> List<Entry> {
  claim result.all_distinct(entry => entry.station)
    and every entry in result { entry.is_among(given) and is_wanted(entry.station) }

  var entries = List<Entry>()
  for station, slot in given {
    if slot is some(site) and is_wanted(station) { entries.push(Entry { site, station }) }
  }

  entries
}

fn judge(own: Site, accepted: Network, settings: Settings) -> Report {
  proved require identical(accepted.scales, Scales.of(settings))
  claim result.status is :on_trial | :contradicted and identical(result.departure, own.departure)
  claim if result.status is :contradicted { two_neighbors_object(own, accepted.sites, settings) }

  witnesses = accepted.strongest<1>([own.place], Wanted.neighbors(settings), _ => true)[0]
  heard = witnesses.map(witness => accepted.sites[witness.site])
  Assessment { status, score, .. } = assess(own, heard, accepted.scales, settings)
  Report {
    status: if status is :contradicted { :contradicted } else { :on_trial },
    departure: own.departure,
    score: score else F64.nan(),
    neighbors: witnesses.size,
  }
}

// Makes a duplicate of each station on trial that has a better copy. One that passed is better than
// one that didn't. Next is one that isn't on trial, and then the more precise and the earlier.
fn mark_duplicates(edit reports: [Report], checked: [Report?], given: [Site?]) {
  proved require reports.size == checked.size == given.size
  claim every at, report in reports {
    identical(report, (old reports)[at])
      or (checked[at] is none
        and report.status is :duplicate
        and any other in 0..given.size { stands_for(other, at, given, statuses_of(reports)) })
  }

  var entries = entries_of(
    given,
    at => reports[at].status.is_accepted or reports[at].status is :contradicted | :on_trial,
  )
  entries.sort_by(entry => {
    has_failed = reports[entry.station].status is :contradicted
    is_on_trial = checked[entry.station] is none
    (entry.site.reading_key(), has_failed, is_on_trial, entry.site.noise)
  })

  for at, entry in entries {
    invariant every later in entries[at..] { reports[later.station].status.is_judged() }
    invariant every index, report in reports {
      identical(report, (old reports)[index])
        or (checked[index] is none and report.status is :duplicate and any done in 0..at {
          reports[entries[done].station].status.is_judged()
            and given[index] is some(own)
            and entries[done].site.repeats(own)
        })
    }

    Entry { site, station } = entry
    if at > 0 and entries[at - 1].site.repeats(site) and checked[station] is none {
      reports[station] = unchecked_report(site, :duplicate)
    }
  }
}
