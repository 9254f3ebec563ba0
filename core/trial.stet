// Judges the stations on trial, once the others are settled.
//
// They're never accepted, so they can't take part in the neighbor check, where they'd have a say in
// which others are. Each is judged alone, by the stations that were accepted without it.

part proofs/trial

import parallel
import ./assessment { Assessment, assess }
import ./copies { Picked, pick_first, sites_where }
import ./correlation { Scales }
import ./network { Network }
import ./report {
  Report, are_unjudged, follow_the_routes, statuses_of, statuses_so_far, unchecked_report,
}
import ./route { Route, admitted, bound_for_check, copies_have_originals, obey, send_to_trial }
import ./rules {
  accept_one_copy, accept_the_trusted, are_witnesses, both_object, have_witnesses, is_best_copy,
  is_neighbor, keep_trials_out, lone_status, stands_for, two_object,
}
import ./settings { Settings }
import ./station { Site, Station, Status, are_placed, is_alone }
import ./wanted { Wanted }

// Returns every station's report. Those that have none in `checked` are the ones on trial.
pub fn judge_trials(checked: [Report?], given: [Site?], settings: Settings) -> List<Report> {
  proved require checked.size == given.size
  claim result.size == checked.size and every at, report in result {
    if checked[at] is some(earlier) {
      identical(report, earlier)
    } else {
      report.status is :duplicate
        or (report.status is :on_trial | :contradicted
          and given[at] is some(own)
          and identical(report.departure, own.departure))
    }
  }

  claim are_fair(statuses_of(result), checked, given, settings)

  if checked.all(report => report is not none) {
    return checked.map(report => report else panic("no station is on trial"))
  }

  // No reading is accepted twice, so this only sorts them.
  accepted = pick_first(sites_where(given, at => is_accepted(checked[at])), :same_reading, _ => 0)
  spec judges = accepted
  network = Network.new(accepted.sites, Scales.of(settings))
  judged = parallel.filled_by(checked.size, at => {
    checked[at] else judge(given[at] else panic("a station on trial has a site"), network, settings)
  })

  reports = with_duplicates(judged, checked, given)
  spec statuses = statuses_of(reports)
  prove every at, status in statuses {
    if checked[at] is none and status is :contradicted {
      any a in 0..given.size {
        any b in 0..given.size { are_witnesses(a, b, at, given, statuses, settings) }
      }
    }
  } by {
    objectors_are_witnesses(at, judged[at].score, judges, statuses, given, settings)
  }

  reports
}

fn is_accepted(report: Report?) -> Bool { report is some(it) and it.status.is_accepted }

fn judge(own: Site, accepted: Network, settings: Settings) -> Report {
  proved require identical(accepted.scales, Scales.of(settings))
  claim result.status is :on_trial | :contradicted and identical(result.departure, own.departure)
  claim if result.status is :contradicted {
    two_object(
      own,
      accepted.sites,
      other => accepted.sites.get(other) is some(it) and is_neighbor(own, it, settings),
      result.score,
      settings,
    )
  }

  witnesses = accepted.strongest<1>([own.place], Wanted.neighbors(settings), _ => true)[0]
  heard = witnesses.map(witness => accepted.sites[witness.site])
  Assessment { status, score, .. } = assess(own, heard, accepted.scales, settings)
  Report {
    status: if status is :contradicted { :contradicted } else { :on_trial },
    departure: own.departure,
    score: score else F64.nan(),
    neighbors: witnesses.size,
  }
}

// Makes a duplicate of each station on trial whose reading has a copy with an earlier turn.
fn with_duplicates(judged: [Report], checked: [Report?], given: [Site?]) -> List<Report> {
  proved require judged.size == checked.size == given.size
  proved require every at, report in judged {
    if checked[at] is some(earlier) {
      identical(report, earlier)
    } else {
      report.status.is_judged() and given[at] is not none
    }
  }

  claim result.size == judged.size and every at, report in result {
    identical(report, judged[at])
      or (checked[at] is none
        and report.status is :duplicate
        and any other in 0..given.size { stands_for(other, at, given, statuses_of(result)) })
  }

  copies = sites_where(given, at => judged[at].status.is_judged())
  firsts = pick_first(copies, :same_reading, at => turn_of(judged[at].status, checked[at] is none))

  var is_first = List.filled(given.size, false)
  for origin in firsts.origins { is_first[origin] = true }

  List.filled_by(given.size, at => {
    if checked[at] is none and not is_first[at] {
      unchecked_report(given[at], :duplicate)
    } else {
      judged[at]
    }
  })
}

// A copy that passed goes before one that didn't, and then one that isn't on trial goes first.
table turn_of(status: Status, is_on_trial: Bool) -> Int {
  :contradicted | true  => 3
  :contradicted | false => 2
  _             | true  => 1
  _             | false => 0
}
