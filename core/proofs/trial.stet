// What holds without the stations on trial still holds once they're judged.

part of trial

// Whether each station on trial passes, unless it has a copy that was judged or two accepted
// neighbors object to it, and no other station's status has changed.
pub spec fn are_fair(
  statuses: [Status],
  checked: [Report?],
  given: [Site?],
  settings: Settings,
) -> Bool {
  statuses.size == checked.size == given.size and every at, status in statuses {
    if checked[at] is some(report) {
      status == report.status
    } else if status is :contradicted {
      any a in 0..given.size {
        any b in 0..given.size { are_witnesses(a, b, at, given, statuses, settings) }
      }
    } else if status is :duplicate {
      any other in 0..given.size { stands_for(other, at, given, statuses) }
    } else {
      status is :on_trial
    }
  }
}

pub proof fn trials_keep_the_rules(
  stations: [Station],
  statuses: [Status],
  reports: [Report?],
  routes: [Route],
  given: [Site?],
  settings: Settings,
) {
  spec so_far = statuses_so_far(reports)
  spec checked = bound_for_check(given, routes)
  spec entered = admitted(given, routes)

  require send_to_trial(routes, stations), are_placed(given, stations), are_unjudged(routes, given)
  require every at, slot in given {
    if slot is some(own) { own.is_trusted == stations[at].trusted }
  }

  require every at, slot in given {
    every other in given {
      if slot is some(own)
          and other is some(it)
          and it.is_trusted
          and it.repeats(own)
          and not own.is_trusted {
        routes[at] is :excluded(_)
      }
    }
  }

  require follow_the_routes(reports, routes, given), are_fair(statuses, reports, given, settings)
  require have_witnesses(checked, so_far, settings), accept_the_trusted(checked, so_far)
  require copies_have_originals(checked, so_far), accept_one_copy(checked, so_far)
  require every at, slot in checked {
    slot is none or not is_alone(stations, at, settings) or so_far[at] is :isolated
  }

  claim keep_trials_out(stations, statuses) and obey(statuses, routes)
  claim have_witnesses(entered, statuses, settings)
  claim accept_the_trusted(entered, statuses)
  claim copies_have_originals(entered, statuses)
  claim accept_one_copy(entered, statuses)
  claim every at, slot in entered {
    slot is none
      or not is_alone(stations, at, settings)
      or statuses[at] == lone_status(stations[at])
  }

  prove every at, slot in entered {
    if slot is some(own) and own.is_trusted { identical(checked[at], slot) }
  }

  prove every at in 0..given.size {
    every best in 0..given.size {
      if is_best_copy(best, at, checked, so_far) { is_best_copy(best, at, entered, statuses) }
    }
  }

  prove every at in 0..given.size {
    every other in 0..given.size {
      if entered[at] is not none
          and (stands_for(other, at, checked, so_far) or stands_for(other, at, given, statuses)) {
        stands_for(other, at, entered, statuses)
      }
    }
  }
}

proof fn objectors_are_witnesses(
  at: Int,
  score: F64,
  accepted: Picked,
  statuses: [Status],
  given: [Site?],
  settings: Settings,
) {
  require 0 <= at < given.size,
    statuses.size == given.size,
    accepted.origins.size == accepted.sites.size,
    accepted.origins.all_distinct(origin => origin)
  require every index, origin in accepted.origins {
    origin < given.size
      and identical(given[origin], some(accepted.sites[index]))
      and statuses[origin].is_accepted
  }

  claim if statuses[at] is :contradicted
      and given[at] is some(own)
      and two_object(
        own,
        accepted.sites,
        other => accepted.sites.get(other) is some(it) and is_neighbor(own, it, settings),
        score,
        settings,
      ) {
    any a in 0..given.size {
      any b in 0..given.size { are_witnesses(a, b, at, given, statuses, settings) }
    }
  }

  prove every a, first in accepted.sites {
    every b, second in accepted.sites {
      if a != b
          and statuses[at] is :contradicted
          and given[at] is some(own)
          and is_neighbor(own, first, settings)
          and is_neighbor(own, second, settings)
          and both_object(own, first, second, settings) {
        are_witnesses(accepted.origins[a], accepted.origins[b], at, given, statuses, settings)
      }
    }
  }
}
