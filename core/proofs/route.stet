// What the routes come to, once every station has its status.

part of route

pub spec fn Route.exclusion(self) -> Status? {
  if self is :excluded(status) { status } else { none }
}

// Whether a station is excluded just for a fault, a trusted copy or a limit.
pub spec fn are_exclusions(
  routes: [Route],
  given: [Site?],
  trusted: [Site],
  settings: Settings,
) -> Bool {
  routes.size == given.size and every at, slot in given {
    if slot is some(site) {
      is_exclusion(routes[at].exclusion(), site, trusted, settings)
    } else {
      routes[at] is :excluded(fault) and fault.is_fault()
    }
  }
}

// Whether any other goes to trial just if it's untrusted and on trial.
pub spec fn send_to_trial(routes: [Route], stations: [Station]) -> Bool {
  routes.size == stations.size and every at, station in stations {
    routes[at] is :excluded(_)
      or (routes[at] is :to_trial) == (station.on_trial and not station.trusted)
  }
}

// The sites that aren't excluded, whether they go to the neighbor check or to trial.
pub spec fn admitted(given: [Site?], routes: [Route]) -> [Site?] {
  opaque

  claim result.size == given.size
  claim every at, slot in result {
    identical(slot, if routes.get(at) is some(:excluded(_)) { none } else { given[at] })
  }

  range_list(0, given.size)
    .map(at => if routes.get(at) is some(:excluded(_)) { none } else { given.get(at) else none })
}

// The sites that go to the neighbor check.
pub spec fn bound_for_check(given: [Site?], routes: [Route]) -> [Site?] {
  opaque

  claim result.size == given.size
  claim every at, slot in result {
    identical(slot, if routes.get(at) is some(:to_check) { given[at] } else { none })
  }

  range_list(0, given.size)
    .map(at => if routes.get(at) is some(:to_check) { given.get(at) else none } else { none })
}

pub proof fn rivals_are_excluded(
  routes: [Route],
  given: [Site?],
  trusted: [Site],
  settings: Settings,
) {
  require have_noise(given),
    are_the_trusted(trusted, given),
    are_exclusions(routes, given, trusted, settings)
  claim has_no_rivals(bound_for_check(given, routes))
}

// Whether every duplicate that has a site has a copy that was judged.
pub spec fn copies_have_originals(sites: [Site?], statuses: [Status]) -> Bool {
  opaque

  every at, status in statuses {
    if status is :duplicate and sites.get(at) is some(some(_)) {
      any other in 0..sites.size { stands_for(other, at, sites, statuses) }
    }
  }
}

// Whether each station's status is its exclusion, or else comes from being judged.
pub spec fn obey(statuses: [Status], routes: [Route]) -> Bool {
  statuses.size == routes.size and every at, status in statuses {
    if routes[at] is :excluded(exclusion) {
      status == exclusion
    } else {
      status.is_judged() or status is :duplicate
    }
  }
}

// Equal floats can still differ in the sign of a zero.
proof fn equals_vouch_alike(own: Site, a: Site, b: Site, settings: Settings) {
  claim if a.equals(b) {
    is_vouched_for(own, a, settings) == is_vouched_for(own, b, settings)
  }

  if not a.equals(b) { return }
  equal_places_correlate_alike(own.place, a.place, b.place, Scales.of(settings))
  prove F32(a.departure) == F32(b.departure)
}

// What holds among the admitted stations holds among them all.
pub proof fn exclusions_keep_the_rules(
  statuses: [Status],
  routes: [Route],
  given: [Site?],
  trusted: [Site],
  settings: Settings,
) {
  spec entered = admitted(given, routes)

  require have_noise(given), are_the_trusted(trusted, given)
  require are_exclusions(routes, given, trusted, settings), obey(statuses, routes)
  require have_witnesses(entered, statuses, settings), accept_the_trusted(entered, statuses)
  require copies_have_originals(entered, statuses), accept_one_copy(entered, statuses)

  claim have_witnesses(given, statuses, settings)
  claim accept_one_copy(given, statuses)
  claim are_accepted_and_trusted(trusted, given, statuses)
  claim accept_the_trusted(given, statuses)
  claim duplicates_have_originals(given, statuses)
  claim respect_the_limits(given, statuses, settings)

  prove every slot in given {
    every best in trusted {
      every other in given {
        if slot is some(own) and other is some(it) and it.equals(best) {
          is_vouched_for(own, it, settings) == is_vouched_for(own, best, settings)
        }
      }
    }
  } by {
    if slot is some(own) and other is some(it) { equals_vouch_alike(own, it, best, settings) }
  }
}

pub proof fn lone_stations_are_spared(
  stations: [Station],
  statuses: [Status],
  routes: [Route],
  given: [Site?],
  trusted: [Site],
  settings: Settings,
) {
  require have_noise(given), are_placed(given, stations), statuses.size == stations.size
  require are_the_trusted(trusted, given), are_exclusions(routes, given, trusted, settings)
  require every at, slot in admitted(given, routes) {
    slot is none
      or not is_alone(stations, at, settings)
      or statuses[at] == lone_status(stations[at])
  }

  claim spare_the_lone(stations, given, statuses, settings)

  prove every at, slot in given {
    every index, other in given {
      if slot is some(own) and other is some(it) and it.repeats(own) and index != at {
        not is_alone(stations, at, settings)
      }
    }
  } by {
    prove if slot is some(own) and other is some(it) and it.repeats(own) {
      stations[index].x == stations[at].x and stations[index].y == stations[at].y
    }
  }
}
