// Which sites are the trusted ones, and what their exclusions come to.

part of trust

pub spec fn have_noise(given: [Site?]) -> Bool {
  every slot in given {
    if slot is some(site) { site.noise >= 0.0 }
  }
}

// Whether the sites are in order, and none is a copy of another.
pub spec fn are_distinct(sites: [Site]) -> Bool {
  is_ascending(sites) and every b in 0..sites.size {
    every a in 0..b { not sites[a].repeats(sites[b]) }
  }
}

pub spec fn stands_in(best: Site, site: Site) -> Bool {
  identical(best, site) or (best.repeats(site) and best.noise <= site.noise)
}

// Whether `trusted` has the most precise trusted copy of each reading, and nothing else.
pub spec fn are_the_trusted(trusted: [Site], given: [Site?]) -> Bool {
  are_distinct(trusted)
    and (every best in trusted {
      best.is_trusted and any slot in given { identical(slot, some(best)) }
    })
    and every slot in given {
      if slot is some(own) and own.is_trusted {
        any best in trusted { stands_in(best, own) }
      }
    }
}

pub spec fn is_ready(trusted: Network, settings: Settings) -> Bool {
  settings.find_bad() is none
    and are_distinct(trusted.sites)
    and (every site in trusted.sites { site.noise >= 0.0 })
    and identical(trusted.scales, Scales.of(settings))
}

spec fn is_breach_for(breach: Status?, site: Site, correction: F32, settings: Settings) -> Bool {
  (breach == :too_warm) == is_too_warm(site.departure, correction, settings)
    and (breach == :too_cold) == is_too_cold(site.departure, correction, settings)
}

// What can be said of a breach without the correction.
spec fn is_fair_breach(breach: Status?, site: Site, trusted: [Site], settings: Settings) -> Bool {
  match breach {
    some(:too_warm) => site.departure > F64(settings.warm_limit)
    some(:too_cold) => -site.departure > F64(settings.cold_limit)
    some(_) => false
    none => not is_extreme(site.departure, settings)
      or any other in trusted { is_vouched_for(site, other, settings) }
  }
}

pub spec fn is_exclusion(
  exclusion: Status?,
  site: Site,
  trusted: [Site],
  settings: Settings,
) -> Bool {
  if any best in trusted { best.repeats(site) and not best.equals(site) } {
    exclusion == :duplicate
  } else if site.is_trusted {
    exclusion is none
  } else {
    is_fair_breach(exclusion, site, trusted, settings)
  }
}

pub spec fn are_exclusions(
  exclusions: [Status?],
  given: [Site?],
  trusted: [Site],
  settings: Settings,
) -> Bool {
  exclusions.size == given.size and every at, slot in given {
    if slot is some(site) {
      is_exclusion(exclusions[at], site, trusted, settings)
    } else {
      exclusions[at] is none
    }
  }
}

pub proof fn rivals_are_excluded(
  exclusions: [Status?],
  given: [Site?],
  trusted: [Site],
  settings: Settings,
) {
  require have_noise(given),
    are_the_trusted(trusted, given),
    are_exclusions(exclusions, given, trusted, settings)
  claim has_no_rivals(admitted(given, exclusions))
}

// Whether every duplicate that has a site has a copy that was judged.
pub spec fn copies_have_originals(sites: [Site?], statuses: [Status]) -> Bool {
  opaque

  every at, status in statuses {
    if status is :duplicate and sites.get(at) is some(some(_)) {
      any other in 0..sites.size { stands_for(other, at, sites, statuses) }
    }
  }
}

// Whether each usable station's status is its exclusion, or else comes from the neighbor check.
pub spec fn obey(statuses: [Status], exclusions: [Status?], given: [Site?]) -> Bool {
  statuses.size == exclusions.size == given.size and every at, status in statuses {
    if given[at] is none {
      status.is_fault()
    } else if exclusions[at] is none {
      status.is_judged() or status is :duplicate
    } else {
      exclusions[at] == status
    }
  }
}

// Equal floats can still differ in the sign of a zero.
proof fn equals_vouch_alike(own: Site, a: Site, b: Site, settings: Settings) {
  claim if a.equals(b) {
    is_vouched_for(own, a, settings) == is_vouched_for(own, b, settings)
  }

  if not a.equals(b) { return }
  equal_places_correlate_alike(own.place, a.place, b.place, Scales.of(settings))
  prove F32(a.departure) == F32(b.departure)
}

proof fn widening_keeps_order(a: F32, b: F32) {
  claim if a <= b { F64(a) <= F64(b) }

  prove if a.is_finite() and b.is_finite() and a <= b { F64(a) <= F64(b) }
}

// Even with rounding, a correction leaves no less of a departure than a larger one does.
proof fn larger_saves_too(departure: F64, correction: F32, larger: F32, limit: F64) {
  claim if departure > limit and departure - F64(correction) <= limit {
    correction > 0.0 and (correction > larger or not departure - F64(larger) > limit)
  }

  claim if -departure > limit and -(departure - F64(correction)) <= limit {
    correction < 0.0 and (correction < larger or not -(departure - F64(larger)) > limit)
  }

  widening_keeps_order(correction, larger)
  widening_keeps_order(larger, correction)
}

proof fn breach_is_fair(
  breach: Status?,
  site: Site,
  correction: F32,
  trusted: [Site],
  settings: Settings,
) {
  require settings.find_bad() is none, is_breach_for(breach, site, correction, settings)
  require breach is none | some(:too_warm) | some(:too_cold)
  require correction == 0.0
    or is_limited(correction, site.place, trusted.map(it => some(it)), Scales.of(settings))
  claim is_fair_breach(breach, site, trusted, settings)

  limit = F64(if site.departure > 0.0 { settings.warm_limit } else { settings.cold_limit })
  if breach is not none or not is_extreme(site.departure, settings) { return }
  larger_saves_too(site.departure, correction, correction, limit)
  prove every other in trusted {
    not Scales.of(settings).reaches(site.place, other.place)
      or (correction > 0.0 and correction > F32(other.departure))
      or (correction < 0.0 and correction < F32(other.departure))
      or is_vouched_for(site, other, settings)
  } by {
    larger_saves_too(site.departure, correction, F32(other.departure), limit)
  }
}

// What holds among the admitted stations holds among them all.
pub proof fn exclusions_keep_the_rules(
  statuses: [Status],
  exclusions: [Status?],
  given: [Site?],
  trusted: [Site],
  settings: Settings,
) {
  spec entered = admitted(given, exclusions)

  require have_noise(given), are_the_trusted(trusted, given)
  require are_exclusions(exclusions, given, trusted, settings), obey(statuses, exclusions, given)
  require have_witnesses(entered, statuses, settings), accept_the_trusted(entered, statuses)
  require copies_have_originals(entered, statuses), accept_one_copy(entered, statuses)

  claim have_witnesses(given, statuses, settings)
  claim accept_one_copy(given, statuses)
  claim are_accepted_and_trusted(trusted, given, statuses)
  claim accept_the_trusted(given, statuses)
  claim duplicates_have_originals(given, statuses)
  claim respect_the_limits(given, statuses, settings)

  prove every slot in given {
    every best in trusted {
      every other in given {
        if slot is some(own) and other is some(it) and it.equals(best) {
          is_vouched_for(own, it, settings) == is_vouched_for(own, best, settings)
        }
      }
    }
  } by {
    if slot is some(own) and other is some(it) { equals_vouch_alike(own, it, best, settings) }
  }
}

pub proof fn lone_stations_are_spared(
  stations: [Station],
  statuses: [Status],
  exclusions: [Status?],
  given: [Site?],
  trusted: [Site],
  settings: Settings,
) {
  require have_noise(given), are_placed(given, stations), statuses.size == stations.size
  require are_the_trusted(trusted, given), are_exclusions(exclusions, given, trusted, settings)
  require every at, slot in admitted(given, exclusions) {
    slot is none
      or not is_alone(stations, at, settings)
      or statuses[at] == lone_status(stations[at])
  }

  claim spare_the_lone(stations, given, statuses, settings)

  prove every at, slot in given {
    every index, other in given {
      if slot is some(own) and other is some(it) and it.repeats(own) and index != at {
        not is_alone(stations, at, settings)
      }
    }
  } by {
    prove if slot is some(own) and other is some(it) and it.repeats(own) {
      stations[index].x == stations[at].x and stations[index].y == stations[at].y
    }
  }
}
