// Which sites are the trusted ones, and what their exclusions come to.

part of trust

// Whether the sites are in order, and none is a copy of another.
pub spec fn are_distinct(sites: [Site]) -> Bool {
  is_ascending(sites) and every b in 0..sites.size {
    every a in 0..b { not sites[a].repeats(sites[b]) }
  }
}

pub spec fn stands_in(best: Site, site: Site) -> Bool {
  identical(best, site) or (best.repeats(site) and best.noise <= site.noise)
}

// Whether `trusted` has the most precise trusted copy of each reading, and nothing else.
pub spec fn are_the_trusted(trusted: [Site], given: [Site?]) -> Bool {
  are_distinct(trusted)
    and (every best in trusted {
      best.is_trusted and any slot in given { identical(slot, some(best)) }
    })
    and every slot in given {
      if slot is some(own) and own.is_trusted {
        any best in trusted { stands_in(best, own) }
      }
    }
}

pub spec fn is_ready(trusted: Network, settings: Settings) -> Bool {
  settings.find_bad() is none
    and are_distinct(trusted.sites)
    and (every site in trusted.sites { site.noise >= 0.0 })
    and identical(trusted.scales, Scales.of(settings))
}

pub spec fn is_breach_for(
  breach: Status?,
  site: Site,
  correction: F32,
  settings: Settings,
) -> Bool {
  (breach == :too_warm) == is_too_warm(site.departure, correction, settings)
    and (breach == :too_cold) == is_too_cold(site.departure, correction, settings)
}

// What can be said of a breach without the correction.
spec fn is_fair_breach(breach: Status?, site: Site, trusted: [Site], settings: Settings) -> Bool {
  match breach {
    some(:too_warm) => site.departure > F64(settings.warm_limit)
    some(:too_cold) => -site.departure > F64(settings.cold_limit)
    some(_) => false
    none => not is_extreme(site.departure, settings)
      or any other in trusted { is_vouched_for(site, other, settings) }
  }
}

pub spec fn is_exclusion(
  exclusion: Status?,
  site: Site,
  trusted: [Site],
  settings: Settings,
) -> Bool {
  if any best in trusted { best.repeats(site) and not best.equals(site) } {
    exclusion == :duplicate
  } else if site.is_trusted {
    exclusion is none
  } else {
    is_fair_breach(exclusion, site, trusted, settings)
  }
}

proof fn widening_keeps_order(a: F32, b: F32) {
  claim if a <= b { F64(a) <= F64(b) }

  prove if a.is_finite() and b.is_finite() and a <= b { F64(a) <= F64(b) }
}

// Even with rounding, a correction leaves no less of a departure than a larger one does.
proof fn larger_saves_too(departure: F64, correction: F32, larger: F32, limit: F64) {
  claim if departure > limit and departure - F64(correction) <= limit {
    correction > 0.0 and (correction > larger or not departure - F64(larger) > limit)
  }

  claim if -departure > limit and -(departure - F64(correction)) <= limit {
    correction < 0.0 and (correction < larger or not -(departure - F64(larger)) > limit)
  }

  widening_keeps_order(correction, larger)
  widening_keeps_order(larger, correction)
}

proof fn breach_is_fair(
  breach: Status?,
  site: Site,
  correction: F32,
  trusted: [Site],
  settings: Settings,
) {
  require settings.find_bad() is none, is_breach_for(breach, site, correction, settings)
  require breach is none | some(:too_warm) | some(:too_cold)
  require correction == 0.0
    or is_bounded_by_a_departure(
      correction,
      site.place,
      trusted.map(it => some(it)),
      Scales.of(settings),
    )
  claim is_fair_breach(breach, site, trusted, settings)

  limit = F64(if site.departure > 0.0 { settings.warm_limit } else { settings.cold_limit })
  if breach is not none or not is_extreme(site.departure, settings) { return }
  larger_saves_too(site.departure, correction, correction, limit)
  prove every other in trusted {
    not Scales.of(settings).reaches(site.place, other.place)
      or (correction > 0.0 and correction > F32(other.departure))
      or (correction < 0.0 and correction < F32(other.departure))
      or is_vouched_for(site, other, settings)
  } by {
    larger_saves_too(site.departure, correction, F32(other.departure), limit)
  }
}
