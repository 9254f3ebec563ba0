// What it takes to justify a station's status, in terms of the other stations and their statuses.
// Only claims use these. `sites` has none for a station that can't be used.

import ./analysis { correction_at }
import ./correlation { Scales }
import ./method { has, neighbor_strength }
import ./network { Network }
import ./settings { Settings }
import ./station { Site, Station, Status, is_alone }

// Whether `other` is in reach of `own`, and on terrain that's like enough to check it.
pub spec fn is_neighbor(own: Site, other: Site, settings: Settings) -> Bool {
  opaque

  scales = Scales.of(settings)
  scales.reaches(own.place, other.place)
    and scales.correlation(own.place, other.place) >= F64(settings.neighbor_correlation)
}

// How many standard deviations the departure of `own` is above that of `other`.
pub spec fn gap(own: Site, other: Site, settings: Settings) -> F64 {
  opaque

  correlation = Scales.of(settings).correlation(own.place, other.place)
  variance = 2.0 * (1.0 - correlation) + own.noise + other.noise
  (own.departure - other.departure) / (F64(settings.forecast_error) * variance.sqrt())
}

// Whether `own` is above `other` by over half the threshold.
pub spec fn objects_to_warmth(own: Site, other: Site, settings: Settings) -> Bool {
  gap(own, other, settings) > F64(settings.rejection_threshold) / 2.0
}

// Whether it's that far below, and `other` doesn't stand three quarters of the height scale or more
// above it.
pub spec fn objects_to_cold(own: Site, other: Site, settings: Settings) -> Bool {
  -gap(own, other, settings) > F64(settings.rejection_threshold) / 2.0
    and not other.place.height - own.place.height >= 0.75 * F64(settings.height_scale)
}

// Whether `other` objects to `own` on the side of this score.
pub spec fn objects(own: Site, other: Site, score: F64, settings: Settings) -> Bool {
  if score > 0.0 {
    objects_to_warmth(own, other, settings)
  } else {
    objects_to_cold(own, other, settings)
  }
}

// Whether two different sites that are heard object to `own`, both on the side of this score.
pub spec fn two_object(
  own: Site,
  sites: [Site],
  is_heard: fn(Int) -> Bool,
  score: F64,
  settings: Settings,
) -> Bool {
  any a in 0..sites.size {
    any b in 0..sites.size {
      a != b
        and is_heard(a)
        and is_heard(b)
        and objects(own, sites[a], score, settings)
        and objects(own, sites[b], score, settings)
    }
  }
}

// Whether these two sites object to `own` on the same side.
pub spec fn both_object(own: Site, a: Site, b: Site, settings: Settings) -> Bool {
  (objects_to_warmth(own, a, settings) and objects_to_warmth(own, b, settings))
    or (objects_to_cold(own, a, settings) and objects_to_cold(own, b, settings))
}

// Whether two accepted neighbors object to the site at `at`, on the same side, and each tells it
// more than the one at `fellow` does. Here every site can be used.
pub spec fn is_weaker(
  fellow: Int,
  at: Int,
  sites: [Site],
  is_in: [Bool],
  settings: Settings,
) -> Bool {
  opaque

  0 <= fellow < sites.size and 0 <= at < sites.size and any b in 0..sites.size {
    any a in 0..b {
      has(is_in, a)
        and has(is_in, b)
        and both_object(sites[at], sites[a], sites[b], settings)
        and tells_more(sites[a], sites[fellow], sites[at], settings)
        and tells_more(sites[b], sites[fellow], sites[at], settings)
    }
  }
}

// One that isn't a neighbor of `own` has no strength, and tells it nothing.
pub spec fn tells_more(one: Site, other: Site, own: Site, settings: Settings) -> Bool {
  neighbor_strength(own, one, settings) > 0.0
    and not neighbor_strength(own, other, settings) >= neighbor_strength(own, one, settings)
}

// Whether the stations at `a` and `b` are two accepted neighbors of the one at `at`, and object to
// it if it's contradicted.
pub spec fn are_witnesses(
  a: Int,
  b: Int,
  at: Int,
  sites: [Site?],
  statuses: [Status],
  settings: Settings,
) -> Bool {
  sites.size == statuses.size
    and 0 <= a < sites.size
    and 0 <= b < sites.size
    and 0 <= at < sites.size
    and a != b
    and a != at
    and b != at
    and statuses[a].is_accepted
    and statuses[b].is_accepted
    and sites[at] is some(own)
    and sites[a] is some(first)
    and sites[b] is some(second)
    and is_neighbor(own, first, settings)
    and is_neighbor(own, second, settings)
    and (statuses[at] is not :contradicted or both_object(own, first, second, settings))
}

// Whether every station that was checked has two such witnesses. So one that has fewer than two
// accepted neighbors is `isolated`, unless it has a fault, is a duplicate or is on trial.
pub spec fn have_witnesses(sites: [Site?], statuses: [Status], settings: Settings) -> Bool {
  opaque

  every at, status in statuses {
    if status is :consistent | :disputed | :contradicted {
      any a in 0..sites.size {
        any b in 0..sites.size { are_witnesses(a, b, at, sites, statuses, settings) }
      }
    }
  }
}

// Whether the station at `other` has the same place and departure as the one at `at`, and wasn't
// itself set aside as a duplicate.
pub spec fn stands_for(other: Int, at: Int, sites: [Site?], statuses: [Status]) -> Bool {
  sites.size == statuses.size
    and 0 <= other < sites.size
    and 0 <= at < sites.size
    and statuses[other].is_judged()
    and sites[at] is some(own)
    and sites[other] is some(original)
    and original.repeats(own)
}

// Whether every duplicate has a copy that was judged.
pub spec fn duplicates_have_originals(sites: [Site?], statuses: [Status]) -> Bool {
  opaque

  every at, status in statuses {
    if status is :duplicate {
      any other in 0..sites.size { stands_for(other, at, sites, statuses) }
    }
  }
}

// Whether no reading is accepted twice.
pub spec fn accept_one_copy(sites: [Site?], statuses: [Status]) -> Bool {
  opaque

  sites.size == statuses.size and every b in 0..sites.size {
    every a in 0..sites.size {
      if a != b and statuses[a].is_accepted and statuses[b].is_accepted {
        sites[a] is some(first) and sites[b] is some(second) and not first.repeats(second)
      }
    }
  }
}

// The same, in terms of what the caller gave.
pub spec fn accept_no_reading_twice(stations: [Station], statuses: [Status]) -> Bool {
  opaque

  stations.size == statuses.size and every b in 0..stations.size {
    every a in 0..b {
      not (statuses[a].is_accepted
        and statuses[b].is_accepted
        and stations[a].is_same_reading(stations[b]))
    }
  }
}

// Whether the station at `best` is trusted and accepted, and is the one at `at` or a better copy.
pub spec fn is_best_copy(best: Int, at: Int, sites: [Site?], statuses: [Status]) -> Bool {
  sites.size == statuses.size
    and 0 <= best < sites.size
    and 0 <= at < sites.size
    and statuses[best].is_accepted
    and sites[at] is some(own)
    and sites[best] is some(kept)
    and kept.is_trusted
    and (best == at
      or (kept.repeats(own)
        and statuses[at] is :duplicate
        and (not own.is_trusted
          or kept.noise < own.noise
          or (kept.noise == own.noise and best < at))))
}

// Whether a reading is trusted, or has a usable copy that is.
pub spec fn has_trust(own: Site, sites: [Site?]) -> Bool {
  own.is_trusted or any slot in sites {
    slot is some(other) and other.is_trusted and other.repeats(own)
  }
}

// Whether each such reading is accepted as its most precise trusted copy, and of equal ones the
// first. Its other copies are duplicates.
pub spec fn accept_the_trusted(sites: [Site?], statuses: [Status]) -> Bool {
  opaque

  sites.size == statuses.size and every at, slot in sites {
    if slot is some(own) and has_trust(own, sites) {
      any best in 0..sites.size { is_best_copy(best, at, sites, statuses) }
    }
  }
}

// Whether a departure is more than the limit above both zero and a correction. A correction that's
// NaN would save no station.
pub spec fn is_too_warm(departure: F64, correction: F32, settings: Settings) -> Bool {
  limit = F64(settings.warm_limit)
  departure > limit and not departure - F64(correction) <= limit
}

pub spec fn is_too_cold(departure: F64, correction: F32, settings: Settings) -> Bool {
  limit = F64(settings.cold_limit)
  -departure > limit and not -(departure - F64(correction)) <= limit
}

// Whether a reading with no trust is too warm or too cold just if it's beyond the limit from both
// zero and the correction that the accepted trusted stations give it.
pub spec fn apply_the_limits(
  sites: [Site?],
  statuses: [Status],
  trusted: Network,
  settings: Settings,
) -> Bool {
  require settings.find_bad() is none

  are_accepted_and_trusted(trusted.sites, sites, statuses) and every at, slot in sites {
    if slot is some(own)
        and not has_trust(own, sites)
        and correction_at(own.place, trusted, settings) returns correction {
      statuses.get(at) is some(status)
        and (status is :too_warm) == is_too_warm(own.departure, correction, settings)
        and (status is :too_cold) == is_too_cold(own.departure, correction, settings)
    }
  }
}

// Whether `other` is in reach, and departs so far that `own` is within the limit of it.
pub spec fn is_vouched_for(own: Site, other: Site, settings: Settings) -> Bool {
  excess = own.departure - F64(F32(other.departure))
  Scales.of(settings).reaches(own.place, other.place)
    and not (own.departure > 0.0 and excess > F64(settings.warm_limit))
    and not (own.departure < 0.0 and -excess > F64(settings.cold_limit))
}

// Whether a departure is beyond a limit where no trusted station reaches.
pub spec fn is_extreme(departure: F64, settings: Settings) -> Bool {
  departure > F64(settings.warm_limit) or -departure > F64(settings.cold_limit)
}

// Whether only an extreme reading is beyond the limits, and an untrusted one that's extreme is only
// accepted near a trusted one that's nearly as extreme. This doesn't rest on any correction.
pub spec fn respect_the_limits(sites: [Site?], statuses: [Status], settings: Settings) -> Bool {
  opaque

  sites.size == statuses.size and every at, slot in sites {
    if slot is some(own) {
      if own.is_trusted or not is_extreme(own.departure, settings) {
        not statuses[at].is_breach()
      } else {
        not statuses[at].is_accepted or any index, other in sites {
          other is some(it)
            and it.is_trusted
            and statuses[index].is_accepted
            and is_vouched_for(own, it, settings)
        }
      }
    }
  }
}

// Whether `trusted` has the sites of the accepted trusted stations, once each, and no others.
pub spec fn are_accepted_and_trusted(trusted: [Site], sites: [Site?], statuses: [Status]) -> Bool {
  opaque

  sites.size == statuses.size
    and (every b in 0..trusted.size {
      every a in 0..b { not trusted[a].repeats(trusted[b]) }
    })
    and (every site in trusted {
      site.is_trusted and any at, slot in sites {
        statuses[at].is_accepted
          and slot is some(own)
          and (identical(own, site) or own.equals(site))
      }
    })
    and every at, slot in sites {
      if slot is some(own) and own.is_trusted and statuses[at].is_accepted {
        any site in trusted { identical(own, site) or own.equals(site) }
      }
    }
}

// Whether a usable station with no other in reach is `isolated`, unless it's untrusted and extreme.
// One that's on trial passes too.
pub spec fn spare_the_lone(
  stations: [Station],
  sites: [Site?],
  statuses: [Status],
  settings: Settings,
) -> Bool {
  opaque

  stations.size == sites.size == statuses.size and every at, slot in sites {
    if slot is some(own)
        and is_alone(stations, at, settings)
        and (own.is_trusted or not is_extreme(own.departure, settings)) {
      statuses[at] == lone_status(stations[at])
    }
  }
}

pub spec fn lone_status(station: Station) -> Status {
  if station.on_trial and not station.trusted { :on_trial } else { :isolated }
}

// Whether no untrusted station on trial is accepted, and no other station has the status for one.
pub spec fn keep_trials_out(stations: [Station], statuses: [Status]) -> Bool {
  stations.size == statuses.size and every at, station in stations {
    if station.on_trial and not station.trusted {
      not statuses[at].is_accepted
    } else {
      statuses[at] is not :on_trial
    }
  }
}
