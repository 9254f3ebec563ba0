// What the trusted stations and the limits settle before the neighbor check begins.

part proofs/trust

import ./analysis { correction_at, is_limited }
import ./correlation { Scales }
import ./network { Network }
import ./rules { is_extreme, is_too_cold, is_too_warm, is_vouched_for }
import ./settings { Settings }
import ./station { Site, Status, have_noise, is_ascending }

// Returns the trusted sites that will be accepted, which are the most precise trusted copy of each
// reading. Here and below, `given` has none for a station that can't be used.
pub fn trusted_network(given: [Site?], settings: Settings) -> Network {
  proved require have_noise(given)
  claim are_the_trusted(result.sites, given) and identical(result.scales, Scales.of(settings))

  Network.new(first_copies(sorted_trusted(given)), Scales.of(settings))
}

fn sorted_trusted(given: [Site?]) -> List<Site> {
  claim is_ascending(result)
  claim every site in result {
    site.is_trusted and any slot in given { identical(slot, some(site)) }
  }

  claim every slot in given {
    if slot is some(own) and own.is_trusted {
      any site in result { identical(site, own) }
    }
  }

  given.filter_map(slot => slot).filter(site => site.is_trusted).sorted_by(site => site.sort_key())
}

fn first_copies(sorted: [Site]) -> List<Site> {
  proved require is_ascending(sorted) and every site in sorted { site.noise >= 0.0 }
  claim are_distinct(result)
  claim every first in result {
    any site in sorted { identical(site, first) }
  }

  claim every site in sorted {
    any first in result { stands_in(first, site) }
  }

  var firsts = List<Site>()
  for at, site in sorted {
    invariant are_distinct(firsts)
    invariant every first in firsts {
      any done in 0..at { identical(sorted[done], first) }
    }

    invariant every done in 0..at {
      any first in firsts { stands_in(first, sorted[done]) }
    }

    if not (firsts.last() is some(last) and last.repeats(site)) { firsts.push(site) }
  }

  firsts
}

// Returns a site's status if a trusted copy takes its place or it's beyond a limit. Trusted copies
// that state the same error all get past this, and `screen` goes on to keep the first.
pub fn exclusion_of(site: Site, trusted: Network, settings: Settings) -> Status? {
  proved require is_ready(trusted, settings)
  claim is_exclusion(result, site, trusted.sites, settings)
  claim if not site.is_trusted and result is not some(:duplicate) {
    is_breach_for(result, site, correction_at(site.place, trusted, settings), settings)
  }

  if copy_among(trusted.sites, site) is some(best) and not best.equals(site) { return :duplicate }
  if site.is_trusted { none } else { breach_of(site, trusted, settings) }
}

// The trusted correction is slow to find, so it's only asked for where it could save a station.
fn breach_of(site: Site, trusted: Network, settings: Settings) -> Status? {
  proved require is_ready(trusted, settings)
  claim is_fair_breach(result, site, trusted.sites, settings)
  claim is_breach_for(result, site, correction_at(site.place, trusted, settings), settings)

  (warm_limit, cold_limit) = (F64(settings.warm_limit), F64(settings.cold_limit))
  if not (site.departure > warm_limit or -site.departure > cold_limit) { return none }

  correction = correction_at(site.place, trusted, settings)
  excess = site.departure - F64(correction)
  breach: Status? = if site.departure > 0.0 {
    if excess <= warm_limit { none } else { :too_warm }
  } else {
    if -excess <= cold_limit { none } else { :too_cold }
  }

  proof breach_is_fair(breach, site, correction, trusted.sites, settings)
  breach
}

fn copy_among(sorted: [Site], site: Site) -> Site? {
  proved require is_ascending(sorted) and every other in sorted { other.noise >= 0.0 }
  claim if result is some(found) {
    found.repeats(site) and any other in sorted { identical(other, found) }
  }

  claim if result is none {
    every other in sorted { not other.repeats(site) }
  }

  // A site with a NaN is sorted last, whatever the rest of its key is.
  at = sorted.partition_point(
    other => other.equals(other) and other.reading_key() < site.reading_key()
  )
  found = try sorted.get(at)
  if found.repeats(site) { found } else { none }
}
