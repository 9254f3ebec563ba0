// What the trusted stations and the limits settle before the neighbor check begins.

part proofs/trust

import ./analysis { correction_at, is_bounded_by_a_departure }
import ./copies { copy_among, is_ascending, pick_first, sites_where }
import ./correlation { Scales }
import ./network { Network }
import ./rules { is_extreme, is_too_cold, is_too_warm, is_vouched_for }
import ./settings { Settings }
import ./station { Site, Status, have_noise }

// Returns the trusted sites that will be accepted, which are the most precise trusted copy of each
// reading. `given` has none for a station that can't be used.
pub fn trusted_network(given: [Site?], settings: Settings) -> Network {
  proved require have_noise(given)
  claim are_the_trusted(result.sites, given) and identical(result.scales, Scales.of(settings))

  trusted = sites_where(given, at => given[at] is some(site) and site.is_trusted)
  Network.new(pick_first(trusted, :same_reading, _ => 0).sites, Scales.of(settings))
}

// Returns a site's status if a trusted copy takes its place or it's beyond a limit. Trusted copies
// that state the same error all get past this, and the neighbor check goes on to keep the first.
pub fn exclusion_of(site: Site, trusted: Network, settings: Settings) -> Status? {
  proved require is_ready(trusted, settings)
  claim is_exclusion(result, site, trusted.sites, settings)
  claim if not site.is_trusted and result is not some(:duplicate) {
    is_breach_for(result, site, correction_at(site.place, trusted, settings), settings)
  }

  if copy_among(trusted.sites, site) is some(best) and not best.equals(site) { return :duplicate }
  if site.is_trusted { none } else { breach_of(site, trusted, settings) }
}

// The trusted correction is slow to find, so it's only asked for where it could save a station.
fn breach_of(site: Site, trusted: Network, settings: Settings) -> Status? {
  proved require is_ready(trusted, settings)
  claim is_fair_breach(result, site, trusted.sites, settings)
  claim is_breach_for(result, site, correction_at(site.place, trusted, settings), settings)

  (warm_limit, cold_limit) = (F64(settings.warm_limit), F64(settings.cold_limit))
  if not (site.departure > warm_limit or -site.departure > cold_limit) { return none }

  correction = correction_at(site.place, trusted, settings)
  excess = site.departure - F64(correction)
  breach: Status? = if site.departure > 0.0 {
    if excess <= warm_limit { none } else { :too_warm }
  } else {
    if -excess <= cold_limit { none } else { :too_cold }
  }

  proof breach_is_fair(breach, site, correction, trusted.sites, settings)
  breach
}
