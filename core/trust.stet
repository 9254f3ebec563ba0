// What the trusted stations and the limits settle before the neighbor check begins.

import parallel
import ./analysis { correction_at }
import ./correlation { Scales }
import ./network { Network }
import ./settings { Settings }
import ./station { Site, Status }

// Returns, for each station, why it's kept out of the neighbor check, or none if it isn't. `given`
// has none for a station that can't be used.
pub fn exclusions_of(given: [Site?], settings: Settings) -> List<Status?> {
  proved require settings.find_bad() is none

  trusted = Network.new(trusted_among(given), Scales.of(settings))
  parallel.filled_by(given.size, at => exclusion_of(try given[at], trusted, settings))
}

// Returns the most precise trusted copy of each reading that has one, sorted by their values.
pub fn trusted_among(given: [Site?]) -> List<Site> {
  copies = given.filter_map(slot => slot).filter(site => site.is_trusted)
  var trusted = List<Site>()
  for site in copies.sorted_by(site => site.sort_key()) {
    if not (trusted.last() is some(last) and last.repeats(site)) { trusted.push(site) }
  }

  trusted
}

// Of the trusted copies that state the same error, `screen` goes on to keep the first.
fn exclusion_of(site: Site, trusted: Network, settings: Settings) -> Status? {
  proved require settings.find_bad() is none

  if copy_among(trusted.sites, site) is some(best) and not best.equals(site) { return :duplicate }
  if site.is_trusted { none } else { breach_of(site, trusted, settings) }
}

// The trusted correction is slow to find, so it's only asked for where it could save a station.
fn breach_of(site: Site, trusted: Network, settings: Settings) -> Status? {
  proved require settings.find_bad() is none

  (warm_limit, cold_limit) = (F64(settings.warm_limit), F64(settings.cold_limit))
  if not (site.departure > warm_limit or -site.departure > cold_limit) { return none }

  excess = site.departure - F64(correction_at(site.place, trusted, settings))
  if site.departure > 0.0 {
    if excess <= warm_limit { none } else { :too_warm }
  } else {
    if -excess <= cold_limit { none } else { :too_cold }
  }
}

fn copy_among(sorted: [Site], site: Site) -> Site? {
  found = try sorted.get(sorted.partition_point(other => other.reading_key() < site.reading_key()))
  if found.repeats(site) { found } else { none }
}
