// What the trusted stations settle before the neighbor check begins.

import parallel
import ./station { Site, Status }

// Returns, for each station, why it's kept out of the neighbor check, or none if it isn't. `given`
// has none for a station that can't be used.
pub fn exclusions_of(given: [Site?]) -> List<Status?> {
  trusted = trusted_among(given)
  parallel.filled_by(given.size, at => exclusion_of(try given[at], trusted))
}

// Returns the most precise trusted copy of each reading that has one, sorted by their values.
pub fn trusted_among(given: [Site?]) -> List<Site> {
  copies = given.filter_map(slot => slot).filter(site => site.is_trusted)
  var trusted = List<Site>()
  for site in copies.sorted_by(site => site.sort_key()) {
    if not (trusted.last() is some(last) and last.repeats(site)) { trusted.push(site) }
  }

  trusted
}

// Of the trusted copies that state the same error, `screen` goes on to keep the first.
fn exclusion_of(site: Site, trusted: [Site]) -> Status? {
  if copy_among(trusted, site) is some(best) and not best.equals(site) { :duplicate } else { none }
}

fn copy_among(sorted: [Site], site: Site) -> Site? {
  found = try sorted.get(sorted.partition_point(other => other.reading_key() < site.reading_key()))
  if found.repeats(site) { found } else { none }
}
