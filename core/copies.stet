// Puts sites in one order, whatever order their stations came in, and picks among the copies of a
// reading. Here `given` has a slot for each station, which is none if it takes no part.

part proofs/copies

import ./correlation { Place }
import ./station { Site, have_noise }

// Which sites count as one.
pub type Likeness = same_reading | same_reading_and_error

fn Likeness.holds(self, a: Site, b: Site) -> Bool {
  match self {
    :same_reading => a.repeats(b)
    :same_reading_and_error => a.equals(b)
  }
}

pub data Picked {
  // They're in the order of their values, so ties between them are always broken in the same way.
  sites: List<Site>,
  // For each site, the index of its station.
  origins: List<Size>,
}

// Leaves just the wanted stations to take part.
pub fn sites_where(given: [Site?], is_wanted: fn(Size) -> Bool) -> List<Site?> {
  claim result.size == given.size and every at, slot in result {
    identical(slot, if is_wanted(Size(at)) { given[at] } else { none })
  }

  List.filled_by(given.size, at => if is_wanted(at) { given[at] } else { none })
}

// Sorts the sites, and keeps the first of each run that's alike. Among the copies of a reading,
// that's the one with the earliest turn, then the most precise, and then the earliest station's.
pub fn pick_first(given: [Site?], likeness: Likeness, turn_of: fn(Size) -> Int) -> Picked {
  spec has_one_turn = every at in 0..given.size { turn_of(Size(at)) == 0 }
  claim result.covers(given, likeness)
  claim if has_one_turn and have_noise(given) {
    is_ascending(result.sites) and result.has_first_copies(given, likeness)
  }

  var entries = List<Entry>()
  for origin, slot in given {
    invariant every entry in entries {
      entry.origin < origin and identical(given[entry.origin], some(entry.site))
    }

    invariant every b in 0..entries.size {
      every a in 0..b { entries[a].origin < entries[b].origin }
    }

    invariant every done in 0..origin {
      given[done] is none or any entry in entries { entry.origin == done }
    }

    if slot is some(site) { entries.push(Entry { site, origin }) }
  }

  entries.sort_by(entry => sort_key(entry.site, turn_of(entry.origin)))
  prove if has_one_turn { is_sorted(entries) }

  first_of_each(entries, likeness)
}

// Picks the sites for the neighbor check. A copy that states a larger error is kept, since the
// check may accept it where it rejects the first.
pub fn without_exact_copies(given: [Site?]) -> Picked {
  proved require have_noise(given)
  claim result.has_all_but_exact_copies(given)
  claim if has_no_rivals(given) { has_copies_together(result.sites) }

  picked = pick_first(given, :same_reading_and_error, _ => 0)
  prove if has_no_rivals(given) { has_copies_together(picked.sites) } by {
    sorting_brings_copies_together(picked.sites)
  }

  picked
}

data Entry { site: Site, origin: Size }

fn first_of_each(entries: [Entry], likeness: Likeness) -> Picked {
  spec is_in_order = is_sorted(entries) and every entry in entries { entry.site.noise >= 0.0 }
  proved require entries.all_distinct(entry => entry.origin)
  claim result.origins.size == result.sites.size and result.origins.all_distinct(origin => origin)
  claim every at, origin in result.origins {
    any entry in entries {
      entry.origin == origin and identical(entry.site, result.sites[at])
    }
  }

  claim every entry in entries {
    result.origins.has(entry.origin)
      or any site in result.sites { likeness.holds(site, entry.site) }
  }

  claim if is_in_order {
    is_ascending(result.sites) and every at, site in result.sites {
      every entry in entries {
        goes_first(site, result.origins[at], entry.site, entry.origin, likeness)
      }
    }
  }

  var sites = List<Site>(), origins = List<Size>()
  for next, entry in entries {
    invariant origins.size == sites.size and origins.all_distinct(origin => origin)
    invariant every at, origin in origins {
      any done in 0..next {
        entries[done].origin == origin and identical(entries[done].site, sites[at])
      }
    }

    invariant every done in entries[..next] {
      origins.has(done.origin) or any kept in sites { likeness.holds(kept, done.site) }
    }

    invariant if is_in_order {
      is_ascending(sites) and every at, kept in sites {
        every other in entries {
          goes_first(kept, origins[at], other.site, other.origin, likeness)
        }
      }
    }

    if not (sites.last() is some(last) and likeness.holds(last, entry.site)) {
      prove if is_in_order {
        every kept in sites { not likeness.holds(kept, entry.site) }
      }

      sites.push(entry.site)
      origins.push(entry.origin)
    }
  }

  Picked { sites, origins }
}

// Returns all of the sites, in the same order.
pub fn sorted_sites(given: [Site?]) -> List<Site> {
  claim every site in result {
    any slot in given { identical(slot, some(site)) }
  }

  claim every slot in given {
    slot is none or any site in result { identical(slot, some(site)) }
  }

  given.filter_map(slot => slot).sorted_by(site => sort_key(site))
}

// Returns a copy of this site's reading, if the sorted ones have one.
pub fn copy_among(sorted: [Site], site: Site) -> Site? {
  proved require is_ascending(sorted) and every other in sorted { other.noise >= 0.0 }
  claim if result is some(found) {
    found.repeats(site) and any other in sorted { identical(other, found) }
  }

  claim if result is none {
    every other in sorted { not other.repeats(site) }
  }

  // A site with a NaN is sorted last, whatever the rest of its key is.
  at = sorted.partition_point(
    other => other.equals(other) and reading_key(other) < reading_key(site)
  )
  found = try sorted.get(at)
  if found.repeats(site) { found } else { none }
}

// Whether a site repeats a more precise one. The sites have to be sorted.
pub fn is_later_copy(site: Size, sorted: [Site]) -> Bool {
  site > 0 and sorted[site - 1].repeats(sorted[site])
}

fn sort_key(site: Site, turn: Int = 0) -> (ReadingKey, Int, F64, Bool) {
  (reading_key(site), turn, site.noise, site.is_trusted)
}

type ReadingKey = (F64, F64, F64, F64, Int, F64, F64)

// Readings that are all but equal share a lot, and then the one nearer to the forecast goes first.
fn reading_key(site: Site) -> ReadingKey {
  Place { x, y, height, land_fraction } = site.place
  (y, x, height, land_fraction, site.lot, site.departure.abs(), site.departure)
}
