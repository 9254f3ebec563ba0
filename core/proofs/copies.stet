// The terms in which the order of the sites, and the choice among copies, are proved.

part of copies

pub spec fn may_precede(site: Site, other: Site) -> Bool {
  opaque

  not other.equals(other) or (site.equals(site) and sort_key(site) <= sort_key(other))
}

// Whether the sites are in the order of their keys. One with a NaN in its key goes last.
pub spec fn is_ascending(sites: [Site]) -> Bool {
  every b in 0..sites.size {
    every a in 0..b { may_precede(sites[a], sites[b]) }
  }
}

// Whether the entries are in the order of their sites, and then of their stations.
spec fn is_sorted(entries: [Entry]) -> Bool {
  every b in 0..entries.size {
    every a in 0..b {
      may_precede(entries[a].site, entries[b].site)
        and (not entries[a].site.equals(entries[b].site) or entries[a].origin < entries[b].origin)
    }
  }
}

// Whether each site is a different station's, and each station that's left out has one like it.
pub spec fn Picked.covers(self, given: [Site?], likeness: Likeness) -> Bool {
  @origins.size == @sites.size
    and @origins.all_distinct(origin => origin)
    and (every at, origin in @origins {
      origin < given.size and identical(given[origin], some(@sites[at]))
    })
    and every index, slot in given {
      if slot is some(own) {
        @origins.has(Size(index)) or any site in @sites { likeness.holds(site, own) }
      }
    }
}

// Whether a site is no noisier than another that's like it, and came no later if they're equal.
spec fn goes_first(site: Site, origin: Int, other: Site, index: Int, likeness: Likeness) -> Bool {
  not likeness.holds(site, other)
    or (site.noise <= other.noise and (not site.equals(other) or origin <= index))
}

// Whether each site goes first among all that are like it.
pub spec fn Picked.has_first_copies(self, given: [Site?], likeness: Likeness) -> Bool {
  opaque

  @origins.size == @sites.size and every at, site in @sites {
    every index, slot in given {
      if slot is some(other) { goes_first(site, @origins[at], other, index, likeness) }
    }
  }
}

pub spec fn Picked.has_all_but_exact_copies(self, given: [Site?]) -> Bool {
  @covers(given, :same_reading_and_error)
    and is_ascending(@sites)
    and @has_first_copies(given, :same_reading_and_error)
}

// Whether the copies of each reading are side by side, with the most precise first. A trusted site
// has none.
pub spec fn has_copies_together(sites: [Site]) -> Bool {
  opaque

  every c in 0..sites.size {
    every a in 0..c {
      if sites[a].repeats(sites[c]) {
        not sites[c].is_trusted
          and 0.0 <= sites[a].noise <= sites[c].noise
          and every b in a..c { sites[b].repeats(sites[c]) }
      }
    }
  }
}

// Whether a trusted site has no copies but exact ones.
pub spec fn has_no_rivals(given: [Site?]) -> Bool {
  opaque

  every slot in given {
    every other in given {
      if slot is some(a) and other is some(b) and b.is_trusted and a.repeats(b) { a.equals(b) }
    }
  }
}

proof fn sorting_brings_copies_together(sites: [Site]) {
  require is_ascending(sites), every site in sites { site.noise >= 0.0 }
  require are_trusted_first(sites)
  claim has_copies_together(sites)
}

spec fn are_trusted_first(sites: [Site]) -> Bool {
  every b in 0..sites.size {
    every a in 0..b { not (sites[b].is_trusted and sites[a].repeats(sites[b])) }
  }
}

pub proof fn only_equals_tie(a: Site, b: Site) {
  claim if may_precede(a, b) and may_precede(b, a) and a.equals(a) { a.equals(b) }
}
