// Lemmas about the order of the sites.

part of station

// Whether the entries are in the order of their sites, and then of their indexes.
spec fn is_sorted(usable: [(Site, Size)]) -> Bool {
  every b in 0..usable.size {
    every a in 0..b {
      usable[a].0.may_precede(usable[b].0)
        and (not usable[a].0.equals(usable[b].0) or usable[a].1 < usable[b].1)
    }
  }
}

proof fn sorting_brings_copies_together(sites: [Site]) {
  require is_ascending(sites), every site in sites { site.noise >= 0.0 }
  claim has_copies_together(sites)

  prove every c in 0..sites.size {
    every a in 0..c {
      every b in a..c {
        if sites[a].repeats(sites[c]) {
          sites[a].noise <= sites[c].noise and sites[b].repeats(sites[c])
        }
      }
    }
  } by {
    if a < b {
      between_copies(sites[a], sites[b], sites[c])
    } else {
      between_copies(sites[a], sites[c], sites[c])
    }
  }
}

proof fn between_copies(a: Site, b: Site, c: Site) {
  require a.repeats(c), not c.noise.is_nan(), a.may_precede(b), b.may_precede(c) or identical(b, c)
  claim a.noise <= c.noise and b.repeats(c)
}

proof fn between_equals(a: Site, b: Site, c: Site) {
  require a.equals(c), a.may_precede(b), b.may_precede(c)
  claim b.equals(c)
}

pub proof fn only_equals_tie(a: Site, b: Site) {
  claim if a.may_precede(b) and b.may_precede(a) and a.equals(a) { a.equals(b) }
}
