// Lemmas about the order of the sites.

part of station

// Whether the entries are in the order of their sites, and then of their indexes.
spec fn is_sorted(usable: [(Site, Size)]) -> Bool {
  every b in 0..usable.size {
    every a in 0..b {
      usable[a].0.may_precede(usable[b].0)
        and (not usable[a].0.equals(usable[b].0) or usable[a].1 < usable[b].1)
    }
  }
}

proof fn sorting_brings_copies_together(sites: [Site]) {
  require is_ascending(sites), every site in sites { site.noise >= 0.0 }
  require are_trusted_first(sites)
  claim has_copies_together(sites)
}

spec fn are_trusted_first(sites: [Site]) -> Bool {
  every b in 0..sites.size {
    every a in 0..b { not (sites[b].is_trusted and sites[a].repeats(sites[b])) }
  }
}

pub proof fn only_equals_tie(a: Site, b: Site) {
  claim if a.may_precede(b) and b.may_precede(a) and a.equals(a) { a.equals(b) }
}

// A station's stated error has no part in whether its site is a copy.
pub proof fn same_readings_repeat(a: Station, b: Station, forecast: Forecast, settings: Settings) {
  claim if a.is_same_reading(b)
      and site_if_usable(a, forecast, settings) is some(first)
      and site_if_usable(b, forecast, settings) is some(second)
      and first.is_finite() {
    first.repeats(second)
  }
}
