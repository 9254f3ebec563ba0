// Leaving out rejected stations comes down to leaving out rejected sites. A copy that was set aside
// may take a station's place, but then it gives the same site.

import ../copies { Picked, has_copies_together, only_equals_tie }
import ../method { Method }
import ../report { accepted_among, follow_the_method }
import ../rules { are_accepted_and_trusted }
import ../settings { Settings }
import ../station { Site, Station, Status }
import ../trust { are_distinct, are_the_trusted }
import ./leaving_out { Runs }
import ./leaving_out_groups { rejected_sites_have_no_say }

// Whether `fewer` has the items at the indexes in `kept`, which are in order.
pub spec fn is_selection<T: Exact>(kept: [Int], fewer: [T], all: [T]) -> Bool {
  kept.size == fewer.size and every at, was in kept {
    0 <= was < all.size
      and identical(fewer[at], all[was])
      and every earlier in 0..at { kept[earlier] < was }
  }
}

pub spec fn leaves_out_only_rejected(kept: [Int], statuses: [Status]) -> Bool {
  every at, status in statuses { not status.is_accepted or kept.has(at) }
}

// Whether each station that's kept is rejected both times, or accepted with the same status.
pub spec fn are_alike(kept: [Int], part: [Status], whole: [Status]) -> Bool {
  part.size == kept.size and every at, was in kept {
    0 <= was < whole.size
      and (part[at] == whole[was] or not (part[at].is_accepted or whole[was].is_accepted))
  }
}

// Whether no site has a NaN, and no two differ only in the sign of a zero.
pub spec fn are_tidy(given: [Site?]) -> Bool {
  every slot in given {
    every other in given {
      if slot is some(a) and other is some(b) { a.equals(b) == identical(a, b) }
    }
  }
}

// Where a site is among `sites`, if it's there.
spec fn position(site: Site, sites: [Site], count: Int) -> Int {
  opaque

  decreases count
  claim if any at in 0..min(count, sites.size) { identical(sites[at], site) } {
    0 <= result < sites.size and identical(sites[result], site)
  }

  if count <= 0 or (count <= sites.size and identical(sites[count - 1], site)) {
    count - 1
  } else {
    position(site, sites, count - 1)
  }
}

proof fn has_its_site(picked: Picked, given: [Site?], index: Int) {
  require picked.has_all_but_exact_copies(given), are_tidy(given), 0 <= index < given.size
  claim if given[index] is some(own) {
    any at, site in picked.sites { identical(site, own) and picked.origins[at] <= index }
  }
}

proof fn sites_are_selected(
  kept: [Int],
  some_given: [Site?],
  few: Picked,
  given: [Site?],
  many: Picked,
) {
  require is_selection(kept, some_given, given),
    are_tidy(given),
    few.has_all_but_exact_copies(some_given),
    many.has_all_but_exact_copies(given)

  spec positions = few.sites.map(site => position(site, many.sites, many.sites.size))
  claim are_tidy(some_given) and is_selection(positions, few.sites, many.sites)

  prove every at, own in few.sites {
    any site in many.sites { identical(site, own) }
  } by {
    has_its_site(many, given, kept[few.origins[at]])
  }

  prove every b in 0..few.sites.size {
    every a in 0..b {
      position(few.sites[a], many.sites, many.sites.size)
        < position(few.sites[b], many.sites, many.sites.size)
    }
  } by {
    only_equals_tie(few.sites[a], few.sites[b])
  }
}

// A station that gave a site, and is kept, gives it again.
proof fn origin_is_kept(
  was: Int,
  at: Int,
  positions: [Int],
  kept: [Int],
  some_given: [Site?],
  few: Picked,
  given: [Site?],
  many: Picked,
) {
  require is_selection(kept, some_given, given),
    are_tidy(given),
    are_tidy(some_given),
    few.has_all_but_exact_copies(some_given),
    many.has_all_but_exact_copies(given)
  require is_selection(positions, few.sites, many.sites),
    0 <= was < many.sites.size,
    0 <= at < kept.size,
    kept[at] == many.origins[was]
  claim any site, index in positions { index == was and few.origins[site] == at }
}

pub proof fn same_stations_are_accepted(
  kept: [Int],
  some_given: [Site?],
  few: Picked,
  part: [Status],
  given: [Site?],
  many: Picked,
  whole: [Status],
  settings: Settings,
) {
  require is_selection(kept, some_given, given),
    are_tidy(given),
    few.has_all_but_exact_copies(some_given),
    many.has_all_but_exact_copies(given)
  require has_copies_together(many.sites), leaves_out_only_rejected(kept, whole)
  require part.size == some_given.size, whole.size == given.size
  require follow_the_method(part, few, settings), follow_the_method(whole, many, settings)
  claim are_alike(kept, part, whole)

  positions = few.sites.map(site => position(site, many.sites, many.sites.size))
  sites_are_selected(kept, some_given, few, given, many)
  runs = Runs {
    whole: Method { sites: many.sites, settings },
    part: Method { sites: few.sites, settings },
    kept: positions,
  }

  prove every was, origin in many.origins {
    if method.has(runs.whole.accepted(), was) {
      any site, index in positions { index == was and kept.get(few.origins[site]) == origin }
    }
  } by {
    if kept.find(origin) is some(at) {
      origin_is_kept(was, at, positions, kept, some_given, few, given, many)
    }
  }

  rejected_sites_have_no_say(runs)

  prove every at, was in kept {
    if part[at].is_accepted { whole[was].is_accepted }
  }
}

spec fn is_within(sites: [Site], others: [Site]) -> Bool {
  every site in sites {
    any other in others { identical(site, other) }
  }
}

proof fn order_is_fixed(a: [Site], b: [Site], count: Int) {
  require are_distinct(a), are_distinct(b), is_within(a, b), is_within(b, a)
  require every site in a { site.equals(site) }
  decreases count
  claim min(a.size, count) == min(b.size, count)
  claim every at in 0..min(a.size, b.size) { at >= count or identical(a[at], b[at]) }

  if count <= 0 { return }
  at = count - 1
  order_is_fixed(a, b, at)
  if at < min(a.size, b.size) { only_equals_tie(a[at], b[at]) }
}

pub proof fn same_trusted(
  kept: [Int],
  some_given: [Site?],
  few: [Site],
  given: [Site?],
  many: [Site],
  whole: [Status],
) {
  require is_selection(kept, some_given, given),
    are_tidy(given),
    leaves_out_only_rejected(kept, whole)
  require are_the_trusted(few, some_given), are_the_trusted(many, given)
  require are_accepted_and_trusted(many, given, whole)
  claim identical(few, many)

  prove every site in many {
    any slot in some_given { identical(slot, some(site)) }
  }

  prove is_within(many, few)

  order_is_fixed(few, many, max(few.size, many.size))
}

// `count` is how many of the first `old_count` stations are kept.
pub proof fn same_list(
  kept: [Int],
  fewer: [Station],
  part: [Status],
  stations: [Station],
  whole: [Status],
  count: Int,
  old_count: Int,
) {
  require is_selection(kept, fewer, stations), whole.size == stations.size
  require are_alike(kept, part, whole), leaves_out_only_rejected(kept, whole)
  require 0 <= count <= kept.size,
    0 <= old_count <= stations.size,
    every at, was in kept { (at < count) == (was < old_count) }
  decreases old_count
  claim identical(accepted_among(fewer, part, count), accepted_among(stations, whole, old_count))

  if old_count == 0 { return }
  if count > 0 and kept[count - 1] == old_count - 1 {
    same_list(kept, fewer, part, stations, whole, count - 1, old_count - 1)
  } else {
    same_list(kept, fewer, part, stations, whole, count, old_count - 1)
  }
}
