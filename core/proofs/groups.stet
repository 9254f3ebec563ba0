// Why a queue that's out of date still gives the best group.

part of groups

spec fn Group.plain(self) -> PlainGroup {
  PlainGroup { leader: @leader, backers: @backers.map(backer => Int(backer)), support: @support }
}

spec fn Group.is_waiting(self, is_in: [Bool]) -> Bool {
  not method.has(is_in, @leader) and every backer in @backers { not method.has(is_in, backer) }
}

spec fn Group.clears(self, bars: [F64], plain: Method) -> Bool {
  every backer in @backers { plain.clear_each_other(@leader, backer, bars) }
}

spec fn is_same_group(group: Group?, truth: PlainGroup?) -> Bool {
  if group is some(found) { identical(truth, some(found.plain())) } else { truth is none }
}

// Whether the group is at least as good as the true one, if there is one.
spec fn is_no_worse(group: Group?, truth: PlainGroup?) -> Bool {
  if truth is some(real) {
    group is some(found) and found.leader == real.leader and real.is_at_most(found.plain())
  } else {
    true
  }
}

spec fn is_queue(items: [Group]) -> Bool {
  opaque

  is_heap(items, goes_before) and every item in items { item.support >= 0.0 }
}

// Whether every leader that has a group is in the queue, with one that's at least as good.
spec fn is_hopeful(items: [Group], is_in: [Bool], tolerance: F64, plain: Method) -> Bool {
  opaque

  every leader in 0..plain.sites.size {
    if plain.group_of(leader, is_in, tolerance) is some(truth) {
      any item in items { item.leader == leader and truth.is_at_most(item.plain()) }
    }
  }
}

proof fn groups_are_ordered(items: [Group]) {
  claim if every item in items { item.support >= 0.0 } { is_strict_weak_order(items, goes_before) }
}

spec fn is_within(items: [Group], others: [Group]) -> Bool {
  every item in items {
    any other in others { identical(item, other) }
  }
}

// Whether `best` was the first of `items`, and the others are in `rest`.
spec fn was_best(best: Group, items: [Group], rest: [Group]) -> Bool {
  opaque

  best.support >= 0.0 and every item in items {
    item.support >= 0.0
      and not goes_before(item, best)
      and (identical(item, best) or any other in rest { identical(item, other) })
  }
}

proof fn none_is_left(items: [Group], is_in: [Bool], tolerance: F64, plain: Method) {
  claim if items.is_empty() and is_hopeful(items, is_in, tolerance, plain) {
    plain.after_pass(is_in, tolerance) == is_in
  }
}

// `current` is what the leader of `queued` has now. If it's a group, it has gone back in the queue.
proof fn hope_is_renewed(
  current: Group?,
  queued: Group,
  items: [Group],
  rest: [Group],
  renewed: [Group],
  is_in: [Bool],
  tolerance: F64,
  plain: Method,
) {
  require if current is some(group) {
    is_within(rest + [group], renewed)
  } else {
    identical(rest, renewed)
  }

  claim if is_hopeful(items, is_in, tolerance, plain)
      and was_best(queued, items, rest)
      and is_no_worse(current, plain.group_of(queued.leader, is_in, tolerance)) {
    is_hopeful(renewed, is_in, tolerance, plain)
  }
}

proof fn best_is_accepted(
  group: Group,
  queued: Group,
  items: [Group],
  rest: [Group],
  is_in: [Bool],
  tolerance: F64,
  plain: Method,
) {
  require is_in.size == plain.sites.size, not goes_before(queued, group)

  spec after = group.plain().added_to(is_in)
  spec is_best = is_hopeful(items, is_in, tolerance, plain)
    and was_best(queued, items, rest)
    and is_same_group(group, plain.group_of(queued.leader, is_in, tolerance))
  claim if is_best {
    plain.after_pass(after, tolerance) == plain.after_pass(is_in, tolerance)
  }

  claim if is_best { is_hopeful(rest, after, tolerance, plain) }
  claim are_at_most(plain.bars(is_in), plain.bars(after))

  bars.bars_rise(plain, is_in, after)
  if not is_best { return }
  prove identical(plain.best_group(is_in, tolerance, plain.sites.size), some(group.plain()))
  prove every leader in 0..plain.sites.size {
    if plain.group_of(leader, after, tolerance) is some(truth) {
      plain.group_of(leader, is_in, tolerance) is some(was) and truth.is_at_most(was)
    }
  } by {
    plain_groups.accepting_weakens(
      plain,
      leader,
      is_in,
      plain.bars(is_in),
      after,
      plain.bars(after),
      tolerance,
    )
  }
}

// A group that was found by bars that may be too low is the leader's true one, or better.
proof fn old_bars_flatter(
  group: Group?,
  leader: Size,
  is_in: [Bool],
  low: [F64],
  tolerance: F64,
  plain: Method,
) {
  spec truth = plain.group_of(leader, is_in, tolerance)
  spec is_found = are_at_most(low, plain.bars(is_in))
    and is_same_group(group, plain.group_given(leader, is_in, low, tolerance))
  claim if is_found { is_no_worse(group, truth) }
  claim if is_found and group is some(found) and found.clears(plain.bars(is_in), plain) {
    is_same_group(group, truth)
  }

  if not is_found { return }
  plain_groups.accepting_weakens(plain, leader, is_in, low, is_in, plain.bars(is_in), tolerance)
  if group is some(found) and found.clears(plain.bars(is_in), plain) {
    plain_groups.group_stands(plain, found.plain(), is_in, low, plain.bars(is_in), tolerance)
  }
}

proof fn no_member_is_weaker(group: Group, is_in: [Bool], plain: Method) {
  spec settings = plain.settings
  claim if settings.find_bad() is none
      and are_finite(plain.sites)
      and group.is_waiting(is_in)
      and group.clears(plain.bars(is_in), plain) {
    every backer in group.backers {
      not is_weaker(backer, group.leader, plain.sites, is_in, settings)
        and not is_weaker(group.leader, backer, plain.sites, is_in, settings)
    }
  }

  if settings.find_bad() is none
      and are_finite(plain.sites)
      and group.is_waiting(is_in)
      and group.clears(plain.bars(is_in), plain) {
    prove every backer in group.backers {
      not is_weaker(backer, group.leader, plain.sites, is_in, settings)
        and not is_weaker(group.leader, backer, plain.sites, is_in, settings)
    } by {
      bars.weaker_fails_the_bar(plain, backer, group.leader, is_in)

      // It goes both ways, so the reading may lead the group or back it.
      bars.weaker_fails_the_bar(plain, group.leader, backer, is_in)
    }
  }
}

proof fn waiting_are_among(around: [Neighbor], is_in: [Bool]) {
  decreases around.size
  claim sites_in(around.filter(neighbor => not method.has(is_in, neighbor.site)))
    == method.among(sites_in(around), is_in, false)

  if around.size > 0 { waiting_are_among(around[..around.size - 1], is_in) }
}
