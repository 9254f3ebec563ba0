// How each verdict's witnesses come to justify it.

part of neighbor_check

// Whether these are different neighbors of `own`, each with its true correlation.
spec fn are_heard_by(
  own: Site,
  witnesses: [Neighbor],
  network: Network,
  settings: Settings,
) -> Bool {
  witnesses.all_distinct(witness => witness.site) and every witness in witnesses {
    witness.site < network.sites.size
      and is_neighbor(own, network.sites[witness.site], settings)
      and identical(
        witness.correlation,
        Scales.of(settings).correlation(own.place, network.sites[witness.site].place),
      )
  }
}

spec fn Verdict.is_founded(self, site: Int, network: Network, settings: Settings) -> Bool {
  0 <= site < network.sites.size
    and are_heard_by(network.sites[site], @witnesses, network, settings)
    and (every witness in @witnesses { witness.site != site })
    and (@status is :isolated | :duplicate or @witnesses.size >= 2)
    and (@status is not :contradicted
      or (@score is some(score)
        and two_object(
          network.sites[site],
          network.sites,
          other => any witness in @witnesses { witness.site == other },
          score,
          settings,
        )))
}

spec fn Verdict.is_final(
  self,
  site: Int,
  is_in: [Bool],
  network: Network,
  settings: Settings,
) -> Bool {
  is_in.size == network.sites.size
    and @is_founded(site, network, settings)
    and (@status.is_verdict() or @status is :duplicate)
    and (@status.is_accepted or not is_in[site])
    and every witness in @witnesses { is_in[witness.site] }
}

proof fn verdicts_have_witnesses(
  verdicts: [Verdict],
  is_in: [Bool],
  network: Network,
  settings: Settings,
) {
  require verdicts.size == network.sites.size
  require every site, verdict in verdicts { verdict.is_final(site, is_in, network, settings) }

  spec sites = network.sites.map(site => some(site))
  spec statuses = verdicts.map(verdict => verdict.status)
  claim have_witnesses(sites, statuses, settings)

  prove every at, status in statuses {
    if status is :consistent | :disputed | :contradicted {
      any a in 0..sites.size {
        any b in 0..sites.size { rules.are_witnesses(a, b, at, sites, statuses, settings) }
      }
    }
  } by {
    witnesses = verdicts[at].witnesses
    if status is not :contradicted {
      prove rules.are_witnesses(witnesses[0].site, witnesses[1].site, at, sites, statuses, settings)
    }
  }
}

spec fn has_no_copies_in(is_in: [Bool], sites: [Site]) -> Bool {
  is_in.size == sites.size
    and every site in 0..sites.size { not (is_in[site] and is_copied_in(site, is_in, sites)) }
}

spec fn is_copied_in(site: Int, is_in: [Bool], sites: [Site]) -> Bool {
  0 <= site < sites.size and any other in 0..min(is_in.size, sites.size) {
    other != site and is_in[other] and sites[other].repeats(sites[site])
  }
}

// Whether a site is a copy that isn't needed.
spec fn is_spare(site: Int, is_in: [Bool], network: Network) -> Bool {
  0 <= site < min(is_in.size, network.sites.size)
    and not is_in[site]
    and ((site > 0 and network.sites[site - 1].repeats(network.sites[site]))
      or is_copied_in(site, is_in, network.sites))
}

proof fn verdicts_keep_one_copy(verdicts: [Verdict], is_in: [Bool], network: Network) {
  require verdicts.size == network.sites.size, has_no_copies_in(is_in, network.sites)
  require every site, verdict in verdicts {
    verdict.status.is_accepted == is_in[site]
      and if is_spare(site, is_in, network) {
        verdict.status is :duplicate
      } else {
        verdict.status.is_verdict()
      }
  }

  spec sites = network.sites.map(site => some(site))
  claim accept_one_copy(sites, statuses_of(verdicts))
  claim duplicates_have_originals(sites, statuses_of(verdicts))

  prove every site, verdict in verdicts {
    if verdict.status is :duplicate {
      any other in 0..sites.size { rules.stands_for(other, site, sites, statuses_of(verdicts)) }
    }
  } by {
    prove rules.stands_for(original_of(site, is_in, network), site, sites, statuses_of(verdicts))
  }
}

// A copy of a spare site that isn't spare itself.
spec fn original_of(site: Int, is_in: [Bool], network: Network) -> Int {
  decreases site
  claim if is_spare(site, is_in, network) {
    0 <= result < network.sites.size
      and not is_spare(result, is_in, network)
      and network.sites[result].repeats(network.sites[site])
  } else {
    result == site
  }

  if not is_spare(site, is_in, network) { return site }
  for other in 0..min(is_in.size, network.sites.size) {
    if is_in[other] and network.sites[other].repeats(network.sites[site]) { return other }
  }

  original_of(site - 1, is_in, network)
}

spec fn as_ints(sites: [Size]) -> [Int] { sites.map(site => Int(site)) }

spec fn is_score_for(score: F64, miss: F64?) -> Bool {
  if miss is some(size) { score == -size } else { score.is_nan() }
}

spec fn is_queue_for(queue: [Size], misses: [F64?]) -> Bool {
  (every site, miss in misses { miss is none or queue.has(Size(site)) })
    and (every site in queue { site < misses.size and misses[site] is not none })
    and every j in 0..queue.size {
      every i in 0..j {
        misses.get(queue[i]) is some(some(a))
          and misses.get(queue[j]) is some(some(b))
          and (a < b or (a == b and queue[i] < queue[j]))
      }
    }
}

proof fn queue_is_ranked(queue: [Size], misses: [F64?], scores: [F64]) {
  require is_queue_for(queue, misses), misses.size == scores.size
  require every site, miss in misses { is_score_for(scores[site], miss) }
  claim as_ints(queue) == ranked(scores)

  ranking.ranked_is_unique(as_ints(queue), scores)
}

proof fn suitors_are_ranked(
  suitors: [Neighbor],
  site: Size,
  is_in: [Bool],
  stronger: Wanted,
  network: Network,
  settings: Settings,
) {
  spec plain = Method { sites: network.sites, settings }
  spec scores = plain.suitor_scores(site, is_in)

  require site < network.sites.size, network.is_sound(settings), suitors.size < stronger.limit

  spec own = network.sites[site]

  require identical(stronger.least_correlation, F64(settings.neighbor_correlation))
  require stronger.stronger_than == plain.best_strength(site, is_in)
  require network.are_ranked(suitors, own.place, stronger)
  require every other, candidate in network.sites {
    if not own.repeats(candidate)
        and method.agree(own, candidate, F64(settings.rejection_threshold) / 2.0, settings) {
      network.accounts_for(other, suitors, own.place, stronger)
    } else {
      every suitor in suitors { suitor.site != other }
    }
  }

  claim ranking.is_whole_ranking(sites_in(suitors), scores)

  prove every other, candidate in network.sites {
    strength = method.neighbor_strength(own, candidate, settings)
    identical(
      network.strength_at(other, own.place, stronger),
      if strength > stronger.stronger_than { strength } else { 0.0 },
    )
  }

  found_is_top(suitors, scores, network, own.place, stronger)
}
