// Which stations are accepted, as README.md describes it. Only claims use this. It has no tree and
// no queue, and finds each best choice afresh. It shares the library's arithmetic.

import ./correlation { Scales }
import ./groups { disagreement }
import ./network { Wanted }
import ./ranking { absent, is_ranked, top }
import ./settings { Settings }
import ./station { Site }

// The usable stations' sites, sorted by their values.
pub spec data Method { sites: [Site], settings: Settings }

// How much another site says about the place of `own`, if it's a neighbor.
pub spec fn merit(own: Site, other: Site, settings: Settings) -> F64 {
  opaque

  claim result.is_nan() or result > 0.0

  wanted = Wanted { limit: 1, least_correlation: F64(settings.neighbor_correlation) }
  strength = wanted.merit(other, own.place, Scales.of(settings))
  if strength > 0.0 { strength } else { absent }
}

pub spec fn agree(a: Site, b: Site, tolerance: F64, settings: Settings) -> Bool {
  opaque

  disagreement(a, b, Scales.of(settings), settings) <= tolerance
}

pub spec fn has(is_in: [Bool], site: Int) -> Bool { 0 <= site < is_in.size and is_in[site] }

pub spec fn waiting_count(is_in: [Bool]) -> Int { is_in.count(one => not one) }

// Whether all that were accepted still are.
pub spec fn grows(before: [Bool], after: [Bool]) -> Bool {
  before.size == after.size and every site, was_in in before { not was_in or after[site] }
}

// 1. Groups.

// A waiting site and its backers, with how much they say about its place.
pub spec data Party { leader: Int, backers: [Int], support: F64 }

pub spec fn Party.goes_before(self, other: Party) -> Bool {
  @backers.size > other.backers.size
    or (@backers.size == other.backers.size
      and (@support > other.support or (@support == other.support and @leader < other.leader)))
}

// Whether it's no better, whoever leads it.
pub spec fn Party.is_at_most(self, other: Party) -> Bool {
  @backers.size < other.backers.size
    or (@backers.size == other.backers.size and @support <= other.support)
}

pub spec fn Party.added_to(self, is_in: [Bool]) -> [Bool] {
  opaque

  claim result.size == is_in.size
  claim every site in 0..is_in.size {
    result[site] == (is_in[site] or site == @leader or @backers.has(site))
  }

  range_list(0, is_in.size).map(site => has(is_in, site) or site == @leader or @backers.has(site))
}

pub spec fn Method.is_first_copy(self, site: Int) -> Bool {
  0 <= site < @sites.size and (site == 0 or not @sites[site - 1].repeats(@sites[site]))
}

// A leader hears the accepted sites, and the waiting ones that agree with it.
pub spec fn Method.group_score(
  self,
  leader: Int,
  other: Int,
  is_in: [Bool],
  tolerance: F64,
) -> F64 {
  if not (0 <= leader < @sites.size and 0 <= other < @sites.size) { return absent }
  is_heard = has(is_in, other)
    or (other != leader
      and @is_first_copy(other)
      and agree(@sites[leader], @sites[other], tolerance, @settings))
  if is_heard { merit(@sites[leader], @sites[other], @settings) } else { absent }
}

pub spec fn Method.group_scores(self, leader: Int, is_in: [Bool], tolerance: F64) -> [F64] {
  opaque

  claim result.size == @sites.size
  claim every other, score in result {
    identical(score, @group_score(leader, other, is_in, tolerance))
  }

  range_list(0, @sites.size).map(other => @group_score(leader, other, is_in, tolerance))
}

// The sum of the first `count` backers' scores.
pub spec fn support_of(backers: [Int], scores: [F64], count: Int) -> F64 {
  decreases count
  claim result >= 0.0

  if not 0 < count <= backers.size { return 0.0 }
  score = scores.get(backers[count - 1]) else 0.0
  support_of(backers, scores, count - 1) + if score > 0.0 { score } else { 0.0 }
}

// Those of the sites that are accepted, or those that aren't.
pub spec fn among(sites: [Int], is_in: [Bool], wanted: Bool) -> [Int] {
  opaque

  sites.filter(site => has(is_in, site) == wanted)
}

// The leader's party, unless accepted sites outnumber its backers.
pub spec fn party_from(leader: Int, scores: [F64], is_in: [Bool], limit: Int) -> Party? {
  opaque

  claim if result is some(party) { party.leader == leader and party.support >= 0.0 }

  around = top(scores, limit)
  backers = among(around, is_in, false)
  if backers.is_empty() or backers.size < around.size - backers.size { return none }
  Party { leader, backers, support: support_of(backers, scores, backers.size) }
}

pub spec fn Method.party(self, leader: Int, is_in: [Bool], tolerance: F64) -> Party? {
  opaque

  claim if result is some(party) {
    party.leader == leader
      and party.support >= 0.0
      and @is_first_copy(leader)
      and leader < is_in.size
      and not is_in[leader]
  }

  if not (@is_first_copy(leader) and leader < is_in.size and not is_in[leader]) { return none }
  party_from(leader, @group_scores(leader, is_in, tolerance), is_in, @settings.max_stations)
}

// The best of the parties that the first `count` sites lead.
pub spec fn Method.best_party(self, is_in: [Bool], tolerance: F64, count: Int) -> Party? {
  opaque

  decreases count
  claim if result is some(best) {
    best.leader < count and identical(@party(best.leader, is_in, tolerance), result)
  }

  claim every leader in 0..count {
    if @party(leader, is_in, tolerance) is some(party) {
      result is some(best) and not party.goes_before(best)
    }
  }

  if count <= 0 { return none }
  best = @best_party(is_in, tolerance, count - 1)
  party = @party(count - 1, is_in, tolerance) else return best
  if best is some(other) and not party.goes_before(other) { other } else { party }
}

pub spec fn Method.after_parties(self, is_in: [Bool], tolerance: F64) -> [Bool] {
  opaque

  decreases waiting_count(is_in)
  claim grows(is_in, result)

  best = @best_party(is_in, tolerance, @sites.size) else return is_in
  proof fewer_wait(is_in, best.added_to(is_in))
  @after_parties(best.added_to(is_in), tolerance)
}

pub spec fn Method.after_groups(self) -> [Bool] {
  threshold = F64(@settings.rejection_threshold)
  nobody = @sites.map(_ => false)
  @after_parties(@after_parties(nobody, threshold / 4.0), threshold / 2.0)
}

pub proof fn fewer_wait(before: [Bool], after: [Bool]) {
  require grows(before, after)
  decreases before.size
  claim before == after or waiting_count(after) < waiting_count(before)

  if before.size > 0 {
    fewer_wait(before[..before.size - 1], after[..after.size - 1])
  }
}
