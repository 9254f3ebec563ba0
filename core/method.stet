// Which stations are accepted, as METHOD.md describes it. Only claims use this. It has no tree and
// no queue, and finds each best choice afresh. It shares the library's arithmetic.
//
// The check is proved to follow this, and this to give a rejected site no say. So to change the
// method, change it here too, and mend proofs/leaving_out.stet and proofs/leaving_out_groups.stet.

import ./assessment { Assessment, assess, size_of }
import ./correlation { Place, Scales }
import ./objection { disagreement, objection_to }
import ./ranking { absent, ranked, top }
import ./settings { Settings }
import ./station { Site, Status }
import ./wanted { Wanted }

// The sites that take part in the neighbor check, sorted by their values.
pub spec data Method { sites: [Site], settings: Settings }

// How much another site says about the place of `own`, if it's a neighbor.
pub spec fn neighbor_strength(own: Site, other: Site, settings: Settings) -> F64 {
  opaque

  claim result.is_nan() or result > 0.0

  wanted = Wanted { limit: 1, least_correlation: F64(settings.neighbor_correlation) }
  strength = wanted.strength_at(other, own.place, Scales.of(settings))
  if strength > 0.0 { strength } else { absent }
}

pub spec fn agree(a: Site, b: Site, tolerance: F64, settings: Settings) -> Bool {
  opaque

  disagreement(a, b, Scales.of(settings), settings) <= tolerance
}

pub spec fn has(is_in: [Bool], site: Int) -> Bool { 0 <= site < is_in.size and is_in[site] }

pub spec fn waiting_count(is_in: [Bool]) -> Int { is_in.count(one => not one) }

// Whether all that were accepted still are.
pub spec fn grows(before: [Bool], after: [Bool]) -> Bool {
  before.size == after.size and every site, was_in in before { not was_in or after[site] }
}

// 1. Groups.

// A waiting site and its backers, with how much they say about its place. It stands for a `Group`.
pub spec data PlainGroup { leader: Int, backers: [Int], support: F64 }

pub spec fn PlainGroup.goes_before(self, other: PlainGroup) -> Bool {
  @backers.size > other.backers.size
    or (@backers.size == other.backers.size
      and (@support > other.support or (@support == other.support and @leader < other.leader)))
}

// Whether it's no better, whoever leads it.
pub spec fn PlainGroup.is_at_most(self, other: PlainGroup) -> Bool {
  @backers.size < other.backers.size
    or (@backers.size == other.backers.size and @support <= other.support)
}

pub spec fn PlainGroup.added_to(self, is_in: [Bool]) -> [Bool] {
  opaque

  claim result.size == is_in.size
  claim every site in 0..is_in.size {
    result[site] == (is_in[site] or site == @leader or @backers.has(site))
  }

  range_list(0, is_in.size).map(site => has(is_in, site) or site == @leader or @backers.has(site))
}

pub spec fn Method.is_first_copy(self, site: Int) -> Bool {
  0 <= site < @sites.size and (site == 0 or not @sites[site - 1].repeats(@sites[site]))
}

// Whether two sites object to a reading on the same side, if it's taken to have no error.
pub spec fn object_alike(own: Site, a: Site, b: Site, settings: Settings) -> Bool {
  opaque

  objection = objection_to(own, a, :others_only, Scales.of(settings), settings)
  objection is not none
    and objection == objection_to(own, b, :others_only, Scales.of(settings), settings)
}

// Whether a witness is the last that a system has room for, or objects as a stronger one does.
pub spec fn sets_bar(own: Site, witnesses: [Site], at: Int, settings: Settings) -> Bool {
  0 <= at < witnesses.size
    and (at + 1 == settings.max_stations or any earlier in 0..at {
      object_alike(own, witnesses[earlier], witnesses[at], settings)
    })
}

// The highest bar that one of the first `count` witnesses sets, or zero.
pub spec fn bar_among(own: Site, witnesses: [Site], count: Int, settings: Settings) -> F64 {
  opaque

  decreases count
  claim result == 0.0 or any at in 0..count {
    sets_bar(own, witnesses, at, settings)
      and neighbor_strength(own, witnesses[at], settings) == result
  }

  claim every at in 0..count {
    not (sets_bar(own, witnesses, at, settings)
      and neighbor_strength(own, witnesses[at], settings) > result)
  }

  if count <= 0 { return 0.0 }
  (bar, last) = (bar_among(own, witnesses, count - 1, settings), count - 1)
  if sets_bar(own, witnesses, last, settings)
      and neighbor_strength(own, witnesses[last], settings) > bar {
    neighbor_strength(own, witnesses[last], settings)
  } else {
    bar
  }
}

// How much another site has to tell this one, for either to back the other.
pub spec fn Method.bar(self, site: Int, is_in: [Bool]) -> F64 {
  opaque

  claim result >= 0.0

  own = @sites.get(site) else return 0.0
  witnesses = @witnesses(site, site, is_in)
  bar_among(own, witnesses, witnesses.size, @settings)
}

pub spec fn Method.bars(self, is_in: [Bool]) -> [F64] {
  opaque

  claim result.size == @sites.size
  claim every site, bar in result { identical(bar, @bar(site, is_in)) }

  range_list(0, @sites.size).map(site => @bar(site, is_in))
}

pub spec fn Method.clears(self, other: Int, site: Int, bars: [F64]) -> Bool {
  0 <= other < @sites.size
    and 0 <= site < min(@sites.size, bars.size)
    and (bars[site] <= 0.0
      or neighbor_strength(@sites[site], @sites[other], @settings) >= bars[site])
}

pub spec fn Method.clear_each_other(self, a: Int, b: Int, bars: [F64]) -> Bool {
  @clears(b, a, bars) and @clears(a, b, bars)
}

// A leader hears the accepted sites, and the waiting ones that agree with it, if each of the two
// clears the other's bar.
pub spec fn Method.group_score(
  self,
  leader: Int,
  other: Int,
  is_in: [Bool],
  bars: [F64],
  tolerance: F64,
) -> F64 {
  if not (0 <= leader < @sites.size and 0 <= other < @sites.size) { return absent }
  is_heard = has(is_in, other)
    or (other != leader
      and @is_first_copy(other)
      and agree(@sites[leader], @sites[other], tolerance, @settings)
      and @clear_each_other(leader, other, bars))
  if is_heard { neighbor_strength(@sites[leader], @sites[other], @settings) } else { absent }
}

pub spec fn Method.group_scores(
  self,
  leader: Int,
  is_in: [Bool],
  bars: [F64],
  tolerance: F64,
) -> [F64] {
  opaque

  claim result.size == @sites.size
  claim every other, score in result {
    identical(score, @group_score(leader, other, is_in, bars, tolerance))
  }

  range_list(0, @sites.size).map(other => @group_score(leader, other, is_in, bars, tolerance))
}

// The sum of the first `count` backers' scores.
pub spec fn support_of(backers: [Int], scores: [F64], count: Int) -> F64 {
  decreases count
  claim result >= 0.0

  if not 0 < count <= backers.size { return 0.0 }
  score = scores.get(backers[count - 1]) else 0.0
  support_of(backers, scores, count - 1) + if score > 0.0 { score } else { 0.0 }
}

// Those of the sites that are accepted, or those that aren't.
pub spec fn among(sites: [Int], is_in: [Bool], wanted: Bool) -> [Int] {
  opaque

  sites.filter(site => has(is_in, site) == wanted)
}

// The leader's group, unless accepted sites outnumber its backers.
pub spec fn group_from(leader: Int, scores: [F64], is_in: [Bool], limit: Int) -> PlainGroup? {
  opaque

  claim if result is some(group) { group.leader == leader and group.support >= 0.0 }

  around = top(scores, limit)
  backers = among(around, is_in, false)
  if backers.is_empty() or backers.size < around.size - backers.size { return none }
  PlainGroup { leader, backers, support: support_of(backers, scores, backers.size) }
}

// The group that a site would lead if these were the bars.
pub spec fn Method.group_given(
  self,
  leader: Int,
  is_in: [Bool],
  bars: [F64],
  tolerance: F64,
) -> PlainGroup? {
  opaque

  claim if result is some(group) {
    group.leader == leader
      and group.support >= 0.0
      and @is_first_copy(leader)
      and leader < is_in.size
      and not is_in[leader]
  }

  if not (@is_first_copy(leader) and leader < is_in.size and not is_in[leader]) { return none }
  group_from(leader, @group_scores(leader, is_in, bars, tolerance), is_in, @settings.max_stations)
}

pub spec fn Method.group_of(self, leader: Int, is_in: [Bool], tolerance: F64) -> PlainGroup? {
  @group_given(leader, is_in, @bars(is_in), tolerance)
}

// The best of the groups that the first `count` sites lead.
pub spec fn Method.best_group(self, is_in: [Bool], tolerance: F64, count: Int) -> PlainGroup? {
  opaque

  decreases count
  claim if result is some(best) {
    best.leader < count and identical(@group_of(best.leader, is_in, tolerance), result)
  }

  claim every leader in 0..count {
    if @group_of(leader, is_in, tolerance) is some(group) {
      result is some(best) and not group.goes_before(best)
    }
  }

  if count <= 0 { return none }
  best = @best_group(is_in, tolerance, count - 1)
  group = @group_of(count - 1, is_in, tolerance) else return best
  if best is some(other) and not group.goes_before(other) { other } else { group }
}

// One pass accepts the best group at this tolerance, again and again, until there are none.
pub spec fn Method.after_pass(self, is_in: [Bool], tolerance: F64) -> [Bool] {
  opaque

  decreases waiting_count(is_in)
  claim grows(is_in, result)

  best = @best_group(is_in, tolerance, @sites.size) else return is_in
  proof fewer_wait(is_in, best.added_to(is_in))
  @after_pass(best.added_to(is_in), tolerance)
}

// These are accepted from the start.
pub spec fn Method.trusted(self) -> [Bool] { @sites.map(site => site.is_trusted) }

pub spec fn Method.after_groups(self) -> [Bool] {
  threshold = F64(@settings.rejection_threshold)
  @after_pass(@after_pass(@trusted(), threshold / 4.0), threshold / 2.0)
}

// 2. Single stations. Here a site that comes alone is its own partner.

pub spec fn Method.witness_score(self, site: Int, partner: Int, other: Int, is_in: [Bool]) -> F64 {
  is_heard = 0 <= site < @sites.size
    and 0 <= other < @sites.size
    and other != site
    and (has(is_in, other) or other == partner)
  if is_heard { neighbor_strength(@sites[site], @sites[other], @settings) } else { absent }
}

pub spec fn Method.witness_scores(self, site: Int, partner: Int, is_in: [Bool]) -> [F64] {
  opaque

  claim result.size == @sites.size
  claim every other, score in result {
    identical(score, @witness_score(site, partner, other, is_in))
  }

  range_list(0, @sites.size).map(other => @witness_score(site, partner, other, is_in))
}

pub spec fn Method.witnesses(self, site: Int, partner: Int, is_in: [Bool]) -> [Site] {
  opaque
  spec best = top(@witness_scores(site, partner, is_in), @settings.max_stations)
  claim result.size == best.size
    and every at, witness in result { identical(witness, @sites[best[at]]) }

  top(@witness_scores(site, partner, is_in), @settings.max_stations)
    .map(other => @sites.get(other) else nowhere)
}

// Stands in for a site that's out of range, which no ranking has.
const nowhere = Site {
  place: Place { x: 0.0, y: 0.0, height: 0.0, land_fraction: 0.0 },
  departure: 0.0,
  noise: 1.0,
}

// What the accepted sites and its partner make of a site.
pub spec fn Method.opinion(self, site: Int, partner: Int, is_in: [Bool]) -> Assessment? {
  opaque

  witnesses = @witnesses(site, partner, is_in)
  if not (0 <= site < @sites.size and witnesses.size <= 1 << 48) { return none }
  assessed(@sites[site], witnesses, @settings)
}

// To a proof, this is none if `assess` doesn't return.
pub fn assessed(own: Site, witnesses: [Site], settings: Settings) -> Assessment? {
  assess(own, witnesses, Scales.of(settings), settings)
}

// Whether neither the site nor a copy of it is accepted.
pub spec fn Method.is_waiting(self, site: Int, is_in: [Bool]) -> Bool {
  0 <= site < min(@sites.size, is_in.size)
    and not is_in[site]
    and every other, rival in @sites { not (has(is_in, other) and rival.repeats(@sites[site])) }
}

pub spec fn Method.is_borne_out(self, site: Int, partner: Int, is_in: [Bool]) -> Bool {
  @is_waiting(site, is_in)
    and @opinion(site, partner, is_in) is some(opinion)
    and opinion.status is not :contradicted
}

pub spec fn Method.can_join(self, site: Int, partner: Int, is_in: [Bool]) -> Bool {
  opaque

  claim if result {
    0 <= site < is_in.size and 0 <= partner < is_in.size and not is_in[site] and not is_in[partner]
  }

  @is_borne_out(site, partner, is_in) and @is_borne_out(partner, site, is_in)
}

pub spec fn Method.after_turn(self, site: Int, partner: Int, is_in: [Bool]) -> [Bool] {
  opaque

  claim result.size == is_in.size
  claim every other in 0..is_in.size {
    result[other]
      == (is_in[other] or (@can_join(site, partner, is_in) and (other == site or other == partner)))
  }

  if @can_join(site, partner, is_in) {
    is_in.with_item_at(site, true).with_item_at(partner, true)
  } else {
    is_in
  }
}

// Each site in the queue has its turn, with the leader if there is one, and otherwise alone.
pub spec fn Method.after_turns(self, leader: Int?, queue: [Int], is_in: [Bool]) -> [Bool] {
  opaque

  decreases queue.size
  claim grows(is_in, result)

  next = queue.first() else return is_in
  @after_turns(leader, queue[1..], @after_turn(leader else next, next, is_in))
}

// The smaller the miss, the earlier a site's turn.
pub spec fn Method.single_score(self, site: Int, is_in: [Bool]) -> F64 {
  if @can_join(site, site, is_in) and @opinion(site, site, is_in) is some(opinion) {
    -size_of(opinion.miss)
  } else {
    absent
  }
}

pub spec fn Method.single_scores(self, is_in: [Bool]) -> [F64] {
  opaque

  claim result.size == @sites.size
  claim every site, score in result { identical(score, @single_score(site, is_in)) }

  range_list(0, @sites.size).map(site => @single_score(site, is_in))
}

pub spec fn Method.after_singles(self, is_in: [Bool]) -> [Bool] {
  @after_turns(none, ranked(@single_scores(is_in)), is_in)
}

// 3. Pairs.

// The strength of a site's strongest accepted neighbor.
pub spec fn Method.best_strength(self, site: Int, is_in: [Bool]) -> F64 {
  opaque

  strongest = @witnesses(site, site, is_in).first() else return absent
  if 0 <= site < @sites.size {
    neighbor_strength(@sites[site], strongest, @settings)
  } else {
    absent
  }
}

// A suitor agrees with the site, and tells it more than any accepted neighbor does.
pub spec fn Method.suitor_score(self, site: Int, suitor: Int, is_in: [Bool]) -> F64 {
  if not (0 <= site < @sites.size and 0 <= suitor < @sites.size) { return absent }
  (own, other) = (@sites[site], @sites[suitor])
  is_suitor = neighbor_strength(own, other, @settings) > @best_strength(site, is_in)
    and not own.repeats(other)
    and agree(own, other, F64(@settings.rejection_threshold) / 2.0, @settings)
  if is_suitor { neighbor_strength(own, other, @settings) } else { absent }
}

pub spec fn Method.suitor_scores(self, site: Int, is_in: [Bool]) -> [F64] {
  opaque

  claim result.size == @sites.size
  claim every suitor, score in result { identical(score, @suitor_score(site, suitor, is_in)) }

  range_list(0, @sites.size).map(suitor => @suitor_score(site, suitor, is_in))
}

// A partner is a suitor that could come in with the site.
pub spec fn Method.partner_score(self, site: Int, partner: Int, is_in: [Bool]) -> F64 {
  if @can_join(site, partner, is_in) {
    @suitor_scores(site, is_in).get(partner) else absent
  } else {
    absent
  }
}

pub spec fn Method.partner_scores(self, site: Int, is_in: [Bool]) -> [F64] {
  opaque

  claim result.size == @sites.size
  claim every partner, score in result { identical(score, @partner_score(site, partner, is_in)) }

  range_list(0, @sites.size).map(partner => @partner_score(site, partner, is_in))
}

// Each site from this one on tries the partners that it had at the `start` of the round.
pub spec fn Method.after_pairs(self, site: Int, start: [Bool], is_in: [Bool]) -> [Bool] {
  opaque

  decreases @sites.size - site
  claim grows(is_in, result)

  if site >= @sites.size { return is_in }
  @after_pairs(site + 1, start, @after_turns(site, ranked(@partner_scores(site, start)), is_in))
}

// Pairs only get a round when no single site can come in.
pub spec fn Method.after_round(self, is_in: [Bool]) -> [Bool] {
  claim grows(is_in, result)

  if @after_singles(is_in) != is_in { @after_singles(is_in) } else { @after_pairs(0, is_in, is_in) }
}

pub spec fn Method.after_rounds(self, is_in: [Bool]) -> [Bool] {
  opaque

  decreases waiting_count(is_in)
  claim grows(is_in, result)

  next = @after_round(is_in)
  if next == is_in { return is_in }
  proof fewer_wait(is_in, next)
  @after_rounds(next)
}

// For each site, whether it's accepted in the end.
pub spec fn Method.accepted(self) -> [Bool] {
  opaque

  claim result.size == @sites.size

  @after_rounds(@after_groups())
}

// The status of a site that's accepted, or none if it's rejected.
pub spec fn Method.outcome(self, site: Int) -> Status? {
  opaque

  if not has(@accepted(), site) { return none }
  opinion = @opinion(site, site, @accepted()) else return none
  if opinion.status is :contradicted { Status.disputed } else { opinion.status }
}

pub proof fn fewer_wait(before: [Bool], after: [Bool]) {
  require grows(before, after)
  decreases before.size
  claim before == after or waiting_count(after) < waiting_count(before)

  if before.size > 0 {
    fewer_wait(before[..before.size - 1], after[..after.size - 1])
  }
}
