// Checks each station against what its neighbors predict for it.

import parallel
import ./local_system
import ./network { Neighbor, Network, Wanted }
import ./settings { Settings }
import ./station { Status }

pub data Verdict {
  status: Status,
  // The neighbors that it was checked against.
  witnesses: List<Neighbor>,
  // How many standard deviations it's above their prediction, or none if it's isolated.
  score: F64?,
}

// When just two stations disagree, nothing says which is wrong.
const min_witnesses = 2

// Appeals nearly always settle in one or two rounds, but they can go in a circle: A helps to reject
// B, which was A's only support, and once A is rejected, B is let back in.
const max_appeals = 4

pub spec fn has_neighbor(network: Network, site: Int) -> Bool {
  0 <= site < network.sites.size and any other in 0..network.sites.size {
    other != site and network.is_in_reach(other, network.sites[site].place)
  }
}

// Whether every site that has no other in reach is reported as isolated.
pub spec fn spares_the_isolated(verdicts: [Verdict], network: Network) -> Bool {
  every site, verdict in verdicts { verdict.status is :isolated or has_neighbor(network, site) }
}

// Returns a verdict for each of the network's sites.
//
// It ends by rejecting stations until none of those that are left is contradicted by the others. So
// checking just those again would reject none, which is why a rejected station has no influence.
pub fn check(network: Network, settings: Settings) -> List<Verdict> {
  claim spares_the_isolated(result, network)

  // A station is only rejected on the word of two or more others, and all of them are accepted.
  claim every verdict in result {
    verdict.status.is_accepted
      or (verdict.witnesses.size >= 2 and every witness in verdict.witnesses {
        witness.site < result.size and result[witness.site].status.is_accepted
      })
  }

  var is_out = List.filled(network.sites.size, false), appeals_left = max_appeals
  var verdicts = parallel.filled_by(is_out.size, site => judge(site, network, is_out, settings))
  loop {
    reject_contradicted(edit verdicts, edit is_out, network, settings)

    // A station may have been rejected on the word of neighbors that were then rejected themselves.
    appeals = parallel.filled_by(is_out.size, site => {
      if is_out[site] { judge(site, network, is_out, settings) } else { verdicts[site] }
    })

    upheld = appeals.map(verdict => verdict.status is :contradicted)
    if upheld == is_out or appeals_left == 0 {
      return List.filled_by(is_out.size, site => {
        is_settled = upheld[site] or not is_out[site]
        if is_settled { appeals[site] } else { Verdict { ..verdicts[site], status: :unsettled } }
      })
    }

    appeals_left -= 1
    is_out = upheld
    verdicts = parallel.filled_by(is_out.size, site => {
      if is_out[site] { appeals[site] } else { judge(site, network, is_out, settings) }
    })
  }
}

// A bad reading makes its good neighbors look wrong too. So each round only rejects the worst
// station in each neighborhood, and those that it was a witness for are judged again.
fn reject_contradicted(
  edit verdicts: [Verdict],
  edit is_out: [Bool],
  network: Network,
  settings: Settings,
) {
  proved require spares_the_isolated(verdicts, network)
  proved require every site, out in is_out { not out or has_neighbor(network, site) }
  claim spares_the_isolated(verdicts, network)
  claim every site, out in is_out { not out or has_neighbor(network, site) }

  loop {
    invariant spares_the_isolated(verdicts, network)

    var worst = List<Size>()
    for site in 0..verdicts.size {
      invariant every suspect in worst { has_neighbor(network, suspect) }

      if is_worst_suspect(site, verdicts, is_out) { worst.push(site) }
    }

    if worst.is_empty() { return }
    for site in worst { is_out[site] = true }

    verdicts.parallel_each((site, edit verdict) => {
      if not is_out[site] and verdict.witnesses.any(witness => is_out[witness.site]) {
        verdict = judge(site, network, is_out, settings)
      }
    })
  }
}

fn is_worst_suspect(site: Size, verdicts: [Verdict], is_out: [Bool]) -> Bool {
  if is_out[site] { return false }
  own = suspicion(verdicts[site]) else return false
  verdicts[site].witnesses.all(witness => {
    other = suspicion(verdicts[witness.site]) else return true
    other < own or (other == own and witness.site > site)
  })
}

// Returns how badly a station is contradicted, or none if it isn't.
fn suspicion(verdict: Verdict) -> F64? {
  if verdict.status is :contradicted { verdict.score?.abs() } else { none }
}

// Judges one site by the others that aren't out.
fn judge(site: Size, network: Network, is_out: [Bool], settings: Settings) -> Verdict {
  claim result.status is :isolated or has_neighbor(network, site)

  own = network.sites[site]
  wanted = Wanted {
    limit: settings.max_stations,
    least_correlation: F64(settings.neighbor_correlation),
  }

  witnesses =
    network.strongest<1>([own.place], wanted, other => other != site and not is_out[other])[0]
  if witnesses.size < min_witnesses { return Verdict { status: :isolated, witnesses, score: none } }

  // The prediction doesn't lean on the forecast, or stations that all agree that it's far wrong
  // would all stand out.
  prediction = local_system.solve<1>(network, [witnesses])[0].trusting_neighbors()
  score =
    standardize(own.departure - prediction.departure, prediction.variance + own.noise, settings)
  threshold = F64(settings.rejection_threshold)
  if score.abs() <= threshold { return Verdict { status: :consistent, witnesses, score } }

  // One bad neighbor can drag the prediction a long way, so several have to object by themselves.
  objections = witnesses.count(witness => {
    other = network.sites[witness.site]
    variance = 2.0 * (1.0 - witness.correlation) + own.noise + other.noise
    standardize(own.departure - other.departure, variance, settings) * score.sign()
      > threshold / 2.0
  })

  Verdict {
    status: if objections >= min_witnesses { :contradicted } else { :disputed },
    witnesses,
    score,
  }
}

// Converts degrees to standard deviations, given a variance as a share of the forecast's.
fn standardize(difference: F64, variance: F64, settings: Settings) -> F64 {
  difference / (F64(settings.forecast_error) * variance.sqrt())
}
