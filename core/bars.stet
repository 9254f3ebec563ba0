// Keeps a reading that the accepted sites object to from coming in on the word of weaker ones.
//
// A waiting site's bar is how much another has to tell it, for one of them to back the other. It
// rests on the accepted sites alone, and can only rise as more are accepted.

part proofs/bars

import ./correlation { Scales }
import ./method { Method, grows, has, object_alike, sets_bar }
import ./neighbor_check { witnesses_of }
import ./network { Network, Subset, are_finite }
import ./objection { Objection, objection_to }
import ./ranking { is_candidate, top }
import ./rules { both_object, is_weaker, objects_to_cold, objects_to_warmth }
import ./settings { Settings }
import ./station { Site }
import ./wanted { Wanted }

// Goes through a site's accepted neighbors, strongest first, and returns the strength of the second
// to object on one side, or of the last that a system has room for. It's zero if they run out.
pub fn bar_of(site: Size, accepted: Subset, network: Network, settings: Settings) -> F64 {
  spec plain = Method { sites: network.sites, settings }
  proved require network.owns(accepted) and site < network.sites.size
  claim if network.is_sound(settings) { result == plain.bar(site, accepted.is_in) }

  own = network.sites[site]
  spec heard = plain.witnesses(site, site, accepted.is_in)
  var too_warm = 0, too_cold = 0
  for at, witness in witnesses_of(site, site, accepted, network, settings) {
    invariant too_warm < 2 and too_cold < 2
    invariant if network.is_sound(settings) {
      (too_warm == 1) == is_raised(:too_warm, own, heard, at, settings)
        and (too_cold == 1) == is_raised(:too_cold, own, heard, at, settings)
        and every done in 0..at { not sets_bar(own, heard, done, settings) }
    }

    objection =
      objection_to(own, network.sites[witness.site], :others_only, network.scales, settings)
    if objection is :too_warm { too_warm += 1 }
    if objection is :too_cold { too_cold += 1 }
    if too_warm == 2 or too_cold == 2 or at + 1 == settings.max_stations {
      // With these two steps, the proof is much quicker.
      prove if network.is_sound(settings) { sets_bar(own, heard, at, settings) }
      prove if network.is_sound(settings) {
        every later in at..heard.size {
          method.neighbor_strength(own, heard[later], settings) <= network.strength(witness)
        }
      }

      return network.strength(witness)
    }
  }

  0.0
}

// Whether each of two sites tells the other as much as its bar asks.
pub fn clear_each_other(
  a: Size,
  b: Size,
  bars: [F64],
  network: Network,
  settings: Settings,
) -> Bool {
  spec plain = Method { sites: network.sites, settings }
  claim if network.is_sound(settings) { result == plain.clear_each_other(a, b, bars) }

  clears(b, a, bars[a], network, settings) and clears(a, b, bars[b], network, settings)
}

// Whether `other` tells `site` as much as this bar asks.
pub fn clears(other: Size, site: Size, bar: F64, network: Network, settings: Settings) -> Bool {
  place = network.sites[site].place
  bar <= 0.0
    or Wanted.neighbors(settings).strength_at(network.sites[other], place, network.scales) >= bar
}
