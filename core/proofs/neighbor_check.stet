// How each verdict's witnesses come to justify it.

part of neighbor_check

// Whether these are different neighbors of `own`, each with its true correlation.
spec fn are_heard_by(
  own: Site,
  witnesses: [Neighbor],
  network: Network,
  settings: Settings,
) -> Bool {
  witnesses.all_distinct(witness => witness.site) and every witness in witnesses {
    witness.site < network.sites.size
      and is_neighbor(own, network.sites[witness.site], settings)
      and identical(
        witness.correlation,
        Scales.of(settings).correlation(own.place, network.sites[witness.site].place),
      )
  }
}

spec fn two_object(own: Site, witnesses: [Neighbor], network: Network, settings: Settings) -> Bool {
  any a in witnesses {
    any b in witnesses {
      a.site != b.site
        and a.site < network.sites.size
        and b.site < network.sites.size
        and both_object(own, network.sites[a.site], network.sites[b.site], settings)
    }
  }
}

spec fn Verdict.is_founded(self, site: Int, network: Network, settings: Settings) -> Bool {
  0 <= site < network.sites.size
    and are_heard_by(network.sites[site], @witnesses, network, settings)
    and (every witness in @witnesses { witness.site != site })
    and (@status is :isolated | :duplicate or @witnesses.size >= 2)
    and (@status is not :contradicted
      or two_object(network.sites[site], @witnesses, network, settings))
}

spec fn Verdict.is_final(
  self,
  site: Int,
  is_in: [Bool],
  network: Network,
  settings: Settings,
) -> Bool {
  is_in.size == network.sites.size
    and @is_founded(site, network, settings)
    and (@status.is_verdict() or @status is :duplicate)
    and (@status.is_accepted or not is_in[site])
    and every witness in @witnesses { is_in[witness.site] }
}

proof fn verdicts_have_witnesses(
  verdicts: [Verdict],
  is_in: [Bool],
  network: Network,
  settings: Settings,
) {
  require verdicts.size == network.sites.size
  require every site, verdict in verdicts { verdict.is_final(site, is_in, network, settings) }

  spec sites = network.sites.map(site => some(site))
  spec statuses = verdicts.map(verdict => verdict.status)
  claim have_witnesses(sites, statuses, settings)

  prove every at, status in statuses {
    if status is :consistent | :disputed | :contradicted {
      any a in 0..sites.size {
        any b in 0..sites.size { rules.are_witnesses(a, b, at, sites, statuses, settings) }
      }
    }
  } by {
    witnesses = verdicts[at].witnesses
    if status is :contradicted {
      prove every a in witnesses {
        every b in witnesses {
          if a.site != b.site
              and both_object(
                network.sites[at],
                network.sites[a.site],
                network.sites[b.site],
                settings,
              ) {
            rules.are_witnesses(a.site, b.site, at, sites, statuses, settings)
          }
        }
      }
    } else {
      prove rules.are_witnesses(witnesses[0].site, witnesses[1].site, at, sites, statuses, settings)
    }
  }
}
