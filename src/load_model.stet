// What a site's load means, for claims. None of this is built.
import ./input { Amount }
import ./policy { Policy }
import ./ratio { Ratio, Term, weighted_sum }
import ./records { Record }

// The old policy, or the new records.
pub spec type Model = before | after

// The sum over all regions of traffic times share, while the sites in `down` are down.
pub spec fn exact_load(
  model: Model,
  old_policy: Policy,
  converted: [Record],
  traffic: Map<Text, Amount>,
  down: Set<Text>,
  site: Str,
) -> Ratio {
  weighted_sum(region_terms(model, old_policy, converted, traffic, down, site))
}

pub spec fn region_terms(
  model: Model,
  old_policy: Policy,
  converted: [Record],
  traffic: Map<Text, Amount>,
  down: Set<Text>,
  site: Str,
) -> [Term] {
  traffic.entry_list().map(entry => Term {
    weight: entry.value,
    value: region_share(model, old_policy, converted, entry.key, down, site),
  })
}

pub spec fn region_share(
  model: Model,
  old_policy: Policy,
  converted: [Record],
  region: Text,
  down: Set<Text>,
  site: Str,
) -> Ratio {
  if model is :before { return policy.share(old_policy, region, down, site) }
  at = converted.find_where(record => record.regions.has(region)) else return Ratio.zero()
  converted[at].lists.share(down, site)
}
