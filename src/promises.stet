// What a region's lists promise about the policy that they replace, for claims. None of this is
// built.
part of lists

// All that a region's lists promise about the policy that they replace.
pub spec fn is_faithful(lists: Lists, old_policy: Policy, region: Str, limit: Int) -> Bool {
  is_safe(lists, old_policy, region)
    and has_small_weights(lists, limit)
    and keeps_order(lists.primary, old_policy, region, Set())
    and (any down: Set<Text> {
      is_outage_of_all(lists.primary, down) and keeps_order(lists.backup, old_policy, region, down)
    })
}

// The promises about sites, which still hold for a region that has taken another record's weights.
pub spec fn is_safe(lists: Lists, old_policy: Policy, region: Str) -> Bool {
  lists_only_reachable_sites(lists, old_policy, region)
    and keeps_normal_sites(lists, old_policy, region)
    and keeps_standbys(lists, old_policy, region)
    and survives_one_outage(lists, old_policy, region)
    and covers_one_outage(lists, old_policy, region)
}

pub spec fn lists_only_reachable_sites(lists: Lists, old_policy: Policy, region: Str) -> Bool {
  every site: Text {
    if lists.has(site) { can_reach(old_policy, region, site) }
  }
}

// The primary sites are just those with a positive normal share, and none of them is also a
// standby.
pub spec fn keeps_normal_sites(lists: Lists, old_policy: Policy, region: Str) -> Bool {
  every site: Text {
    lists.primary.has(site) == serves(old_policy, region, Set(), site)
      and not (lists.primary.has(site) and lists.backup.has(site))
  }
}

// The backup sites are just those that the old policy uses once every primary site is down.
pub spec fn keeps_standbys(lists: Lists, old_policy: Policy, region: Str) -> Bool {
  every down: Set<Text> {
    if is_outage_of_all(lists.primary, down) {
      every site: Text {
        lists.backup.has(site) == serves(old_policy, region, down, site)
      }
    }
  }
}

// Whichever one site goes down, if the old policy would still answer, so would the lists.
pub spec fn survives_one_outage(lists: Lists, old_policy: Policy, region: Str) -> Bool {
  every down: Set<Text> {
    if down.size == 1 and answers(old_policy, region, down) { has_healthy_site(lists, down) }
  }
}

// Whichever one site goes down, each site that the old policy would then use is in a list.
pub spec fn covers_one_outage(lists: Lists, old_policy: Policy, region: Str) -> Bool {
  every down: Set<Text> {
    every site: Text {
      if down.size == 1 and serves(old_policy, region, down, site) { lists.has(site) }
    }
  }
}

pub spec fn has_small_weights(lists: Lists, limit: Int) -> Bool {
  (every _, weight in lists.primary.weights { 1 <= weight <= limit })
    and every _, weight in lists.backup.weights { 1 <= weight <= limit }
}

// A site with a larger share under the old policy never has a smaller weight.
pub spec fn keeps_order(
  list: WeightedList,
  old_policy: Policy,
  region: Str,
  down: Set<Text>,
) -> Bool {
  every a, weight_a in list.weights {
    every b, weight_b in list.weights {
      if share(old_policy, region, down, a).is_at_most(share(old_policy, region, down, b)) {
        weight_a <= weight_b
      }
    }
  }
}

pub spec fn is_outage_of_all(list: WeightedList, down: Set<Text>) -> Bool {
  every site: Text { down.has(site) == list.has(site) }
}

spec fn has_healthy_site(lists: Lists, down: Set<Text>) -> Bool {
  any site: Text { lists.has(site) and not down.has(site) }
}
