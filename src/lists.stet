// The new model: a region has a primary list and a backup list, and nothing else.
import ./policy { Policy, Step, answers, are_shares, can_reach, is_path, serves, share }
import ./ratio { Ratio }
import ./shares { Shares }
import ./weights { Entry, Weight, WeightedList }

pub data Lists { primary: WeightedList, backup: WeightedList }

pub fn Lists.has(self, site: Str) -> Bool { @primary.has(site) or @backup.has(site) }

pub spec fn Lists.has_same_sites(self, other: Lists) -> Bool {
  @primary.has_same_sites(other.primary) and @backup.has_same_sites(other.backup)
}

// Stands for the lists in a Map, whose keys can't hold Maps themselves.
pub data ListsKey { primary: List<Entry>, backup: List<Entry> }

pub fn Lists.key(self) -> ListsKey {
  ListsKey { primary: @primary.entries(), backup: @backup.entries() }
}

pub proof fn keys_tell_lists_apart(a: Lists, b: Lists) {
  claim (a.key() == b.key()) == (a == b)

  // Each list's entries are sorted, so they don't depend on its Map's order.
  weights.entries_tell_lists_apart(a.primary, b.primary)
  weights.entries_tell_lists_apart(a.backup, b.backup)
}

// The portion of the region's traffic that the site gets while the sites in `down` are down.
pub spec fn Lists.share(self, down: Set<Text>, site: Str) -> Ratio {
  if @primary.healthy_weight(down) > 0 {
    @primary.share(down, site)
  } else {
    @backup.share(down, site)
  }
}

// Returns each site's share of the region's traffic while the sites in `down` are down.
pub fn Lists.shares(self, down: Set<Text>) -> Shares {
  claim every site: Text {
    if result.has(site) { @has(site) and not down.has(site) }
  }

  claim every site: Text {
    if @primary.has(site) and not down.has(site) { result.has(site) }
  }

  // A standby gets nothing while any primary site is healthy.
  claim if any site, _ in @primary.weights { not down.has(site) } {
    every site: Text {
      if result.has(site) { @primary.has(site) }
    }
  }

  claim result.is_empty() == not has_healthy_site(self, down)
  claim every site: Text { result.share(site) == @share(down, site) }

  primary = @primary.shares(down)
  if primary.is_empty() { @backup.shares(down) } else { primary }
}

// The primary list is what the policy does normally, and the backup list is what it does once all
// of those sites are down.
pub fn flatten(old_policy: Policy, path: [Step], limit: Weight) -> Lists {
  claim every region: Text {
    if is_path(old_policy, region, path) {
      is_faithful(result, old_policy, region, limit)
        and result.primary.weights.is_empty() == not answers(old_policy, region, Set())
    }
  }

  normal = old_policy.shares(path, Set())
  primary_sites = Set.of(normal.parts.keys())
  fallback = old_policy.shares(path, primary_sites)
  lists = Lists {
    primary: weights.approximate(normal, limit),
    backup: weights.approximate(fallback, limit),
  }

  prove every region: Text {
    if is_path(old_policy, region, path) {
      is_faithful(lists, old_policy, region, limit)
        and lists.primary.weights.is_empty() == not answers(old_policy, region, Set())
    }
  } by {
    if is_path(old_policy, region, path) {
      weighted_shares_are_faithful(
        lists, normal, fallback, primary_sites, old_policy, region, limit,
      )
    }
  }

  lists
}

proof fn weighted_shares_are_faithful(
  lists: Lists,
  normal: Shares,
  fallback: Shares,
  primary_sites: Set<Text>,
  old_policy: Policy,
  region: Str,
  limit: Int,
) {
  require are_shares(normal, old_policy, region, Set())
  require are_shares(fallback, old_policy, region, primary_sites)
  require every site: Text { primary_sites.has(site) == normal.has(site) }
  require every site: Text { lists.primary.has(site) == normal.has(site) }
  require every site: Text { lists.backup.has(site) == fallback.has(site) }
  require lists.primary.keeps_order_of(normal), lists.backup.keeps_order_of(fallback)
  require has_small_weights(lists, limit)
  claim is_faithful(lists, old_policy, region, limit)
  claim lists.primary.weights.is_empty() == not answers(old_policy, region, Set())

  no_sites = Set<Text>()
  prove if not normal.is_empty() { lists.primary.has(normal.parts.keys()[0]) }
  prove if not lists.primary.weights.is_empty() { normal.has(lists.primary.weights.keys()[0]) }
  prove every site: Text {
    if normal.has(site) { can_reach(old_policy, region, site) }
  }

  // The weights follow the order of the parts, which is that of the policy's shares.
  parts_have_policy_order(lists.primary, normal, old_policy, region, no_sites)
  parts_have_policy_order(lists.backup, fallback, old_policy, region, primary_sites)

  // The backup was worked out with the primary sites down, so it has none of them.
  prove every site: Text {
    if fallback.has(site) { can_reach(old_policy, region, site) and not normal.has(site) }
  }

  // Another set of the same sites may be in another order, which changes nothing.
  prove is_outage_of_all(lists.primary, primary_sites)
  prove every down: Set<Text> {
    if is_outage_of_all(lists.primary, down) {
      every site: Text {
        lists.backup.has(site) == serves(old_policy, region, down, site)
      }
    }
  } by {
    prove every site: Text {
      lists.backup.has(site) == serves(old_policy, region, down, site)
    } by {
      policy.serves_only_reachable_sites(old_policy, region, down, site)
      if not down.has(site) {
        policy.outage_keeps_serving_site(old_policy, region, down, primary_sites, site)
      }
    }
  }

  // The lost site is idle, or else it's among those that were down when the backup was worked out.
  prove every down: Set<Text> {
    every site: Text {
      if down.size == 1 and serves(old_policy, region, down, site) { lists.has(site) }
    }
  } by {
    if policy.are_idle(old_policy, region, down) {
      policy.idle_outage_keeps_sites(old_policy, region, down, site)
    } else if not primary_sites.has(site) {
      policy.outage_keeps_serving_site(old_policy, region, down, primary_sites, site)
    }
  }

  // Either another primary site is left, or this is the very outage that the backup is made for.
  prove every down: Set<Text> {
    if down.size == 1 and answers(old_policy, region, down) { has_healthy_site(lists, down) }
  } by {
    policy.recovery_keeps_answer(old_policy, region, down, no_sites)
    if not has_healthy_site(lists, down) {
      policy.recovery_keeps_answer(old_policy, region, down, primary_sites)
      prove lists.has(fallback.parts.keys()[0]) and not normal.has(fallback.parts.keys()[0])
    }
  }
}

// All that a region's lists promise about the policy that they replace.
pub spec fn is_faithful(lists: Lists, old_policy: Policy, region: Str, limit: Int) -> Bool {
  is_safe(lists, old_policy, region)
    and has_small_weights(lists, limit)
    and keeps_order(lists.primary, old_policy, region, Set())
    and (any down: Set<Text> {
      is_outage_of_all(lists.primary, down) and keeps_order(lists.backup, old_policy, region, down)
    })
}

// The promises about sites, which still hold for a region that has taken another record's weights.
pub spec fn is_safe(lists: Lists, old_policy: Policy, region: Str) -> Bool {
  lists_only_reachable_sites(lists, old_policy, region)
    and keeps_normal_sites(lists, old_policy, region)
    and keeps_standbys(lists, old_policy, region)
    and survives_one_outage(lists, old_policy, region)
    and covers_one_outage(lists, old_policy, region)
}

// The order of a list's Map doesn't matter.
pub proof fn equal_lists_are_faithful(
  a: Lists,
  b: Lists,
  old_policy: Policy,
  region: Str,
  limit: Int,
) {
  require a == b, is_faithful(a, old_policy, region, limit)
  claim is_faithful(b, old_policy, region, limit)
}

pub proof fn same_sites_are_as_safe(a: Lists, b: Lists, old_policy: Policy, region: Str) {
  require a.has_same_sites(b), is_safe(a, old_policy, region)
  claim is_safe(b, old_policy, region)
}

pub spec fn lists_only_reachable_sites(lists: Lists, old_policy: Policy, region: Str) -> Bool {
  every site: Text {
    if lists.has(site) { can_reach(old_policy, region, site) }
  }
}

// The primary sites are just those with a positive normal share, and none of them is also a
// standby.
pub spec fn keeps_normal_sites(lists: Lists, old_policy: Policy, region: Str) -> Bool {
  every site: Text {
    lists.primary.has(site) == serves(old_policy, region, Set(), site)
      and not (lists.primary.has(site) and lists.backup.has(site))
  }
}

// The backup sites are just those that the old policy uses once every primary site is down.
pub spec fn keeps_standbys(lists: Lists, old_policy: Policy, region: Str) -> Bool {
  every down: Set<Text> {
    if is_outage_of_all(lists.primary, down) {
      every site: Text {
        lists.backup.has(site) == serves(old_policy, region, down, site)
      }
    }
  }
}

pub spec fn is_outage_of_all(list: WeightedList, down: Set<Text>) -> Bool {
  every site: Text { down.has(site) == list.has(site) }
}

pub spec fn has_small_weights(lists: Lists, limit: Int) -> Bool {
  (every _, weight in lists.primary.weights { 1 <= weight <= limit })
    and every _, weight in lists.backup.weights { 1 <= weight <= limit }
}

// A site with a larger share under the old policy never has a smaller weight.
pub spec fn keeps_order(
  list: WeightedList,
  old_policy: Policy,
  region: Str,
  down: Set<Text>,
) -> Bool {
  every a, weight_a in list.weights {
    every b, weight_b in list.weights {
      if share(old_policy, region, down, a).is_at_most(share(old_policy, region, down, b)) {
        weight_a <= weight_b
      }
    }
  }
}

proof fn parts_have_policy_order(
  list: WeightedList,
  exact: Shares,
  old_policy: Policy,
  region: Str,
  down: Set<Text>,
) {
  require list.keeps_order_of(exact), every site: Text { list.has(site) == exact.has(site) }
  require every site: Text {
    exact.share(site).equals(share(old_policy, region, down, site))
  }

  claim keeps_order(list, old_policy, region, down)

  prove every a, _ in list.weights {
    every b, _ in list.weights {
      if share(old_policy, region, down, a).is_at_most(share(old_policy, region, down, b)) {
        exact.part(a) <= exact.part(b)
      }
    }
  } by {
    if share(old_policy, region, down, a).is_at_most(share(old_policy, region, down, b)) {
      ratio.at_most_is_transitive(
        exact.share(a),
        share(old_policy, region, down, a),
        share(old_policy, region, down, b),
      )
      scaling_keeps_order(exact.part(a), exact.part(b), exact.whole())
    }
  }
}

// Whichever one site goes down, if the old policy would still answer, so would the lists.
pub spec fn survives_one_outage(lists: Lists, old_policy: Policy, region: Str) -> Bool {
  every down: Set<Text> {
    if down.size == 1 and answers(old_policy, region, down) { has_healthy_site(lists, down) }
  }
}

// Whichever one site goes down, each site that the old policy would then use is in a list.
pub spec fn covers_one_outage(lists: Lists, old_policy: Policy, region: Str) -> Bool {
  every down: Set<Text> {
    every site: Text {
      if down.size == 1 and serves(old_policy, region, down, site) { lists.has(site) }
    }
  }
}

// Normally and in any single outage, the lists have an answer just when the old policy has one.
pub proof fn safe_lists_answer_when_policy_does(
  lists: Lists,
  old_policy: Policy,
  region: Str,
  down: Set<Text>,
) {
  require is_safe(lists, old_policy, region), not lists.primary.weights.is_empty(), down.size <= 1
  claim answers(old_policy, region, down) == has_healthy_site(lists, down)

  // A healthy primary site still gets traffic. If there's none, the backup was made for this
  // outage.
  if lists.primary.weights.keys().first_where(site => not down.has(site)) is some(site) {
    policy.outage_keeps_serving_site(old_policy, region, Set(), down, site)
    policy.served_region_has_answer(old_policy, region, down, site)
  } else {
    // The lost site was the only primary one.
    prove is_outage_of_all(lists.primary, down)
  }
}

spec fn has_healthy_site(lists: Lists, down: Set<Text>) -> Bool {
  any site: Text { lists.has(site) and not down.has(site) }
}
