// Why flattened lists keep their promises, and what follows from those.
part of lists

proof fn weighted_shares_are_faithful(
  lists: Lists,
  normal: Shares,
  fallback: Shares,
  primary_sites: Set<Text>,
  old_policy: Policy,
  region: Str,
  limit: Int,
) {
  require are_shares(normal, old_policy, region, Set())
  require are_shares(fallback, old_policy, region, primary_sites)
  require every site: Text { primary_sites.has(site) == normal.has(site) }
  require every site: Text { lists.primary.has(site) == normal.has(site) }
  require every site: Text { lists.backup.has(site) == fallback.has(site) }
  require lists.primary.keeps_order_of(normal), lists.backup.keeps_order_of(fallback)
  require has_small_weights(lists, limit)
  claim is_faithful(lists, old_policy, region, limit)
  claim lists.primary.weights.is_empty() == not answers(old_policy, region, Set())

  no_sites = Set<Text>()
  prove if not normal.is_empty() { lists.primary.has(normal.parts.keys()[0]) }
  prove if not lists.primary.weights.is_empty() { normal.has(lists.primary.weights.keys()[0]) }
  prove every site: Text {
    if normal.has(site) { can_reach(old_policy, region, site) }
  }

  // The weights follow the order of the parts, which is that of the policy's shares.
  parts_have_policy_order(lists.primary, normal, old_policy, region, no_sites)
  parts_have_policy_order(lists.backup, fallback, old_policy, region, primary_sites)

  // The backup was worked out with the primary sites down, so it has none of them.
  prove every site: Text {
    if fallback.has(site) { can_reach(old_policy, region, site) and not normal.has(site) }
  }

  // Another set of the same sites may be in another order, which changes nothing.
  prove is_outage_of_all(lists.primary, primary_sites)
  prove every down: Set<Text> {
    if is_outage_of_all(lists.primary, down) {
      every site: Text {
        lists.backup.has(site) == serves(old_policy, region, down, site)
      }
    }
  } by {
    prove every site: Text {
      lists.backup.has(site) == serves(old_policy, region, down, site)
    } by {
      policy.serves_only_reachable_sites(old_policy, region, down, site)
      if not down.has(site) {
        policy.outage_keeps_serving_site(old_policy, region, down, primary_sites, site)
      }
    }
  }

  // The lost site is idle, or else it's among those that were down when the backup was worked out.
  prove every down: Set<Text> {
    every site: Text {
      if down.size == 1 and serves(old_policy, region, down, site) { lists.has(site) }
    }
  } by {
    if policy.are_idle(old_policy, region, down) {
      policy.idle_outage_keeps_sites(old_policy, region, down, site)
    } else if not primary_sites.has(site) {
      policy.outage_keeps_serving_site(old_policy, region, down, primary_sites, site)
    }
  }

  // Either another primary site is left, or this is the very outage that the backup is made for.
  prove every down: Set<Text> {
    if down.size == 1 and answers(old_policy, region, down) { has_healthy_site(lists, down) }
  } by {
    policy.recovery_keeps_answer(old_policy, region, down, no_sites)
    if not has_healthy_site(lists, down) {
      policy.recovery_keeps_answer(old_policy, region, down, primary_sites)
      prove lists.has(fallback.parts.keys()[0]) and not normal.has(fallback.parts.keys()[0])
    }
  }
}

proof fn parts_have_policy_order(
  list: WeightedList,
  exact: Shares,
  old_policy: Policy,
  region: Str,
  down: Set<Text>,
) {
  require list.keeps_order_of(exact), every site: Text { list.has(site) == exact.has(site) }
  require every site: Text {
    exact.share(site).equals(share(old_policy, region, down, site))
  }

  claim keeps_order(list, old_policy, region, down)

  prove every a, _ in list.weights {
    every b, _ in list.weights {
      if share(old_policy, region, down, a).is_at_most(share(old_policy, region, down, b)) {
        exact.part(a) <= exact.part(b)
      }
    }
  } by {
    if share(old_policy, region, down, a).is_at_most(share(old_policy, region, down, b)) {
      ratio.at_most_is_transitive(
        exact.share(a),
        share(old_policy, region, down, a),
        share(old_policy, region, down, b),
      )
      scaling_keeps_order(exact.part(a), exact.part(b), exact.whole())
    }
  }
}

// The order of a list's Map doesn't matter.
pub proof fn equal_lists_are_faithful(
  a: Lists,
  b: Lists,
  old_policy: Policy,
  region: Str,
  limit: Int,
) {
  require a == b, is_faithful(a, old_policy, region, limit)
  claim is_faithful(b, old_policy, region, limit)
}

pub proof fn same_sites_are_as_safe(a: Lists, b: Lists, old_policy: Policy, region: Str) {
  require a.has_same_sites(b), is_safe(a, old_policy, region)
  claim is_safe(b, old_policy, region)
}

// Normally and in any single outage, the lists have an answer just when the old policy has one.
pub proof fn safe_lists_answer_when_policy_does(
  lists: Lists,
  old_policy: Policy,
  region: Str,
  down: Set<Text>,
) {
  require is_safe(lists, old_policy, region), not lists.primary.weights.is_empty(), down.size <= 1
  claim answers(old_policy, region, down) == has_healthy_site(lists, down)

  // A healthy primary site still gets traffic. If there's none, the backup was made for this
  // outage.
  if lists.primary.weights.keys().first_where(site => not down.has(site)) is some(site) {
    policy.outage_keeps_serving_site(old_policy, region, Set(), down, site)
    policy.served_region_has_answer(old_policy, region, down, site)
  } else {
    // The lost site was the only primary one.
    prove is_outage_of_all(lists.primary, down)
  }
}
