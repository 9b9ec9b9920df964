// The new model: a region has a primary list and a backup list, and nothing else.
part promises, lemmas/flattening

import ./policy { Policy, Step, answers, are_shares, can_reach, is_path, serves, share }
import ./ratio { Ratio }
import ./shares { Shares }
import ./weights { Entry, Weight, WeightedList }

pub data Lists { primary: WeightedList, backup: WeightedList }

// The primary list is what the policy does normally, and the backup list is what it does once all
// of those sites are down.
pub fn flatten(old_policy: Policy, path: [Step], limit: Weight) -> Lists {
  claim every region: Text {
    if is_path(old_policy, region, path) {
      is_faithful(result, old_policy, region, limit)
        and result.primary.weights.is_empty() == not answers(old_policy, region, Set())
    }
  }

  normal = old_policy.shares(path, Set())
  primary_sites = Set.of(normal.parts.keys())
  fallback = old_policy.shares(path, primary_sites)
  lists = Lists {
    primary: weights.approximate(normal, limit),
    backup: weights.approximate(fallback, limit),
  }

  prove every region: Text {
    if is_path(old_policy, region, path) {
      is_faithful(lists, old_policy, region, limit)
        and lists.primary.weights.is_empty() == not answers(old_policy, region, Set())
    }
  } by {
    if is_path(old_policy, region, path) {
      weighted_shares_are_faithful(
        lists, normal, fallback, primary_sites, old_policy, region, limit,
      )
    }
  }

  lists
}

// The portion of the region's traffic that the site gets while the sites in `down` are down.
pub spec fn Lists.share(self, down: Set<Text>, site: Str) -> Ratio {
  if @primary.healthy_weight(down) > 0 {
    @primary.share(down, site)
  } else {
    @backup.share(down, site)
  }
}

// Returns each site's share of the region's traffic while the sites in `down` are down.
pub fn Lists.shares(self, down: Set<Text>) -> Shares {
  claim every site: Text {
    if result.has(site) { @has(site) and not down.has(site) }
  }

  claim every site: Text {
    if @primary.has(site) and not down.has(site) { result.has(site) }
  }

  // A standby gets nothing while any primary site is healthy.
  claim if any site, _ in @primary.weights { not down.has(site) } {
    every site: Text {
      if result.has(site) { @primary.has(site) }
    }
  }

  claim result.is_empty() == not has_healthy_site(self, down)
  claim every site: Text { result.share(site) == @share(down, site) }

  primary = @primary.shares(down)
  if primary.is_empty() { @backup.shares(down) } else { primary }
}

pub fn Lists.has(self, site: Str) -> Bool { @primary.has(site) or @backup.has(site) }

pub spec fn Lists.has_same_sites(self, other: Lists) -> Bool {
  @primary.has_same_sites(other.primary) and @backup.has_same_sites(other.backup)
}
