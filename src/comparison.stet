// Compares the old policy with the new records, normally, with one site down, and with all of a
// group's primary sites down.
import ./fraction { Fraction }
import ./lists { Lists, is_outage_of_all, is_safe }
import ./policy {
  Policy, Step, are_shares, can_reach, has_no_spare_steps, is_path, meet_same_rules, share,
  treats_alike,
}
import ./ratio { Ratio }
import ./records { Record }
import ./shares { Shares }
import ./situation { Situation }

// Regions that take the same path through the old policy, so that one can stand for them all.
// Sharing a record isn't enough, since different policies can flatten to the same lists.
pub type Group {
  pub readonly regions: List<Text>,
  pub readonly old_policy: read Policy,
  pub readonly lists: Lists,
  path: List<Step>,
} where regions.size > 0
  claim is_path(@old_policy, @regions[0], @path)

  // The first region gets what each of the others does, in every outage.
  claim every region in @regions { treats_alike(@old_policy, @regions[0], region) }

  // The lists were made for the policy, which has an answer for the group.
  claim is_safe(@lists, @old_policy, @regions[0]), not @lists.primary.weights.is_empty()

pub spec fn Group.old_share(self, down: Set<Text>, site: Str) -> Ratio {
  share(@old_policy, @regions[0], down, site)
}

pub fn Group.old_shares(self, down: Set<Text>) -> Shares {
  claim are_shares(result, @old_policy, @regions[0], down)

  @old_policy.shares(@path, down)
}

pub fn groups(old_policy: Policy, converted: [Record]) -> List<Group> {
  from old_policy
  proved require every record in converted { record.is_converted_from(old_policy) }
  claim every group in result { identical(group.old_policy, old_policy) }

  // Each region is compared by its own record's lists, and none is left out.
  claim every group in result {
    any record in converted { group.is_part_of(record) }
  }

  claim every record in converted { covers(result, record) }
  claim every record in converted { keeps_alike_together(result, record, old_policy) }

  var found = List<Group>()
  for record in converted { found.append(groups_in(record, old_policy)) }

  found
}

fn groups_in(record: Record, old_policy: Policy) -> List<Group> {
  from old_policy
  proved require record.is_converted_from(old_policy)
  claim every group in result {
    identical(group.old_policy, old_policy) and group.is_part_of(record)
  }

  claim covers(result, record), keeps_alike_together(result, record, old_policy)

  var by_path = Map<List<Step>, List<Text>>()
  for at, region in record.regions {
    invariant every path, regions in by_path {
      regions.size > 0 and has_no_spare_steps(old_policy, path) and every member in regions {
        is_path(old_policy, member, path) and record.regions.has(member)
      }
    }

    invariant every done in 0..at {
      any _, regions in by_path { regions.has(record.regions[done]) }
    }

    by_path.get_or_insert(old_policy.path(region), []).push(region)
  }

  prove every path, regions in by_path {
    every region in regions { treats_alike(old_policy, regions[0], region) }
  } by {
    policy.same_path_treats_alike(old_policy, regions[0], region, path)
  }

  prove every path, regions in by_path {
    every other_path, others in by_path {
      every a in regions {
        every b in others {
          if meet_same_rules(old_policy, a, b) { path == other_path }
        }
      }
    }
  } by {
    if meet_same_rules(old_policy, a, b) {
      policy.same_rules_give_same_path(old_policy, a, b, path, other_path)
    }
  }

  by_path.map((path, regions) => Group { regions, old_policy, lists: record.lists, path })
}

pub spec fn Group.is_part_of(self, record: Record) -> Bool {
  identical(@lists, record.lists) and every region in @regions { record.regions.has(region) }
}

pub spec fn covers(found: [Group], record: Record) -> Bool {
  every region in record.regions {
    any group in found { group.regions.has(region) and group.is_part_of(record) }
  }
}

// Any two of the record's regions that meet the same rules are in one group.
pub spec fn keeps_alike_together(found: [Group], record: Record, old_policy: Policy) -> Bool {
  every a in record.regions {
    every b in record.regions {
      if meet_same_rules(old_policy, a, b) {
        any group in found { group.regions.has(a) and group.regions.has(b) }
      }
    }
  }
}

// Losing a site that normally gets none of the group's traffic changes nothing in either model, so
// there's no need to compare the models again.
pub fn Group.needs_comparing_in(self, situation: Situation) -> Bool {
  match situation {
    :normal => true
    :outage(site) => @lists.primary.has(site)
  }
}

pub spec fn Group.is_served_normally(self, down: Set<Text>) -> Bool {
  every site: Text {
    @old_share(down, site) == @old_share(Set(), site)
      and @lists.share(down, site) == @lists.share(Set(), site)
  }
}

// Returns the standbys that two lists have no room for, such as a failover's third choice. No
// single outage shows that they're gone.
pub fn Group.dropped_sites(self) -> List<Text> {
  claim every site: Text {
    result.has(site) == (can_reach(@old_policy, @regions[0], site) and not @lists.has(site))
  }

  var reachable = Set<Text>()
  @old_policy.add_reachable_sites(@path, edit reachable)
  reachable.keys().filter(site => not @lists.has(site)).sorted()
}

// One site's share in the old model and in the new.
pub data Change { site: Text, before: Fraction, after: Fraction }

pub fn Change.gain(self) -> Fraction { @after.excess_over(@before) }

pub fn Change.loss(self) -> Fraction { @before.excess_over(@after) }

// `changes` has each site that gets traffic in either model, sorted by name.
pub data Outcome { moved: Fraction, changes: List<Change> }

// A tie goes to the first site.
pub fn Outcome.largest(self, size: fn(Change) -> Fraction) -> Change {
  require @changes.size > 0

  var best = 0, best_size = Fraction.zero()
  for at, change in @changes {
    own_size = size(change)
    if best_size.is_less_than(own_size) {
      best = at
      best_size = own_size
    }
  }

  @changes[best]
}

pub fn Group.compare(self, down: Set<Text>) -> Outcome {
  claim @is_measured_by(result.moved, down)
  claim every change in result.changes { @has_change(change, down) }
  claim every site: Text {
    (any change in result.changes { change.site == site })
      == (@old_share(down, site).top > 0 or @lists.share(down, site).top > 0)
  }

  before = @old_shares(down)
  after = @lists.shares(down)
  moved = shares.moved(before, after)
  prove every site: Text {
    @old_share(down, site).distance_to(after.share(site)).is_at_most(moved.value())
  } by {
    ratio.equal_ratios_are_as_far(
      before.share(site),
      @old_share(down, site),
      after.share(site),
      moved.value(),
    )
  }

  prove every site: Text {
    before.share(site).equals(after.share(site)) == @old_share(down, site).equals(after.share(site))
  }

  Outcome { moved, changes: changes(before, after) }
}

// Compares the models with all of the group's primary sites down, and no others. Returns none if
// they agree.
pub fn Group.backup_difference(self) -> Outcome? {
  claim any down: Set<Text> {
    is_outage_of_all(@lists.primary, down) and match result {
      none => @has_same_shares(down)
      some(outcome) => not @has_same_shares(down) and @is_measured_by(outcome.moved, down)
    }
  }

  primary_sites = Set.of(@lists.primary.weights.keys())
  prove is_outage_of_all(@lists.primary, primary_sites)
  outcome = @compare(primary_sites)
  if outcome.moved.is_zero() { none } else { outcome }
}

// `moved` is zero just when the models agree, and no site's share differs by more.
pub spec fn Group.is_measured_by(self, moved: Fraction, down: Set<Text>) -> Bool {
  (moved.value().top == 0) == @has_same_shares(down) and @differs_by_at_most(moved, down)
}

pub spec fn Group.has_same_shares(self, down: Set<Text>) -> Bool {
  every site: Text { @old_share(down, site).equals(@lists.share(down, site)) }
}

pub spec fn Group.differs_by_at_most(self, bound: Fraction, down: Set<Text>) -> Bool {
  every site: Text {
    @old_share(down, site).distance_to(@lists.share(down, site)).is_at_most(bound.value())
  }
}

pub spec fn Group.has_change(self, change: Change, down: Set<Text>) -> Bool {
  change.before.value().equals(@old_share(down, change.site))
    and change.after.value().equals(@lists.share(down, change.site))
}

fn changes(before: Shares, after: Shares) -> List<Change> {
  claim every site: Text {
    (any change in result { change.site == site }) == (before.has(site) or after.has(site))
  }

  claim every change in result {
    change.before.value().equals(before.share(change.site))
      and change.after.value().equals(after.share(change.site))
  }

  total_before = before.total()
  total_after = after.total()
  sites_in_either(before, after).map(site => Change {
    site,
    before: before.fraction(site, total_before),
    after: after.fraction(site, total_after),
  })
}

fn sites_in_either(before: Shares, after: Shares) -> List<Text> {
  claim every site: Text { result.has(site) == (before.has(site) or after.has(site)) }

  (before.parts.keys() + after.parts.keys().filter(site => not before.has(site))).sorted()
}
