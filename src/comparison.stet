// Compares the old policy with the new records, normally and with one site down.
import ./fraction { Fraction }
import ./lists { Lists }
import ./policy { Policy }
import ./records { Record }
import ./shares { Shares }

// Regions that take the same path through the old policy, so that one can stand for them all.
// Sharing a record isn't enough, since different policies can flatten to the same lists.
pub data Group { regions: List<Text>, lists: Lists } where regions.size > 0

pub fn groups(old_policy: Policy, converted: [Record]) -> List<Group> {
  var found = List<Group>()
  for record in converted {
    var by_path = Map<List<Int>, List<Text>>()
    for region in record.regions {
      by_path.get_or_insert(old_policy.path(region), []).push(region)
    }

    for _, regions in by_path { found.push(Group { regions, lists: record.lists }) }
  }

  found
}

// Losing a site that normally gets none of the group's traffic changes nothing in either model.
pub fn Group.is_affected_by(self, lost_site: Str) -> Bool { @lists.primary.has(lost_site) }

// Returns the standbys that two lists have no room for, such as a failover's third choice. No
// single outage shows that they're gone.
pub fn Group.dropped_sites(self, old_policy: Policy) -> List<Text> {
  var reachable = Set<Text>()
  old_policy.add_reachable_sites(@regions[0], edit reachable)
  reachable.keys().filter(site => not @lists.has(site)).sorted()
}

// One site's share in the old model and in the new.
pub data Change { site: Text, before: Fraction, after: Fraction }

pub fn Change.gain(self) -> Fraction { @after.excess_over(@before) }

pub fn Change.loss(self) -> Fraction { @before.excess_over(@after) }

// `changes` has each site that gets traffic in either model, sorted by name.
pub data Outcome { moved: Fraction, changes: List<Change> }

// A tie goes to the first site.
pub fn Outcome.largest(self, size: fn(Change) -> Fraction) -> Change {
  require @changes.size > 0

  var best = 0, best_size = Fraction.zero()
  for at, change in @changes {
    own_size = size(change)
    if best_size.is_less_than(own_size) {
      best = at
      best_size = own_size
    }
  }

  @changes[best]
}

pub fn Group.compare(self, old_policy: Policy, lost_site: Str?) -> Outcome {
  var down = Set<Text>()
  if lost_site is some(site) { down.add(site) }
  before = old_policy.shares(@regions[0], down)
  after = @lists.shares(down)
  Outcome { moved: shares.moved(before, after), changes: changes(before, after) }
}

fn changes(before: Shares, after: Shares) -> List<Change> {
  total_before = before.total()
  total_after = after.total()
  sites = before.parts.keys() + after.parts.keys().filter(site => not before.has(site))
  sites.sorted().map(site => Change {
    site,
    before: before.fraction(site, total_before),
    after: after.fraction(site, total_after),
  })
}
