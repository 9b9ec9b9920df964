// Merges records whose lists are nearly identical, so that there are fewer to maintain.
part lemmas/joining

import ./fraction { Count }
import ./lists { Lists, flatten, has_small_weights, is_safe }
import ./policy { Policy }
import ./ratio { Ratio }
import ./records { Record, lists_differ, suits_its_regions, times_listed }
import ./weights { Weight, WeightedList }

pub type Percent = Decimal(4) where 0 <= it <= 100

const hundred_percent: Percent = 100

// Each record joins the first kept one that it can, or else it's kept. A kept record has its own
// lists, and its regions are in the order of `regions`.
pub fn merge(take separate: List<Record>, regions: Set<Text>, tolerance: Percent) -> List<Record> {
  claim every region: Text {
    times_listed(result, region) == times_listed(old separate, region)
  }

  claim every record in result { is_merged_from(record, old separate, tolerance) }
  claim if lists_differ(old separate) { lists_differ(result) }
  claim is_fully_merged(result, tolerance)

  // Only records with the same sites are tried, since there may be a record for every region.
  var kept = List<Record>(), by_sites = Map<(List<Text>, List<Text>), List<Size>>()
  for done, record in take separate {
    invariant every region: Text {
      times_listed(kept, region) == times_listed((old separate)[..done], region)
    }

    invariant every earlier in kept { is_merged_from(earlier, (old separate)[..done], tolerance) }
    invariant if lists_differ(old separate) { lists_differ(kept) }
    invariant is_fully_merged(kept, tolerance)

    // Each kept record is a candidate for its own sites.
    invariant every at, earlier in kept {
      by_sites.get(sites_of(earlier.lists)) is some(positions) and positions.has(at)
    }

    prove every earlier in kept {
      if record.lists.has_same_sites(earlier.lists) {
        sites_of(record.lists) == sites_of(earlier.lists)
      }
    } by {
      same_sites_sort_alike(record.lists.primary, earlier.lists.primary)
      same_sites_sort_alike(record.lists.backup, earlier.lists.backup)
    }

    edit candidates = by_sites.get_or_insert(sites_of(record.lists), [])
    if candidates.first_where(at => can_join(record.lists, kept[at].lists, tolerance)) is some(at) {
      kept[at].regions.append(take record.regions)
    } else {
      proof nothing_moves_to_itself(record.lists.primary)
      proof nothing_moves_to_itself(record.lists.backup)
      candidates.push(kept.size)
      kept.push(record)
    }
  }

  for edit record in kept {
    record.regions.sort_by(region => regions.position(region) else panic("a region is listed"))
  }

  kept
}

fn sites_of(given: Lists) -> (List<Text>, List<Text>) {
  (given.primary.weights.keys().sorted(), given.backup.weights.keys().sorted())
}

fn can_join(own: Lists, other: Lists, tolerance: Percent) -> Bool {
  claim result == (own.has_same_sites(other) and are_close(own, other, tolerance))

  can_replace(own.primary, other.primary, tolerance)
    and can_replace(own.backup, other.backup, tolerance)
}

// However little traffic it would move, a region mustn't gain a site or lose one. What moves is
// what `shares.moved` would give, but its big numbers are too slow for every pair of records.
fn can_replace(own: WeightedList, other: WeightedList, tolerance: Percent) -> Bool {
  claim result == (own.has_same_sites(other) and is_close(own, other, tolerance))

  proof sizes_tell_sites_apart(own, other)
  if own.weights.size != other.weights.size { return false }

  own_total = own.total()
  other_total = other.total()
  var lost: Count = 0
  for site, weight in own.weights {
    other_weight = other.weights.get(site) else return false
    lost += max(weight * other_total - other_weight * own_total, 0)
  }

  lost * hundred_percent.units <= own_total * other_total * tolerance.units
}

// The record is one of the separate ones, with more regions, each from a record that could join it.
pub spec fn is_merged_from(record: Record, separate: [Record], tolerance: Percent) -> Bool {
  (any first in separate {
    identical(first.lists, record.lists) and first.regions.size <= record.regions.size
  })
    and every region in record.regions {
      any own in separate {
        own.regions.has(region)
          and own.lists.has_same_sites(record.lists)
          and are_close(own.lists, record.lists, tolerance)
      }
    }
}

// No record is left that could join an earlier one.
pub spec fn is_fully_merged(merged: [Record], tolerance: Percent) -> Bool {
  every i in 0..merged.size {
    every j in 0..i {
      not (merged[i].lists.has_same_sites(merged[j].lists)
        and are_close(merged[i].lists, merged[j].lists, tolerance))
    }
  }
}

// The record's lists are safe for each of its regions, and close to the ones that it would have got
// by itself.
pub spec fn nearly_suits_its_regions(
  record: Record,
  old_policy: Policy,
  limit: Weight,
  tolerance: Percent,
) -> Bool {
  every region in record.regions {
    is_safe(record.lists, old_policy, region)
      and has_small_weights(record.lists, limit)
      and if flatten(old_policy, old_policy.path(region), limit) returns own {
        are_close(own, record.lists, tolerance)
      }
  }
}

spec fn are_close(own: Lists, other: Lists, tolerance: Percent) -> Bool {
  is_close(own.primary, other.primary, tolerance) and is_close(own.backup, other.backup, tolerance)
}

spec fn is_close(own: WeightedList, other: WeightedList, tolerance: Percent) -> Bool {
  moves(own, other).is_at_most(Ratio.of(tolerance.units, 100 * 10_000))
}

// The sum of the shares that the sites lose from one list to the other, with every site healthy.
spec fn moves(own: WeightedList, other: WeightedList) -> Ratio {
  if own.weights.is_empty() != other.weights.is_empty() { return Ratio.of(1, 1) }
  own_total = own.healthy_weight(Set())
  other_total = other.healthy_weight(Set())
  lost = own.weights.entry_list().sum(entry => {
    max(entry.value * other_total - (other.weights.get(entry.key) else 0) * own_total, 0)
  })

  Ratio.of(lost, own_total * other_total)
}
