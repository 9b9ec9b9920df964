// Merges records whose lists are nearly identical, so that there are fewer to maintain.
import ./fraction { Count }
import ./lists { Lists, flatten, is_safe }
import ./policy { Policy }
import ./ratio { Ratio }
import ./records { Record }
import ./weights { Weight, WeightedList }

pub type Percent = Decimal(4) where 0 <= it <= 100

const hundred_percent: Percent = 100

// Each record joins the first kept one that it can, or else it's kept. A kept record has its own
// lists, and its regions are in the order of `regions`.
pub fn merge(take separate: List<Record>, regions: Set<Text>, tolerance: Percent) -> List<Record> {
  // Only records with the same sites are tried, since there may be a record for every region.
  var kept = List<Record>(), by_sites = Map<(List<Text>, List<Text>), List<Size>>()
  for record in take separate {
    edit candidates = by_sites.get_or_insert(sites_of(record.lists), [])
    if candidates.first_where(at => can_join(record.lists, kept[at].lists, tolerance)) is some(at) {
      kept[at].regions.append(take record.regions)
    } else {
      candidates.push(kept.size)
      kept.push(record)
    }
  }

  for edit record in kept {
    record.regions.sort_by(region => regions.position(region) else panic("a region is listed"))
  }

  kept
}

fn sites_of(given: Lists) -> (List<Text>, List<Text>) {
  (given.primary.weights.keys().sorted(), given.backup.weights.keys().sorted())
}

fn can_join(own: Lists, other: Lists, tolerance: Percent) -> Bool {
  can_replace(own.primary, other.primary, tolerance)
    and can_replace(own.backup, other.backup, tolerance)
}

// However little traffic it would move, a region mustn't gain a site or lose one. What moves is
// what `shares.moved` would give, but its big numbers are too slow for every pair of records.
fn can_replace(own: WeightedList, other: WeightedList, tolerance: Percent) -> Bool {
  if own.weights.size != other.weights.size { return false }

  own_total = own.total()
  other_total = other.total()
  var lost: Count = 0
  for site, weight in own.weights {
    other_weight = other.weights.get(site) else return false
    lost += max(weight * other_total - other_weight * own_total, 0)
  }

  lost * hundred_percent.units <= own_total * other_total * tolerance.units
}

// The record's lists are safe for each of its regions, and close to the ones that it would have got
// by itself.
pub spec fn nearly_suits_its_regions(
  record: Record,
  old_policy: Policy,
  limit: Weight,
  tolerance: Percent,
) -> Bool {
  every region in record.regions {
    are_close(flatten(old_policy, region, limit), record.lists, tolerance)
      and is_safe(record.lists, old_policy, region, limit)
  }
}

spec fn are_close(own: Lists, other: Lists, tolerance: Percent) -> Bool {
  allowed = Ratio.of(tolerance.units, 100 * 10_000)
  moves(own.primary, other.primary).is_at_most(allowed)
    and moves(own.backup, other.backup).is_at_most(allowed)
}

// The sum of the shares that the sites lose from one list to the other, with every site healthy.
spec fn moves(own: WeightedList, other: WeightedList) -> Ratio {
  if own.weights.is_empty() != other.weights.is_empty() { return Ratio.of(1, 1) }
  own_total = own.healthy_weight(Set())
  other_total = other.healthy_weight(Set())
  lost = own.weights.entry_list().sum(entry => {
    max(entry.value * other_total - (other.weights.get(entry.key) else 0) * own_total, 0)
  })

  Ratio.of(lost, own_total * other_total)
}
