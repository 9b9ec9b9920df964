// Merges records whose lists are nearly identical, so that there are fewer to maintain.
import ./fraction { Fraction, nat }
import ./lists { Lists, flatten, is_safe }
import ./policy { Policy }
import ./ratio { Ratio }
import ./records { Record }
import ./shares
import ./weights { Weight, WeightedList }

pub type Percent = Decimal(4) where 0 <= it <= 100

const hundred_percent: Percent = 100

// Each record joins the first kept one that it can, or else it's kept. A kept record has its own
// lists, and its regions are in the order of `regions`.
pub fn merge(take separate: List<Record>, regions: Set<Text>, tolerance: Percent) -> List<Record> {
  var kept = List<Record>()
  for record in take separate {
    if kept.find_where(earlier => can_join(record.lists, earlier.lists, tolerance)) is some(at) {
      kept[at].regions.append(take record.regions)
    } else {
      kept.push(record)
    }
  }

  for edit record in kept {
    record.regions.sort_by(region => regions.position(region) else panic("a region is listed"))
  }

  kept
}

fn can_join(own: Lists, other: Lists, tolerance: Percent) -> Bool {
  can_replace(own.primary, other.primary, tolerance)
    and can_replace(own.backup, other.backup, tolerance)
}

// However little traffic it would move, a region mustn't gain a site or lose one.
fn can_replace(own: WeightedList, other: WeightedList, tolerance: Percent) -> Bool {
  allowed = Fraction { numerator: nat(tolerance.units), denominator: nat(hundred_percent.units) }
  own.weights.size == other.weights.size
    and own.weights.all((site, _) => other.has(site))
    and not allowed.is_less_than(shares.moved(own.shares(Set()), other.shares(Set())))
}

// The record's lists are safe for each of its regions, and close to the ones that it would have got
// by itself.
pub spec fn nearly_suits_its_regions(
  record: Record,
  old_policy: Policy,
  limit: Weight,
  tolerance: Percent,
) -> Bool {
  every region in record.regions {
    are_close(flatten(old_policy, region, limit), record.lists, tolerance)
      and is_safe(record.lists, old_policy, region, limit)
  }
}

spec fn are_close(own: Lists, other: Lists, tolerance: Percent) -> Bool {
  allowed = Ratio.of(tolerance.units, 100 * 10_000)
  moves(own.primary, other.primary).is_at_most(allowed)
    and moves(own.backup, other.backup).is_at_most(allowed)
}

// The sum of the shares that the sites lose from one list to the other, with every site healthy.
spec fn moves(own: WeightedList, other: WeightedList) -> Ratio {
  if own.weights.is_empty() != other.weights.is_empty() { return Ratio.of(1, 1) }
  own_total = own.healthy_weight(Set())
  other_total = other.healthy_weight(Set())
  lost = own.weights.entry_list().sum(entry => {
    max(entry.value * other_total - (other.weights.get(entry.key) else 0) * own_total, 0)
  })

  Ratio.of(lost, own_total * other_total)
}
