// Merges records whose lists are nearly identical, so that there are fewer to maintain.
import ./fraction { Fraction, nat }
import ./lists { Lists }
import ./records { Record }
import ./shares
import ./weights { WeightedList }

pub type Percent = Decimal(4) where 0 <= it <= 100

const hundred_percent: Percent = 100

// Each record joins the first kept one that it can, or else it's kept. A kept record has its own
// lists, and its regions are in the order of `regions`.
pub fn merge(take separate: List<Record>, regions: Set<Text>, tolerance: Percent) -> List<Record> {
  var kept = List<Record>()
  for record in take separate {
    if kept.find_where(earlier => can_join(record.lists, earlier.lists, tolerance)) is some(at) {
      kept[at].regions.append(take record.regions)
    } else {
      kept.push(record)
    }
  }

  for edit record in kept {
    record.regions.sort_by(region => regions.position(region) else panic("a region is listed"))
  }

  kept
}

fn can_join(own: Lists, other: Lists, tolerance: Percent) -> Bool {
  can_replace(own.primary, other.primary, tolerance)
    and can_replace(own.backup, other.backup, tolerance)
}

// However little traffic it would move, a region mustn't gain a site or lose one.
fn can_replace(own: WeightedList, other: WeightedList, tolerance: Percent) -> Bool {
  allowed = Fraction { numerator: nat(tolerance.units), denominator: nat(hundred_percent.units) }
  own.weights.size == other.weights.size
    and own.weights.all((site, _) => other.has(site))
    and not allowed.is_less_than(shares.moved(own.shares(Set()), other.shares(Set())))
}
