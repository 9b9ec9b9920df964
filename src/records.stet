// The new service's records. Regions with identical lists share one.
part lemmas/converting

import ./distinct { DistinctLists, are_distinct }
import ./lists { Lists, flatten, is_faithful, is_safe }
import ./policy { Policy, Step, answers, is_path }
import ./weights { Weight }

pub data Record { regions: List<Text>, lists: Lists }

// The policy sends this region nowhere, even with every site healthy.
pub data UnansweredRegion { region: Text }

// Records come in the order of their first regions, and each keeps its regions in the given order.
pub fn convert(old_policy: Policy, regions: [Text], limit: Weight) -> List<Record> {
  claim fails == any region in regions { not answers(old_policy, region, Set()) }
  claim if succeeds {
    every record in result { suits_its_regions(record, old_policy, limit) }
  }

  claim if succeeds {
    every record in result { record.is_converted_from(old_policy) }
  }

  claim if succeeds { lists_differ(result) }

  // No region is lost, repeated or made up.
  claim if succeeds {
    every region: Text { times_listed(result, region) == regions.count_of(region) }
  }

  Flattened { all_lists, positions } = flatten_regions(old_policy, regions, limit)
  prove every at, region in regions {
    is_faithful(all_lists[positions[at]], old_policy, region, limit)
      and answers(old_policy, region, Set())
  } by {
    own_lists_are_faithful(all_lists[positions[at]], old_policy, region, limit)
  }

  gather(all_lists, regions, positions)
}

// Each different pair of lists, and the position of each region's among them.
data Flattened { all_lists: List<Lists>, positions: List<Size> }

// Only the first region on each path is flattened, since a great many may share it.
fn flatten_regions(old_policy: Policy, regions: [Text], limit: Weight) -> Flattened {
  claim if fails {
    any region in regions { not answers(old_policy, region, Set()) }
  }

  claim if succeeds { result.is_for(old_policy, regions, limit) }

  var found = DistinctLists.new(), by_path = Map<List<Step>, Size>(), positions = List<Size>()
  for at, region in regions {
    invariant positions.size == at
    invariant every position in 0..found.items.size { positions.has(position) }
    invariant every path, position in by_path {
      position < found.items.size and are_for_path(found.items[position], old_policy, path, limit)
    }

    invariant every done, position in positions {
      position < found.items.size
        and are_for_region(found.items[position], old_policy, regions[done], limit)
    }

    path = old_policy.path(region)
    position = by_path.get_or_insert_by(path, () => {
      own = flatten(old_policy, path, limit)
      if own.primary.weights.is_empty() { fail UnansweredRegion { region } }
      found.add(own)
    })

    positions.push(position)
  }

  Flattened { all_lists: found.into_items(), positions }
}

// Makes a record of each pair of lists, with the regions that have its position.
fn gather(take all_lists: List<Lists>, regions: [Text], positions: [Size]) -> List<Record> {
  proved require positions.size == regions.size
  claim result.size == (old all_lists).size
  claim every region: Text { times_listed(result, region) == regions.count_of(region) }
  claim every position, record in result {
    identical(record.lists, (old all_lists)[position])
      and (if positions.has(position) { record.regions.size > 0 })
      and every region in record.regions {
        any at in 0..regions.size { regions[at] == region and positions[at] == position }
      }
  }

  var records = List<Record>()
  for shared in take all_lists { records.push(Record { regions: [], lists: shared }) }
  for at, region in regions { records[positions[at]].regions.push(region) }

  records
}

// Each of the record's regions would have got these very lists by itself, and they keep the rules
// for it.
pub spec fn suits_its_regions(record: Record, old_policy: Policy, limit: Weight) -> Bool {
  every region in record.regions {
    record.lists == flatten(old_policy, old_policy.path(region), limit)
      and is_faithful(record.lists, old_policy, region, limit)
  }
}

// The record isn't empty, and its lists are safe for each of its regions, even after merging.
pub spec fn Record.is_converted_from(self, old_policy: Policy) -> Bool {
  @regions.size > 0
    and not @lists.primary.weights.is_empty()
    and every region in @regions { is_safe(@lists, old_policy, region) }
}

pub spec fn lists_differ(records: [Record]) -> Bool {
  every i in 0..records.size {
    every j in 0..i { records[j].lists != records[i].lists }
  }
}

pub spec fn times_listed(records: [Record], region: Text) -> Int {
  records.sum(record => record.regions.count_of(region))
}
