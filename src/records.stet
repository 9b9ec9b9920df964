// The new service's records. Regions with identical lists share one.
import ./lists { Lists, ListsKey, flatten, is_faithful, is_safe }
import ./policy { Policy, Step, answers, is_path }
import ./weights { Weight }

pub data Record { regions: List<Text>, lists: Lists }

// The policy sends this region nowhere, even with every site healthy.
pub data UnansweredRegion { region: Text }

// Records come in the order of their first regions, and each keeps its regions in the given order.
pub fn convert(old_policy: Policy, regions: [Text], limit: Weight) -> List<Record> {
  claim fails == any region in regions { not answers(old_policy, region, Set()) }
  claim if succeeds {
    every record in result { suits_its_regions(record, old_policy, limit) }
  }

  claim if succeeds {
    every record in result { record.is_converted_from(old_policy) }
  }

  claim if succeeds { lists_differ(result) }

  // No region is lost, repeated or made up.
  claim if succeeds {
    every region: Text { times_listed(result, region) == regions.count_of(region) }
  }

  // Only the first region on each path is flattened, since a great many may share it.
  var records = List<Record>(), keys = Set<ListsKey>(), by_path = Map<List<Step>, Size>()
  for at, region in regions {
    // Each record's key has the same position as the record.
    invariant keys.size == records.size
    invariant every position, record in records { keys.keys()[position] == record.lists.key() }

    // Each region so far has gone into one record.
    invariant every name: Text { times_listed(records, name) == regions[..at].count_of(name) }

    // A path leads to the record with its lists.
    invariant every path, position in by_path {
      position < records.size and records[position].lists == flatten(old_policy, path, limit)
    }

    invariant every path, position in by_path {
      every name: Text {
        if is_path(old_policy, name, path) {
          is_faithful(records[position].lists, old_policy, name, limit)
            and answers(old_policy, name, Set())
        }
      }
    }

    invariant every record in records { suits_its_regions(record, old_policy, limit) }
    invariant every record in records { record.is_converted_from(old_policy) }
    invariant every done in 0..at { answers(old_policy, regions[done], Set()) }

    path = old_policy.path(region)
    if by_path.get(path) is some(same) {
      records[same].regions.push(region)
      continue
    }

    own_lists = flatten(old_policy, path, limit)
    if own_lists.primary.weights.is_empty() { fail UnansweredRegion { region } }

    key = own_lists.key()
    if keys.position(key) is some(same) {
      prove records[same].lists == own_lists by {
        lists.keys_tell_lists_apart(records[same].lists, own_lists)
      }

      prove every name: Text {
        if is_path(old_policy, name, path) {
          is_faithful(records[same].lists, old_policy, name, limit)
        }
      } by {
        if is_path(old_policy, name, path) {
          lists.equal_lists_are_faithful(own_lists, records[same].lists, old_policy, name, limit)
        }
      }

      by_path[path] = same
      records[same].regions.push(region)
    } else {
      // A new key means new lists.
      prove every record in records { record.lists != own_lists } by {
        lists.keys_tell_lists_apart(record.lists, own_lists)
      }

      by_path[path] = records.size
      keys.add(key)
      records.push(Record { regions: [region], lists: own_lists })
    }
  }

  records
}

// Each of the record's regions would have got these very lists by itself, and they keep the rules
// for it.
pub spec fn suits_its_regions(record: Record, old_policy: Policy, limit: Weight) -> Bool {
  every region in record.regions {
    record.lists == flatten(old_policy, old_policy.path(region), limit)
      and is_faithful(record.lists, old_policy, region, limit)
  }
}

// The record isn't empty, and its lists are safe for each of its regions, even after merging.
pub spec fn Record.is_converted_from(self, old_policy: Policy) -> Bool {
  @regions.size > 0
    and not @lists.primary.weights.is_empty()
    and every region in @regions { is_safe(@lists, old_policy, region) }
}

pub spec fn lists_differ(records: [Record]) -> Bool {
  every i in 0..records.size {
    every j in 0..i { records[j].lists != records[i].lists }
  }
}

pub spec fn times_listed(records: [Record], region: Text) -> Int {
  records.sum(record => record.regions.count_of(region))
}
