// Why a region that joins a close record with the same sites is still served safely.
part of merging

proof fn nothing_moves_to_itself(list: WeightedList) { claim moves(list, list).top == 0 }

proof fn sizes_tell_sites_apart(a: WeightedList, b: WeightedList) {
  claim a.has_same_sites(b)
    == (a.weights.size == b.weights.size and every site, _ in a.weights { b.has(site) })

  if every site, _ in a.weights { b.has(site) } {
    pigeonhole(a.weights.keys(), site => site, b.weights.keys())
  }

  if a.has_same_sites(b) { pigeonhole(b.weights.keys(), site => site, a.weights.keys()) }
}

proof fn same_sites_sort_alike(a: WeightedList, b: WeightedList) {
  claim if a.has_same_sites(b) { a.weights.keys().sorted() == b.weights.keys().sorted() }

  if a.has_same_sites(b) {
    prove every site in a.weights.keys().sorted() {
      a.has(site) and b.weights.keys().has(site) and b.weights.keys().sorted().has(site)
    }

    prove every site in b.weights.keys().sorted() {
      b.has(site) and a.weights.keys().has(site) and a.weights.keys().sorted().has(site)
    }

    same_members_sorted(a.weights.keys().sorted(), b.weights.keys().sorted(), (x, y) => x < y)
  }
}

// The order of a list's Map doesn't matter.
proof fn equal_lists_move_alike(a: WeightedList, b: WeightedList, other: WeightedList) {
  require a == b
  claim moves(a, other) == moves(b, other)

  permutation_of_equal_maps(a.weights, b.weights)
}

pub proof fn merged_record_nearly_suits(
  record: Record,
  separate: [Record],
  old_policy: Policy,
  limit: Weight,
  tolerance: Percent,
) {
  require is_merged_from(record, separate, tolerance)
  require every own in separate {
    suits_its_regions(own, old_policy, limit) and own.is_converted_from(old_policy)
  }

  claim nearly_suits_its_regions(record, old_policy, limit, tolerance)
  claim record.is_converted_from(old_policy)

  prove every own in separate {
    every region in own.regions {
      if own.lists.has_same_sites(record.lists) and are_close(own.lists, record.lists, tolerance) {
        is_safe(record.lists, old_policy, region)
          and if flatten(old_policy, old_policy.path(region), limit) returns alone {
            are_close(alone, record.lists, tolerance)
          }
      }
    }
  } by {
    if flatten(old_policy, old_policy.path(region), limit) returns alone {
      // The lists that the region would get alone equal those of the record that it was in.
      equal_lists_move_alike(own.lists.primary, alone.primary, record.lists.primary)
      equal_lists_move_alike(own.lists.backup, alone.backup, record.lists.backup)
    }

    if own.lists.has_same_sites(record.lists) {
      lists.same_sites_are_as_safe(own.lists, record.lists, old_policy, region)
    }
  }
}
