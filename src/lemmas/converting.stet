// Why a region may take the lists that were worked out for another.
part of records

// The lists equal the ones that flattening gives for this path, which has an answer.
spec fn are_for_path(given: Lists, old_policy: Policy, path: [Step], limit: Weight) -> Bool {
  flatten(old_policy, path, limit) returns _
    and given == flatten(old_policy, path, limit)
    and not given.primary.weights.is_empty()
}

spec fn are_for_region(given: Lists, old_policy: Policy, region: Str, limit: Weight) -> Bool {
  old_policy.path(region) returns _
    and are_for_path(given, old_policy, old_policy.path(region), limit)
}

// Each region has its own lists, and each pair of lists is some region's.
spec fn Flattened.is_for(self, old_policy: Policy, regions: [Text], limit: Weight) -> Bool {
  are_distinct(@all_lists)
    and @positions.size == regions.size
    and (every position in 0..@all_lists.size { @positions.has(position) })
    and every at, position in @positions {
      position < @all_lists.size
        and are_for_region(@all_lists[position], old_policy, regions[at], limit)
    }
}

proof fn own_lists_are_faithful(given: Lists, old_policy: Policy, region: Str, limit: Weight) {
  require are_for_region(given, old_policy, region, limit)
  claim is_faithful(given, old_policy, region, limit), answers(old_policy, region, Set())

  own = flatten(old_policy, old_policy.path(region), limit)
  lists.equal_lists_are_faithful(own, given, old_policy, region, limit)
}
