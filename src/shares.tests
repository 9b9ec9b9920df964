import ./samples { shares_of }

fn percent_moved(before: [Int], after: [Int]) -> Int {
  moved(shares_of(before), shares_of(after)).rounded_to_scale(100)
}

expect percent_moved([1, 3], [25, 75]) == 0
expect percent_moved([1, 1], [3, 1]) == 25
expect percent_moved([2, 1, 1], [1, 1, 0]) == 25
expect percent_moved([1, 0], [0, 1]) == 100

test "gaining or losing an answer moves everything" {
  expect percent_moved([1], []) == 100 and percent_moved([], [1]) == 100
  expect percent_moved([], []) == 0
}

test "the traffic moved is half the sum of the differences" (before: [u8; 4], after: [u8; 4]) {
  total_before = before.sum(part => Int(part))
  total_after = after.sum(part => Int(part))
  if total_before == 0 or total_after == 0 { return }
  var differences = 0
  for at in 0..4 {
    differences += (Int(before[at]) * total_after - Int(after[at]) * total_before).abs()
  }

  found = moved(shares_of(before.map(it => Int(it))), shares_of(after.map(it => Int(it))))
  expect found.rounded_to_scale(2 * total_before * total_after) == differences
  expect found.is_zero() == (differences == 0)
}
