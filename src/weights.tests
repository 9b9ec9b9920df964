import ./samples { SmallLimit, shares_of }

type SmallPart = Int where 1 <= it <= 30
type Part = Int where 1 <= it <= 1_000_000

fn weights_for(parts: [Int], limit: Weight = 20) -> List<Int> {
  approximate(shares_of(parts), limit).weights.map((_, weight) => Int(weight))
}

expect weights_for([]).is_empty()
expect weights_for([100]) == [1]
expect weights_for([70, 30]) == [7, 3]
expect weights_for([95, 5]) == [19, 1]
expect weights_for([3333, 3333, 3334]) == [1, 1, 1]
expect weights_for([618, 382]) == [13, 8]
expect weights_for([618, 382], limit: 5) == [5, 3]
expect weights_for([90, 9, 1], limit: 1) == [1, 1, 1]
expect weights_for([999, 1], limit: 1000) == [999, 1]

test "a tiny share keeps a weight of one, and is made as small as the limit allows" {
  expect weights_for([999_999, 1]) == [20, 1]
}

test "shares that fit the limit come back exactly" (parts: [SmallPart; 4], scale: Part) {
  divisor = parts[0].gcd(parts[1]).gcd(parts[2]).gcd(parts[3])
  expect weights_for(parts.map(part => part * scale), 30) == parts.map(part => part / divisor)
}

test "a larger share never gets a smaller weight" (parts: [Part; 4], limit: SmallLimit) {
  weights = weights_for(parts.map(part => Int(part)), limit)
  for i in 0..4 {
    for j in 0..4 {
      if parts[i] >= parts[j] { expect weights[i] >= weights[j] }
    }
  }
}

test "weights are in lowest terms" (parts: [Part; 3], limit: SmallLimit) {
  weights = weights_for(parts.map(part => Int(part)), limit)
  expect weights[0].gcd(weights[1]).gcd(weights[2]) == 1
}

test "no pair of weights suits two sites better" (a: Part, b: Part, limit: SmallLimit) {
  exact = shares_of([a, b])
  found = shares.moved(exact, shares_of(weights_for([a, b], limit)))
  for x in 1..=limit {
    for y in 1..=limit {
      expect not shares.moved(exact, shares_of([x, y])).is_less_than(found)
    }
  }
}
