import ./fraction { Fraction, nat }
import ./shares
import ./weights { Weight }

// Reads a list as the report prints it, such as "a=7 b=3".
fn list_of(text: Str) -> WeightedList {
  var weights = Map<Text, Weight>()
  for word in text.words() {
    (site, some(digits)) = word.cut('=') else panic("a site has a weight")
    weights[site] = digits.to_int() else panic("a weight is a number")
  }

  WeightedList { weights }
}

// The backup list follows a slash.
fn lists_of(text: Str) -> Lists {
  (primary, backup) = text.cut('/')
  Lists { primary: list_of(primary), backup: list_of(backup else "") }
}

// Gives the lists to the regions 0, 1 and so on, and says which of them end up together.
fn merged(given: [Str], tolerance: Percent) -> Text {
  regions = List.filled_by(given.size, at => "{at}")
  separate =
    List.filled_by(given.size, at => Record { regions: [regions[at]], lists: lists_of(given[at]) })

  merge(separate, Set.of(regions), tolerance).map(record => record.regions.join("+")).join(" ")
}

expect merged([], 5) == ""

test "the tolerance is exact, and includes its own value" {
  expect merged(["a=7 b=3", "b=1 a=3"], 5) == "0+1"
  expect merged(["a=7 b=3", "b=1 a=3"], 4.9999) == "0 1"
  expect merged(["a=1 b=1", "a=2 b=1"], 16.6667) == "0+1"
  expect merged(["a=1 b=1", "a=2 b=1"], 16.6666) == "0 1"
  expect merged(["a=1 b=1", "a=2 b=2", "a=1000 b=999"], 0) == "0+1 2"
}

test "what moves is added up over the sites" {
  expect merged(["a=1 b=1 c=1 d=1", "a=3 b=3 c=2 d=2"], 9.9999) == "0 1"
  expect merged(["a=1 b=1 c=1 d=1", "a=3 b=3 c=2 d=2"], 10) == "0+1"
}

test "each list has the whole tolerance, and both have to be close" {
  expect merged(["a=1 b=1 / c=1 d=1", "a=3 b=2 / c=3 d=2"], 10) == "0+1"
  expect merged(["a=1 b=1 / c=1 d=1", "a=1 b=1 / c=4 d=1"], 10) == "0 1"
  expect merged(["a=1 b=1 / c=1 d=1", "a=4 b=1 / c=1 d=1"], 10) == "0 1"
}

test "a record joins the first that would do, and not the closest" {
  expect merged(["a=52 b=48", "a=60 b=40", "a=57 b=43"], 5) == "0+2 1"
}

test "a record that was merged away can't be joined" {
  expect merged(["a=52 b=48", "a=56 b=44", "a=60 b=40"], 5) == "0+1 2"
}

test "records whose sites differ stay apart, however close they are" {
  (first, second) = each(
    ("a=1000", "a=1000 b=1"),
    ("a=1000 b=1", "a=1000 c=1"),
    ("a=1000 / b=1", "a=1000 b=1"),
    ("a=1 / b=1", "b=1 / a=1"),
    ("a=1", "a=1 / b=1"),
    ("a=1 / b=1000", "a=1 / b=1000 c=1"),
    ("a=1 / b=1000 c=1", "a=1 / b=1000 d=1"),
  )

  expect merged([first, second], 100) == "0 1"
  expect merged([second, first], 100) == "0 1"
}

test "the earlier record keeps its weights, and its regions are in the policy's order" {
  earlier = Record { regions: ["us", "be"], lists: lists_of("a=13 b=12 / c=1") }
  later = Record { regions: ["nl", "de"], lists: lists_of("a=12 b=13 / c=1") }
  regions: List<Text> = ["us", "nl", "be", "de"]
  expect merge([earlier, later], Set.of(regions), 4) == [Record { regions, lists: earlier.lists }]
}

test "what moves is the report's figure" (pairs: List<(Weight, Weight)>, tolerance: Percent) {
  var own = list_of(""), other = list_of("")
  for at, (weight, other_weight) in pairs {
    own.weights["{at}"] = weight
    other.weights["{at}"] = other_weight
  }

  moved = shares.moved(own.shares(Set()), other.shares(Set()))
  allowed = Fraction { numerator: nat(tolerance.units), denominator: nat(1_000_000) }
  expect can_replace(own, other, tolerance) == not allowed.is_less_than(moved)
}

test "very long lists are compared exactly, and don't overflow" {
  var own = list_of(""), other = list_of("")
  for at in 0..10_000 {
    own.weights["{at}"] = 1000
    other.weights["{at}"] = if at % 2 == 0 { 1000 } else { 600 }
  }

  expect can_replace(own, other, 12.5) and not can_replace(own, other, 12.4999)
}
