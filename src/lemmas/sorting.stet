// Why two lists are equal just when their sorted entries are.
part of weights

pub proof fn entries_tell_lists_apart(a: WeightedList, b: WeightedList) {
  claim (a.entries() == b.entries()) == (a == b)

  if a == b { sorted_entries_agree(a, b, a.entries(), b.entries()) }
}

proof fn sorted_entries_agree(a: WeightedList, b: WeightedList, of_a: [Entry], of_b: [Entry]) {
  require a == b, a.is_written_as(of_a), b.is_written_as(of_b)
  require every at in 1..of_a.size { of_a[at - 1].site < of_a[at].site }
  require every at in 1..of_b.size { of_b[at - 1].site < of_b[at].site }
  claim of_a == of_b

  prove every entry in of_a { b.weights.get(entry.site) == entry.weight }
  prove every entry in of_b { a.weights.get(entry.site) == entry.weight }

  same_members_sorted(of_a, of_b, (x, y) => x.site < y.site)
}
