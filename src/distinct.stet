// Keeps one copy of each different pair of lists, and finds it again quickly.
import ./lists { Lists }
import ./weights { Entry }

// The items are in the order that they were added, and each one's key has the same position.
pub type DistinctLists { pub readonly items: List<Lists>, keys: Set<ListsKey> }
  claim are_distinct(@items)
  claim @keys.size == @items.size, every at, item in @items { @keys.keys()[at] == key_of(item) }

pub spec fn are_distinct(items: [Lists]) -> Bool {
  every i in 0..items.size {
    every j in 0..i { items[j] != items[i] }
  }
}

pub fn DistinctLists.new() -> DistinctLists { DistinctLists { items: [], keys: Set() } }

// Returns the position of these lists, which are added unless equal ones are there already.
pub fn DistinctLists.add(edit self, take added: Lists) -> Size {
  claim result <= old @items.size, @items.size == max(old @items.size, result + 1)
  claim @items[result] == old added, every at, item in old @items { identical(@items[at], item) }

  key = key_of(added)
  prove every item in @items { (key_of(item) == key) == (item == added) } by {
    keys_tell_lists_apart(item, added)
  }

  if @keys.position(key) is some(at) { return at }
  @keys.add(key)
  @items.push(added)
  @items.size - 1
}

pub fn DistinctLists.into_items(take self) -> List<Lists> { take @items }

// Stands for the lists in a Set, whose members can't hold Maps.
data ListsKey { primary: List<Entry>, backup: List<Entry> }

fn key_of(given: Lists) -> ListsKey {
  ListsKey { primary: given.primary.entries(), backup: given.backup.entries() }
}

proof fn keys_tell_lists_apart(a: Lists, b: Lists) {
  claim (key_of(a) == key_of(b)) == (a == b)

  // Each list's entries are sorted, so they don't depend on its Map's order.
  weights.entries_tell_lists_apart(a.primary, b.primary)
  weights.entries_tell_lists_apart(a.backup, b.backup)
}
