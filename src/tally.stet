import ./terms { is_used, size_of }

// Counts how many times each key is in the list.
pub fn tally<K: Key + Owned + Copy>(keys: [K]) -> Map<K, Int> {
  claim every key: K {
    (result.get(key) else 0) == keys.count(it => it == key) and result.has(key) == keys.has(key)
  }

  var counts = Map<K, Int>()
  for at, next in keys {
    invariant every key: K {
      (counts.get(key) else 0) == keys[..at].count(it => it == key)
        and counts.has(key) == keys[..at].has(key)
    }

    counts.increment(next)
  }

  counts
}

expect tally([5, 3, 5]) == Map.of_pairs([(5, 2), (3, 1)])

// Counts the items that are in each group, or have each label.
pub fn sizes<Item: Key + Owned + Copy, Name: Key + Owned + Copy>(
  names: Map<Item, Name>,
) -> Map<Name, Int> {
  claim every name, size in result { size == size_of(names, name) }
  claim every name: Name { result.has(name) == is_used(names, name) }

  tally(names.values())
}
