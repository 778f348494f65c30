// Counts how many times each key is in the list.
pub fn tally<K: Key + Owned + Copy>(keys: [K]) -> Map<K, Int> {
  var counts = Map<K, Int>()
  for key in keys { counts.increment(key) }
  counts
}

expect tally([5, 3, 5]) == Map.of_pairs([(5, 2), (3, 1)])
