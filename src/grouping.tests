test "rows, lists and a map give the same grouping" {
  expected = Map.of_pairs([(7, 0), (8, 0), (9, 2)])
  expect Grouping.of_rows([(7, 0), (9, 2), (8, 0)]).group_of == expected
  expect Grouping.of_lists([[7, 8], [], [9]]).group_of == expected
  expect Grouping.of_map(expected).group_of == expected
}

test "a repeated row is harmless" { expect Grouping.of_rows([(7, 1), (7, 1)]).group_of.size == 1 }

test "an item can't be in two groups" {
  expect Grouping.of_rows([(7, 1), (7, 2)]) fails InTwoGroups { item: 7, first: 1, second: 2 }
  expect Grouping.of_lists([[7], [8, 7]]) fails InTwoGroups { item: 7, first: 0, second: 1 }
  expect "{InTwoGroups { item: 7, first: 1, second: 2 }}" == "item 7 is in both group 1 and group 2"
}

test "a refused item stays in its first group" {
  var grouping = Grouping<Text, Text>.new()
  grouping.add("ann", "loyal")
  expect grouping.add("ann", "lapsed") fails InTwoGroups { .. }
  expect grouping.group_of.get("ann") == "loyal"
}
