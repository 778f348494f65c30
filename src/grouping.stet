// One run's input: which group each item is in.

// The groups' names only have to tell them apart within this grouping.
pub type Grouping<Item: Key + Owned + Copy, Group: Key + Owned + Copy> {
  pub readonly group_of: Map<Item, Group>,
}

// The same item was put in two different groups.
pub data InTwoGroups<Item: Owned, Group: Owned> { item: Item, first: Group, second: Group }

pub InTwoGroups<Item: Owned + Shown, Group: Owned + Shown> is Shown {
  fn text(self) -> Text { "item {@item} is in both group {@first} and group {@second}" }
}

pub fn Grouping.new() -> Grouping<Item, Group> { Grouping { group_of: Map() } }

pub fn Grouping.of_map(take group_of: Map<Item, Group>) -> Grouping<Item, Group> {
  claim result.group_of == old group_of

  Grouping { group_of }
}

// Makes a grouping from rows of an item and its group.
pub fn Grouping.of_rows(rows: [(Item, Group)]) -> Grouping<Item, Group>
    fails InTwoGroups<Item, Group> {
  claim fails == any a in rows {
    any b in rows { a.0 == b.0 and a.1 != b.1 }
  }

  claim if succeeds {
    (every row in rows { result.group_of.get(row.0) == row.1 })
      and every item, group in result.group_of { rows.has((item, group)) }
  }

  var grouping = Grouping<Item, Group>.new()
  for at, (item, group) in rows {
    invariant every row in rows[..at] { grouping.group_of.get(row.0) == row.1 }
    invariant every it, name in grouping.group_of { rows[..at].has((it, name)) }

    grouping.add(item, group)
  }

  grouping
}

// Makes a grouping from a list of each group's members. A group is named by its position in the
// list. One that has no members is no group at all, and gets no label.
pub fn Grouping.of_lists<Item: Key + Owned + Copy>(groups: [List<Item>]) -> Grouping<Item, Int>
    fails InTwoGroups<Item, Int> {
  claim fails == any j in 0..groups.size {
    any i in 0..j { groups[j].any(item => groups[i].has(item)) }
  }

  claim if succeeds {
    (every position, members in groups {
      every item in members { result.group_of.get(item) == position }
    })
      and every item, position in result.group_of {
        0 <= position < groups.size and groups[position].has(item)
      }
  }

  var grouping = Grouping<Item, Int>.new()
  for position, members in groups {
    invariant every i in 0..position {
      every it in groups[i] { grouping.group_of.get(it) == i }
    }

    invariant every it, i in grouping.group_of { 0 <= i < position and groups[i].has(it) }

    for at, item in members {
      invariant every i in 0..position {
        every it in groups[i] { grouping.group_of.get(it) == i }
      }

      invariant every it in members[..at] { grouping.group_of.get(it) == position }
      invariant every it, i in grouping.group_of { 0 <= i <= position and groups[i].has(it) }

      grouping.add(item, position)
    }
  }

  grouping
}

// Puts an item in a group. Repeating a row is harmless, but an item that's in another group is
// refused, since keeping either one would make the results depend on the order of the rows.
pub fn Grouping.add(edit self, item: Item, group: Group) fails InTwoGroups<Item, Group> {
  claim fails == ((old @group_of).get(item) is some(first) and first != group)
  claim if succeeds { @group_of.get(item) == group } else { identical(self, old self) }
  claim every other: Item {
    other == item or @group_of.get(other) == (old @group_of).get(other)
  }

  first = @group_of.get_or_insert(item, group)
  if first != group { fail InTwoGroups { item, first, second: group } }
}
