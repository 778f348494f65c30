// The terms that the laws in proved.stet are written in.
part of proved

// Whether both have the same items, and any two items are together in both or in neither.
spec fn same_groups(before: Map<Text, Label>, today: Map<Text, Int>) -> Bool {
  (every item: Text { before.has(item) == today.has(item) }) and every a, group in today {
    every b, other in today { (group == other) == (before.get(a) == before.get(b)) }
  }
}

// Whether the label is retired, or has missed at least this many runs in a row.
spec fn has_missed(tracker: Tracker<Text>, label: Label, count: Int) -> Bool {
  life = tracker.lineage.lives.get(Int(label) - 1) else return false
  life.retired_in is not none or missed_by(life, tracker.lineage.run_count) >= count
}

// Whether the label was given out, and no item has it, and it isn't resting. `retired_means_gone`
// shows that this is what it means to be retired.
spec fn is_gone(tracker: Tracker<Text>, label: Label) -> Bool {
  Int(label) <= tracker.lineage.label_count()
    and not is_used(tracker.labels, label)
    and last_members(tracker, label).size == 0
}

// Whether some item was with this one in one run, and is in the other run but not with it.
spec fn has_other_company(one: Map<Text, Label>, other: Map<Text, Label>, item: Text) -> Bool {
  any companion, label in one {
    one.get(item) == label and other.has(companion) and other.get(companion) != other.get(item)
  }
}

// Whether fewer than `least` items, this one among them, left some of their old group for some of
// another, and either group carries on.
spec fn is_stray(
  before: Map<Text, Label>,
  after: Map<Text, Label>,
  item: Text,
  least: Int,
) -> Bool {
  from = before.get(item) else return false
  to = after.get(item) else return false
  from != to
    and items_between(before, after, from, to) < least
    and has_other_company(before, after, item)
    and has_other_company(after, before, item)
    and (is_used(after, from) or is_used(before, to))
}
