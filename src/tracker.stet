// Carries labels from one run to the next.
part saving

import bytes { Bytes }
import json { Json }
import ./flows { find_flows }
import ./grouping { Grouping }
import ./label { Label }
import ./lineage { Life, Lineage, Link }
import ./matching { choose_labels }
import ./options { Options }
import ./report { Report, make_report }

pub type Tracker<Item: Key + Ordered + Owned + Copy> {
  // Each item's label as of the last run.
  pub readonly labels: Map<Item, Label>,
  pub readonly lineage: Lineage,
}

pub fn Tracker.new() -> Tracker<Item> { Tracker { labels: Map(), lineage: Lineage.new() } }

// Compares today's groups with the last run's, and makes them the last run. On the first run every
// group appears.
pub fn Tracker.advance<Item: Key + Ordered + Owned + Copy, Group: Key + Owned + Copy>(
  edit self,
  today: Grouping<Item, Group>,
  options: Options = Options {},
) -> Report<Item, Group> {
  first_unused = Label(@lineage.label_count() + 1)
  labels = choose_labels(@labels, today.group_of, first_unused, options)
  after = relabeled(today.group_of, labels)
  flows = find_flows(@labels, after, options.link_share)
  @lineage.record(labels.count((_, label) => label >= first_unused), flows)
  report = make_report(@labels, after, labels, flows)
  @labels = after
  report
}

fn relabeled<Item: Key + Owned + Copy, Group: Key + Owned>(
  group_of: Map<Item, Group>,
  labels: Map<Group, Label>,
) -> Map<Item, Label> {
  var after = Map<Item, Label>()
  after.reserve(group_of.size)
  for item, group in group_of { after[item] = labels[group] }
  after
}
