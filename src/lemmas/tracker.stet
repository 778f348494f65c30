// Steps in the proofs that a run keeps the claims on a Tracker.
part of tracker

// Whether each of these labels is in use, resting or new, and the new ones run up to `highest`.
spec fn could_be_next<Item: Key + Ordered + Owned + Copy>(
  tracker: Tracker<Item>,
  after: Map<Item, Label>,
  highest: Label,
) -> Bool {
  used = tracker.lineage.lives.size
  (every _, label in after {
    label <= highest
      and (Int(label) > used or is_used(tracker.labels, label) or tracker.remembered.has(label))
  }) and every number in used + 1..=Int(highest) { is_used(after, Label(number)) }
}

// The flows to the labels that were chosen are ones that the lineage can record.
proof fn run_could_follow<Item: Key + Ordered + Owned + Copy, Group: Key + Owned + Copy>(
  tracker: Tracker<Item>,
  today: Map<Item, Group>,
  labels: Map<Group, Label>,
  after: Map<Item, Label>,
  flows: [Flow],
  highest: Label,
  options: Options,
) {
  spec used = tracker.lineage.lives.size

  require every group: Group { labels.has(group) == is_used(today, group) }
  require are_earned(labels, tracker, today, options)
  require every _, label in labels {
    label <= highest and every number in used + 1..Int(label) { is_used(labels, Label(number)) }
  }

  require highest == Label(0) or is_used(labels, highest)
  require every item: Item {
    after.get(item) == if today.get(item) is some(group) { labels.get(group) } else { none }
  }

  require accounts_for(flows, tracker.labels, after)
  require every flow in flows { has_right_kind(flow, tracker.labels, after, options) }

  claim could_be_next(tracker, after, highest)
  claim could_follow(flows, tracker.lineage.lives, highest)
  claim flows_match_use(flows, tracker.labels, after)

  prove every _, label in labels { is_used(after, label) }
  prove every _, label in after { is_used(labels, label) }
  prove every number in used + 1..=Int(highest) { is_used(labels, Label(number)) }
  prove could_be_next(tracker, after, highest)
  prove every label: Label {
    flows_from(flows, Int(label)) == is_used(tracker.labels, label)
      and flows_to(flows, Int(label)) == is_used(after, label)
  } by {
    flows_show_use(flows, tracker.labels, after, label)
  }

  flows_follow(tracker, after, flows, highest, options)
}

// Whether the flows come from just the labels that were in use, and go to just those that are.
spec fn flows_match_use<Item: Key + Owned + Copy>(
  flows: [Flow],
  before: Map<Item, Label>,
  after: Map<Item, Label>,
) -> Bool {
  every label: Label {
    flows_from(flows, Int(label)) == is_used(before, label)
      and flows_to(flows, Int(label)) == is_used(after, label)
  }
}

proof fn flows_follow<Item: Key + Ordered + Owned + Copy>(
  tracker: Tracker<Item>,
  after: Map<Item, Label>,
  flows: [Flow],
  highest: Label,
  options: Options,
) {
  require accounts_for(flows, tracker.labels, after), could_be_next(tracker, after, highest)
  require every flow in flows { has_right_kind(flow, tracker.labels, after, options) }
  require flows_match_use(flows, tracker.labels, after)
  claim could_follow(flows, tracker.lineage.lives, highest)

  prove every flow in flows {
    if flow.to is some(to) { is_used(after, to) }
  }
}

// After a run, the new lineage, labels and remembered members keep the claims on a Tracker.
proof fn run_keeps_claims<Item: Key + Ordered + Owned + Copy>(
  earlier: Tracker<Item>,
  lineage: Lineage,
  remembered: Map<Label, List<Item>>,
  after: Map<Item, Label>,
  flows: [Flow],
  highest: Label,
  allowance: Int,
) {
  spec before = earlier.labels
  spec lives = lineage.lives

  require accounts_for(flows, before, after), flows_match_use(flows, before, after)
  require could_be_next(earlier, after, highest),
    could_follow(flows, earlier.lineage.lives, highest)
  require lives.size == max(earlier.lineage.lives.size, Int(highest))
  require gains_run(lineage, earlier.lineage, flows, allowance)
  require adds_carried(lineage.links, earlier.lineage.links, flows, lineage.run_count)
  require remembers_last(remembered, earlier.remembered, before)
  require every _, members in remembered { members.size >= 1 }
  require every label: Label {
    remembered.has(label)
      == ((is_used(before, label) or earlier.remembered.has(label))
        and is_resting(lives[Int(label) - 1]))
  }

  claim every index, life in lives { has_group(life) == is_used(after, Label(index + 1)) }
  claim remembers_resting(remembered, lives)
  claim remembered_apart(remembered, lives)
  claim remembers_carried(remembered, lives, lineage.links)
  claim every index, _ in lives {
    carried_to(lineage.links, lineage.run_count, index + 1) <= size_of(after, Label(index + 1))
  } by {
    inflow_is_size(flows, before, after, Label(index + 1))
  }

  statuses_go_on(lives, earlier.lineage.lives, before, after, flows, lineage.run_count, allowance)
  prove remembers_resting(remembered, lives)
  still_apart(earlier, remembered, lives)
  prove every label, members in remembered {
    could_have_had(lineage.links, missing_since(lives, label), Int(label), members.size)
  } by {
    if not earlier.remembered.has(label) {
      members_are_counted(members, before, label)
      outflow_is_within_size(flows, before, after, label)
    }
  }
}

// Whether just the labels in `after` have groups, and each resting one has just lost its group or
// else was resting already.
spec fn statuses_follow<Item: Key + Owned + Copy>(
  lives: [Life],
  earlier: [Life],
  before: Map<Item, Label>,
  after: Map<Item, Label>,
  run: Int,
) -> Bool {
  every index, life in lives {
    has_group(life) == is_used(after, Label(index + 1))
      and if not is_resting(life) {
        true
      } else if is_used(before, Label(index + 1)) {
        went_missing(life) == run
      } else {
        index < earlier.size
          and is_resting(earlier[index])
          and went_missing(life) == went_missing(earlier[index])
          and 1 < went_missing(life) < run
      }
  }
}

proof fn statuses_go_on<Item: Key + Owned + Copy>(
  lives: [Life],
  earlier: [Life],
  before: Map<Item, Label>,
  after: Map<Item, Label>,
  flows: [Flow],
  run: Size,
  allowance: Int,
) {
  require spans_fit(earlier, run - 1), all_go_on(lives, earlier, flows, run, allowance)
  require every index, life in earlier {
    has_group(life) == is_used(before, Label(index + 1))
      and flows_to(flows, index + 1) == is_used(after, Label(index + 1))
      and (life.retired_in is none or not flows_to(flows, index + 1))
  }

  require every index in earlier.size..lives.size { is_used(after, Label(index + 1)) }
  claim statuses_follow(lives, earlier, before, after, run)
}

// Whether each resting label went missing when the earlier tracker says, or else in the next run.
spec fn rests_follow<Item: Key + Ordered + Owned + Copy>(
  remembered: Map<Label, List<Item>>,
  lives: [Life],
  earlier: Tracker<Item>,
) -> Bool {
  run = earlier.lineage.run_count + 1
  every label, _ in remembered {
    if earlier.remembered.has(label) {
      missing_since(lives, label) == missing_since(earlier.lineage.lives, label)
        and 1 < missing_since(lives, label) < run
    } else {
      missing_since(lives, label) == run
    }
  }
}

// Labels that went missing together were either apart already, or had different groups last run.
proof fn still_apart<Item: Key + Ordered + Owned + Copy>(
  earlier: Tracker<Item>,
  remembered: Map<Label, List<Item>>,
  lives: [Life],
) {
  require remembers_last(remembered, earlier.remembered, earlier.labels)
  require rests_follow(remembered, lives, earlier)
  claim remembered_apart(remembered, lives)
}

proof fn members_are_counted<Item: Key + Owned + Copy>(
  members: [Item],
  labels: Map<Item, Label>,
  label: Label,
) {
  require are_members(members, labels, label)
  claim members.size == size_of(labels, label)

  labeled = labels.entry_list().filter(entry => entry.value == label)
  pigeonhole(labeled, entry => entry.key, members)
  pigeonhole(members, item => item, labeled.map(entry => entry.key))
}
