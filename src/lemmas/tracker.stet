// Steps in the proofs that a run keeps the claims on a Tracker.
part of tracker

// Whether each of these labels is in use, resting or new, and the new ones run up to `highest`.
spec fn could_be_next<Item: Key + Ordered + Owned + Copy>(
  tracker: Tracker<Item>,
  after: Map<Item, Label>,
  highest: Label,
) -> Bool {
  used = tracker.lineage.lives.size
  (every _, label in after {
    label <= highest
      and (Int(label) > used or is_used(tracker.labels, label) or tracker.remembered.has(label))
  }) and every number in used + 1..=Int(highest) { is_used(after, Label(number)) }
}

proof fn flows_follow<Item: Key + Ordered + Owned + Copy>(
  tracker: Tracker<Item>,
  after: Map<Item, Label>,
  flows: [Flow],
  highest: Label,
  options: Options,
) {
  require accounts_for(flows, tracker.labels, after), could_be_next(tracker, after, highest)
  require every flow in flows { has_right_kind(flow, tracker.labels, after, options) }
  require every label: Label {
    flows_from(flows, Int(label)) == is_used(tracker.labels, label)
      and flows_to(flows, Int(label)) == is_used(after, label)
  }

  claim could_follow(flows, tracker.lineage.lives, highest)

  prove every flow in flows {
    if flow.to is some(to) { is_used(after, to) }
  }

  prove every index, life in tracker.lineage.lives {
    flows_from(flows, Int(Label(index + 1))) == has_group(life)
      and (life.retired_in is none or not is_used(after, Label(index + 1)))
  }
}

// Whether just the labels in `after` have groups, and each resting one has just lost its group or
// else was resting already.
spec fn statuses_follow<Item: Key + Owned + Copy>(
  lives: [Life],
  earlier: [Life],
  before: Map<Item, Label>,
  after: Map<Item, Label>,
  run: Int,
) -> Bool {
  every index, life in lives {
    has_group(life) == is_used(after, Label(index + 1))
      and if not is_resting(life) {
        true
      } else if is_used(before, Label(index + 1)) {
        went_missing(life) == run
      } else {
        index < earlier.size
          and is_resting(earlier[index])
          and went_missing(life) == went_missing(earlier[index])
          and 1 < went_missing(life) < run
      }
  }
}

proof fn statuses_go_on<Item: Key + Owned + Copy>(
  lives: [Life],
  earlier: [Life],
  before: Map<Item, Label>,
  after: Map<Item, Label>,
  flows: [Flow],
  run: Size,
  allowance: Int,
) {
  require spans_fit(earlier, run - 1), all_go_on(lives, earlier, flows, run, allowance)
  require every index, life in earlier {
    has_group(life) == is_used(before, Label(index + 1))
      and flows_to(flows, index + 1) == is_used(after, Label(index + 1))
      and (life.retired_in is none or not flows_to(flows, index + 1))
  }

  require every index in earlier.size..lives.size { is_used(after, Label(index + 1)) }
  claim statuses_follow(lives, earlier, before, after, run)
}

proof fn still_apart<Item: Key + Ordered + Owned + Copy>(
  earlier: Tracker<Item>,
  remembered: Map<Label, List<Item>>,
  lives: [Life],
  after: Map<Item, Label>,
) {
  spec run = earlier.lineage.run_count + 1

  require statuses_follow(lives, earlier.lineage.lives, earlier.labels, after, run)
  require remembers_resting(remembered, lives),
    remembers_last(remembered, earlier.remembered, earlier.labels)

  claim remembered_apart(remembered, lives)
  claim every label, _ in remembered {
    if earlier.remembered.has(label) {
      missing_since(lives, label) == missing_since(earlier.lineage.lives, label)
        and 1 < missing_since(lives, label) < run
    } else {
      missing_since(lives, label) == run
    }
  }

  prove every label, _ in remembered {
    if earlier.remembered.has(label) {
      missing_since(lives, label) == missing_since(earlier.lineage.lives, label)
        and 1 < missing_since(lives, label) < run
    } else {
      missing_since(lives, label) == run
    }
  }
}

proof fn members_are_counted<Item: Key + Owned + Copy>(
  members: [Item],
  labels: Map<Item, Label>,
  label: Label,
) {
  require are_members(members, labels, label)
  claim members.size == size_of(labels, label)

  labeled = labels.entry_list().filter(entry => entry.value == label)
  pigeonhole(labeled, entry => entry.key, members)
  pigeonhole(members, item => item, labeled.map(entry => entry.key))
}
