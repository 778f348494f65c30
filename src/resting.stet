// The members that resting labels remember, and the terms for the claims about them.
part of tracker

// Forgets the members of the labels that no longer rest, and adds those of the ones that began to.
fn update_remembered<Item: Key + Owned + Copy>(
  edit remembered: Map<Label, List<Item>>,
  before: Map<Item, Label>,
  lineage: Lineage,
  began_resting: [Label],
) {
  proved require every label in began_resting {
    is_used(before, label) and not remembered.has(label)
  }

  claim remembers_last(remembered, old remembered, before)
  claim every label in began_resting {
    remembered.get(label) is some(members) and members.size >= 1
  }

  claim every label: Label {
    remembered.has(label)
      == (began_resting.has(label)
        or ((old remembered).has(label)
          and lineage.lives.get(Int(label) - 1) is some(life)
          and is_resting(life)))
  }

  remembered.retain((label, _) => lineage.status(label) == :resting)
  remember(edit remembered, before, began_resting)
}

// Adds the members that these labels had.
fn remember<Item: Key + Owned + Copy>(
  edit remembered: Map<Label, List<Item>>,
  before: Map<Item, Label>,
  labels: [Label],
) {
  proved require every label in labels { is_used(before, label) and not remembered.has(label) }
  claim every label: Label {
    if labels.has(label) {
      remembered.get(label) is some(members)
        and members.size >= 1
        and are_members(members, before, label)
    } else {
      remembered.get(label) == (old remembered).get(label)
    }
  }

  if labels.is_empty() { return }
  wanted = Set.of(labels)
  for item, label in before {
    invariant every it: Label {
      wanted.has(it) or remembered.get(it) == (old remembered).get(it)
    }

    invariant every it, members in remembered {
      if wanted.has(it) {
        members.all_distinct(member => member)
          and every member in members { before.get(member) == it and not _rest.has(member) }
      }
    }

    invariant every member, it in before {
      if wanted.has(it) and not _rest.has(member) {
        remembered.get(it) is some(members) and members.has(member)
      }
    }

    if wanted.has(label) { remembered.get_or_insert(label, []).push(item) }
  }
}

// Whether the label is resting, has so far missed no more runs than the allowance, and the group
// has the required shares of its last members.
pub spec fn may_return<Item: Key + Ordered + Owned + Copy, Group: Key + Owned + Copy>(
  tracker: Tracker<Item>,
  today: Map<Item, Group>,
  label: Label,
  group: Group,
  options: Options,
) -> Bool {
  members = tracker.remembered.get(label) else return false
  life = tracker.lineage.lives.get(Int(label) - 1) else return false
  missed_by(life, tracker.lineage.run_count) <= options.allowance
    and qualifies_again(members, today, group, options)
}

// Whether each group's label is brand new, or else passes or returns to it with the required
// shares.
spec fn are_earned<Item: Key + Ordered + Owned + Copy, Group: Key + Owned + Copy>(
  labels: Map<Group, Label>,
  tracker: Tracker<Item>,
  today: Map<Item, Group>,
  options: Options,
) -> Bool {
  every group, label in labels {
    if is_used(tracker.labels, label) {
      qualifies(tracker.labels, today, label, group, options)
    } else {
      Int(label) > tracker.lineage.lives.size or may_return(tracker, today, label, group, options)
    }
  }
}

// Whether each group that a resting label may return to has an old label, unless another group took
// that one.
spec fn returns_if_free<Item: Key + Ordered + Owned + Copy, Group: Key + Owned + Copy>(
  labels: Map<Group, Label>,
  tracker: Tracker<Item>,
  today: Map<Item, Group>,
  options: Options,
) -> Bool {
  every label, _ in tracker.remembered {
    every group, given in labels {
      if may_return(tracker, today, label, group, options) {
        Int(given) <= tracker.lineage.lives.size or is_used(labels, label)
      }
    }
  }
}

// A resting label's last members. Any other label has none.
pub spec fn last_members<Item: Key + Ordered + Owned + Copy>(
  tracker: Tracker<Item>,
  label: Label,
) -> [Item] {
  tracker.remembered.get(label) else []
}

// Whether just the resting labels remember members, and none has an item twice.
spec fn remembers_resting<Item: Key + Owned + Copy>(
  remembered: Map<Label, List<Item>>,
  lives: [Life],
) -> Bool {
  (every label, members in remembered {
    1 <= Int(label) <= lives.size and members.size >= 1 and members.all_distinct(item => item)
  }) and every index, life in lives { is_resting(life) == remembered.has(Label(index + 1)) }
}

// The run in which the resting label went missing.
spec fn missing_since(lives: [Life], label: Label) -> Int {
  if lives.get(Int(label) - 1) is some(life) { went_missing(life) } else { 0 }
}

// Whether labels that went missing in the same run have no member in common.
spec fn remembered_apart<Item: Key + Owned + Copy>(
  remembered: Map<Label, List<Item>>,
  lives: [Life],
) -> Bool {
  every a, members in remembered {
    every b, others in remembered {
      if a != b and missing_since(lives, a) == missing_since(lives, b) {
        every item in members { not others.has(item) }
      }
    }
  }
}

// Whether each label remembers as many members as its last links carried.
spec fn remembers_carried<Item: Key + Owned + Copy>(
  remembered: Map<Label, List<Item>>,
  lives: [Life],
  links: [Link],
) -> Bool {
  every label, members in remembered {
    could_have_had(links, missing_since(lives, label), Int(label), members.size)
  }
}

// Whether each label remembers what it did before this run, or else the members that it had then.
spec fn remembers_last<Item: Key + Owned + Copy>(
  remembered: Map<Label, List<Item>>,
  earlier: Map<Label, List<Item>>,
  before: Map<Item, Label>,
) -> Bool {
  every label, members in remembered {
    if earlier.has(label) { members == earlier[label] } else { are_members(members, before, label) }
  }
}

// Whether these are just the labels that began to rest, returned and were retired, each in order.
spec fn lists_turnover<Item: Key + Ordered + Owned + Copy>(
  began_resting: [Label],
  returned: [Label],
  retired: [Label],
  earlier: Tracker<Item>,
  tracker: Tracker<Item>,
) -> Bool {
  is_rising(began_resting)
    and is_rising(returned)
    and is_rising(retired)
    and (every label: Label {
      began_resting.has(label) == (is_used(earlier.labels, label) and tracker.remembered.has(label))
    })
    and (every label: Label {
      returned.has(label) == (earlier.remembered.has(label) and is_used(tracker.labels, label))
    })
    and every label: Label {
      retired.has(label)
        == ((is_used(earlier.labels, label) or earlier.remembered.has(label))
          and not (is_used(tracker.labels, label) or tracker.remembered.has(label)))
    }
}
