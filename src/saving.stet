// How a Tracker is written, in JSON or in bytes.
part of tracker

// The count and each label's number are written out, so that a file that has lost an entry is
// refused. Otherwise its labels would shift, or be given out again.
pub data Saved<Item: Owned> {
  run_count: Size,
  label_count: Int,
  labels: List<SavedLabel<Item>>,
  links: List<Link>,
}

pub Saved<Item: Owned + Json> is Json { is_saved = true }
pub Saved<Item: Owned + Bytes<For>> is Bytes

pub data SavedLabel<Item: Owned> {
  label: Label,
  first_run: Int,
  retired_in: Int?,
  members: List<Item>,
  rests: List<Rest> = [],
  // A resting label's last members. They're kept apart from `members`, so that a version from
  // before there were rests can't take the label for one that's in use.
  remembered: List<Item> = [],
}

// If no label has ever rested, the JSON is just as those versions wrote it.
pub SavedLabel<Item: Owned + Json> is Json { omits_defaults = true }

// The label's life, without its links.
fn SavedLabel.life(self) -> Life {
  claim result == life_of(self)

  Life { first_run: @first_run, retired_in: @retired_in, rests: @rests }
}

pub Tracker<Item: Key + Ordered + Owned + Copy> is StandIn {
  fn stand_in(self) -> Saved<Item> {
    claim is_saved_form(result, self)
    claim is_consistent(result)
    claim never panics

    saved = Saved {
      run_count: @lineage.run_count,
      label_count: @lineage.label_count(),
      labels: saved_labels(@lineage.lives, @labels, @remembered),
      links: @lineage.links_by_run(),
    }

    proof saved_form_is_consistent(saved, self)
    saved
  }

  rejection = "must be a tracker whose labels, members, rests and links agree"

  fn from_stand_in(take saved: Saved<Item>) -> Tracker<Item>? {
    claim if result is some(tracker) { is_saved_form(old saved, tracker) }
    claim never panics
    claim (result is not none) == (is_consistent(old saved) and old saved.run_count <= max_runs)

    if saved.label_count != saved.labels.size { return none }
    labels = try read_labels(saved.labels)
    remembered = try read_remembered(saved.labels)
    lives = saved.labels.map(entry => entry.life())
    lineage = try Lineage.restore(saved.run_count, lives, saved.links)

    for index, entry in saved.labels {
      // The items that the last run carried to a label can't have gone anywhere since.
      if lineage.carried_in(index, saved.run_count) > entry.members.size { return none }

      // A resting label remembers all that were carried to it in its last run, or from it in the
      // next.
      run = lineage.lives[index].resting_since() else continue
      if lineage.carried_in(index, run - 1) > entry.remembered.size { return none }
      if lineage.carried_out(index, run) > entry.remembered.size { return none }
    }

    prove every index, entry in saved.labels {
      entry.members.size == size_of(labels, Label(index + 1))
    } by {
      members_are_counted(entry.members, labels, Label(index + 1))
    }

    prove every index, entry in saved.labels {
      has_group(lineage.lives[index]) == has_group(life_of(entry))
        and is_resting(lineage.lives[index]) == is_resting(life_of(entry))
        and missing_since(lineage.lives, Label(index + 1)) == went_missing(life_of(entry))
    }

    prove every label, members in remembered { members == saved.labels[Int(label) - 1].remembered }
    prove remembered_apart(remembered, lineage.lives)
    Tracker { labels, lineage, remembered }
  }
}

// Whether the saved form holds the tracker's runs, labels, members, rests and links, and no others.
pub spec fn is_saved_form<Item: Key + Ordered + Owned + Copy>(
  saved: Saved<Item>,
  tracker: Tracker<Item>,
) -> Bool {
  saved.run_count == tracker.lineage.run_count
    and saved.label_count == tracker.lineage.label_count()
    and lists_spans(saved.labels, tracker.lineage.lives)
    and lists_members(saved.labels, tracker.labels)
    and lists_remembered(saved.labels, tracker.remembered)
    and is_permutation(saved.links, tracker.lineage.links)
}

// Whether the saved form's labels, members, runs and links agree with each other.
pub spec fn is_consistent<Item: Key + Owned + Copy>(saved: Saved<Item>) -> Bool {
  saved.label_count == saved.labels.size
    and entries_fit(saved.labels)
    and remembered_fit(saved.labels)
    and spans_fit(lives_of(saved.labels), saved.run_count)
    and links_fit(saved.links, lives_of(saved.labels), saved.run_count)
    and is_by_run(saved.links)
    and every index, entry in saved.labels {
      carried_to(saved.links, saved.run_count, index + 1) <= entry.members.size
        and if is_resting(life_of(entry)) {
          could_have_had(
            saved.links,
            went_missing(life_of(entry)),
            index + 1,
            entry.remembered.size,
          )
        } else {
          true
        }
    }
}

// Whether the labels count up from 1, just those in use have members, and no item is given
// twice.
spec fn entries_fit<Item: Key + Owned + Copy>(entries: [SavedLabel<Item>]) -> Bool {
  every index, entry in entries {
    Int(entry.label) == index + 1
      and entry.members.is_empty() != has_group(life_of(entry))
      and entry.members.all_distinct(item => item)
      and every earlier in 0..index {
        every item in entry.members { not entries[earlier].members.has(item) }
      }
  }
}

// Whether just the resting labels remember members, and no item is given twice among those that
// went missing in the same run.
spec fn remembered_fit<Item: Key + Owned + Copy>(entries: [SavedLabel<Item>]) -> Bool {
  every index, entry in entries {
    entry.remembered.is_empty() != is_resting(life_of(entry))
      and entry.remembered.all_distinct(item => item)
      and every earlier in 0..index {
        went_missing(life_of(entries[earlier])) != went_missing(life_of(entry))
          or every item in entry.remembered { not entries[earlier].remembered.has(item) }
      }
  }
}

spec fn life_of<Item: Owned>(entry: SavedLabel<Item>) -> Life {
  Life { first_run: entry.first_run, retired_in: entry.retired_in, rests: entry.rests }
}

spec fn lives_of<Item: Owned>(entries: [SavedLabel<Item>]) -> [Life] {
  entries.map(entry => life_of(entry))
}

spec fn lists_spans<Item: Owned>(entries: [SavedLabel<Item>], lives: [Life]) -> Bool {
  entries.size == lives.size and every index, entry in entries {
    Int(entry.label) == index + 1
      and entry.first_run == lives[index].first_run
      and entry.retired_in == lives[index].retired_in
      and entry.rests == lives[index].rests
  }
}

spec fn lists_members<Item: Key + Owned + Copy>(
  entries: [SavedLabel<Item>],
  labels: Map<Item, Label>,
) -> Bool {
  (every entry in entries {
    every item in entry.members { labels.get(item) == entry.label }
  })
    and every item, label in labels {
      1 <= Int(label) <= entries.size and entries[Int(label) - 1].members.has(item)
    }
}

spec fn lists_remembered<Item: Key + Owned + Copy>(
  entries: [SavedLabel<Item>],
  remembered: Map<Label, List<Item>>,
) -> Bool {
  every entry in entries { entry.remembered == (remembered.get(entry.label) else []) }
}

fn saved_labels<Item: Key + Owned + Copy>(
  lives: [Life],
  labels: Map<Item, Label>,
  remembered: Map<Label, List<Item>>,
) -> List<SavedLabel<Item>> {
  claim lists_spans(result, lives) and lists_members(result, labels)
  claim lists_remembered(result, remembered)
  claim every entry in result { entry.members.all_distinct(item => item) }

  var entries = List<SavedLabel<Item>>()
  for index, life in lives {
    entries.push(SavedLabel {
      label: Label(index + 1),
      first_run: life.first_run,
      retired_in: life.retired_in,
      members: [],
      rests: life.rests,
      remembered: remembered.get(Label(index + 1)) else [],
    })
  }

  for item, label in labels {
    invariant every entry in entries {
      every it in entry.members { labels.get(it) == entry.label and not _rest.has(it) }
    }

    entries[Int(label) - 1].members.push(item)
  }

  entries
}

// Returns each item's label.
fn read_labels<Item: Key + Owned + Copy>(entries: [SavedLabel<Item>]) -> Map<Item, Label>? {
  claim (result is not none) == entries_fit(entries)
  claim if result is some(labels) {
    lists_members(entries, labels) and every index, entry in entries {
      Int(entry.label) == index + 1 and has_group(life_of(entry)) == is_used(labels, entry.label)
    }
  }

  var labels = Map<Item, Label>()
  for index, entry in entries {
    invariant lists_members(entries[..index], labels)

    if Int(entry.label) != index + 1 { return none }
    if entry.members.is_empty() == (entry.life().status() == :in_use) { return none }
    if not add_members(edit labels, entry.members, entry.label) { return none }
  }

  labels
}

// Gives each of the items this label. Returns false if one of them has a label already.
fn add_members<Item: Key + Owned + Copy>(
  edit labels: Map<Item, Label>,
  members: [Item],
  label: Label,
) -> Bool {
  claim result
    == (members.all_distinct(item => item) and every item in members { not (old labels).has(item) })
  claim if result {
    (every item in members { labels.get(item) == label }) and every item: Item {
      members.has(item) or labels.get(item) == (old labels).get(item)
    }
  }

  for at, next in members {
    invariant every item: Item {
      members[..at].has(item) or labels.get(item) == (old labels).get(item)
    }

    if labels.put(next, label) is not none { return false }
  }

  true
}

// Returns each resting label's last members.
fn read_remembered<Item: Key + Owned + Copy>(
  entries: [SavedLabel<Item>],
) -> Map<Label, List<Item>>? {
  proved require every index, entry in entries { Int(entry.label) == index + 1 }
  claim (result is not none) == remembered_fit(entries)
  claim if result is some(found) { holds_remembered(found, entries) }

  var remembered = Map<Label, List<Item>>(), seen = Set<(Int, Item)>()
  for index, entry in entries {
    invariant every key: (Int, Item) {
      seen.has(key) == any it in entries[..index] {
        went_missing(life_of(it)) == key.0 and it.remembered.has(key.1)
      }
    }

    since = entry.life().resting_since()
    if entry.remembered.is_empty() != (since is none) { return none }
    run = since else continue

    // Labels that went missing together had their last members in the same run.
    if not add_seen(edit seen, run, entry.remembered) { return none }
    remembered[entry.label] = entry.remembered
  }

  remembered
}

spec fn holds_remembered<Item: Key + Owned + Copy>(
  remembered: Map<Label, List<Item>>,
  entries: [SavedLabel<Item>],
) -> Bool {
  lists_remembered(entries, remembered)
    and every label, members in remembered { 1 <= Int(label) <= entries.size and members.size >= 1 }
}

// Adds each of the items with this run. Returns false if one of them is there already.
fn add_seen<Item: Key + Owned + Copy>(
  edit seen: Set<(Int, Item)>,
  run: Int,
  members: [Item],
) -> Bool {
  claim result
    == (members.all_distinct(item => item)
      and every item in members { not (old seen).has((run, item)) })
  claim if result {
    every key: (Int, Item) {
      seen.has(key) == ((old seen).has(key) or (key.0 == run and members.has(key.1)))
    }
  }

  for at, next in members {
    invariant every key: (Int, Item) {
      seen.has(key) == ((old seen).has(key) or (key.0 == run and members[..at].has(key.1)))
    }

    if not seen.add((run, next)) { return false }
  }

  true
}
