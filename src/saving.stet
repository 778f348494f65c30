// How a Tracker is written, in JSON or in bytes. loading.stet reads it back.
part of tracker

// The count and each label's number are written out, so that a file that has lost an entry is
// refused. Otherwise its labels would shift, or be given out again.
pub data Saved<Item: Owned> {
  run_count: Size,
  label_count: Int,
  labels: List<SavedLabel<Item>>,
  links: List<Link>,
}

pub Saved<Item: Owned + Json> is Json { is_saved = true }
pub Saved<Item: Owned + Bytes<For>> is Bytes

pub data SavedLabel<Item: Owned> {
  label: Label,
  first_run: Int,
  retired_in: Int?,
  members: List<Item>,
  rests: List<Rest> = [],
  // A resting label's last members. They're kept apart from `members`, so that a version from
  // before there were rests can't take the label for one that's in use.
  remembered: List<Item> = [],
}

// If no label has ever rested, the JSON is just as those versions wrote it.
pub SavedLabel<Item: Owned + Json> is Json { omits_defaults = true }

pub Tracker<Item: Key + Ordered + Owned + Copy> is StandIn {
  fn stand_in(self) -> Saved<Item> {
    claim is_saved_form(result, self)
    claim is_consistent(result)
    claim never panics

    saved = Saved {
      run_count: @lineage.run_count,
      label_count: @lineage.label_count(),
      labels: saved_labels(@lineage.lives, @labels, @remembered),
      links: @lineage.links_by_run(),
    }

    proof saved_form_is_consistent(saved, self)
    saved
  }

  rejection = "must be a tracker whose labels, members, rests and links agree"

  fn from_stand_in(take saved: Saved<Item>) -> Tracker<Item>? {
    claim if result is some(tracker) { is_saved_form(old saved, tracker) }
    claim never panics
    claim (result is not none) == (is_consistent(old saved) and old saved.run_count <= max_runs)

    read_tracker(saved)
  }
}

// Whether the saved form holds the tracker's runs, labels, members, rests and links, and no others.
pub spec fn is_saved_form<Item: Key + Ordered + Owned + Copy>(
  saved: Saved<Item>,
  tracker: Tracker<Item>,
) -> Bool {
  saved.run_count == tracker.lineage.run_count
    and saved.label_count == tracker.lineage.label_count()
    and lists_spans(saved.labels, tracker.lineage.lives)
    and lists_members(saved.labels, tracker.labels)
    and lists_remembered(saved.labels, tracker.remembered)
    and is_permutation(saved.links, tracker.lineage.links)
}

// Whether the saved form's labels, members, runs and links agree with each other.
pub spec fn is_consistent<Item: Key + Owned + Copy>(saved: Saved<Item>) -> Bool {
  saved.label_count == saved.labels.size
    and entries_fit(saved.labels)
    and remembered_fit(saved.labels)
    and spans_fit(lives_of(saved.labels), saved.run_count)
    and links_fit(saved.links, lives_of(saved.labels), saved.run_count)
    and is_by_run(saved.links)
    and carried_fit(saved.labels, saved.links, saved.run_count)
}

// Whether each label has, or remembers, as many members as its last links carried.
spec fn carried_fit<Item: Owned>(
  entries: [SavedLabel<Item>],
  links: [Link],
  run_count: Int,
) -> Bool {
  every index, entry in entries {
    carried_to(links, run_count, index + 1) <= entry.members.size
      and if is_resting(life_of(entry)) {
        could_have_had(links, went_missing(life_of(entry)), index + 1, entry.remembered.size)
      } else {
        true
      }
  }
}

// Whether the labels count up from 1, just those in use have members, and no item is given
// twice.
spec fn entries_fit<Item: Key + Owned + Copy>(entries: [SavedLabel<Item>]) -> Bool {
  every index, entry in entries {
    Int(entry.label) == index + 1
      and entry.members.is_empty() != has_group(life_of(entry))
      and entry.members.all_distinct(item => item)
      and every earlier in 0..index {
        every item in entry.members { not entries[earlier].members.has(item) }
      }
  }
}

// Whether just the resting labels remember members, and no item is given twice among those that
// went missing in the same run.
spec fn remembered_fit<Item: Key + Owned + Copy>(entries: [SavedLabel<Item>]) -> Bool {
  every index, entry in entries {
    entry.remembered.is_empty() != is_resting(life_of(entry))
      and entry.remembered.all_distinct(item => item)
      and every earlier in 0..index {
        went_missing(life_of(entries[earlier])) != went_missing(life_of(entry))
          or every item in entry.remembered { not entries[earlier].remembered.has(item) }
      }
  }
}

spec fn life_of<Item: Owned>(entry: SavedLabel<Item>) -> Life {
  Life { first_run: entry.first_run, retired_in: entry.retired_in, rests: entry.rests }
}

spec fn lives_of<Item: Owned>(entries: [SavedLabel<Item>]) -> [Life] {
  entries.map(entry => life_of(entry))
}

spec fn lists_spans<Item: Owned>(entries: [SavedLabel<Item>], lives: [Life]) -> Bool {
  entries.size == lives.size and every index, entry in entries {
    Int(entry.label) == index + 1
      and entry.first_run == lives[index].first_run
      and entry.retired_in == lives[index].retired_in
      and entry.rests == lives[index].rests
  }
}

spec fn lists_members<Item: Key + Owned + Copy>(
  entries: [SavedLabel<Item>],
  labels: Map<Item, Label>,
) -> Bool {
  (every entry in entries {
    every item in entry.members { labels.get(item) == entry.label }
  })
    and every item, label in labels {
      1 <= Int(label) <= entries.size and entries[Int(label) - 1].members.has(item)
    }
}

spec fn lists_remembered<Item: Key + Owned + Copy>(
  entries: [SavedLabel<Item>],
  remembered: Map<Label, List<Item>>,
) -> Bool {
  every entry in entries { entry.remembered == (remembered.get(entry.label) else []) }
}

spec fn holds_remembered<Item: Key + Owned + Copy>(
  remembered: Map<Label, List<Item>>,
  entries: [SavedLabel<Item>],
) -> Bool {
  lists_remembered(entries, remembered)
    and every label, members in remembered { 1 <= Int(label) <= entries.size and members.size >= 1 }
}

fn saved_labels<Item: Key + Owned + Copy>(
  lives: [Life],
  labels: Map<Item, Label>,
  remembered: Map<Label, List<Item>>,
) -> List<SavedLabel<Item>> {
  claim lists_spans(result, lives) and lists_members(result, labels)
  claim lists_remembered(result, remembered)
  claim every entry in result { entry.members.all_distinct(item => item) }

  var entries = List<SavedLabel<Item>>()
  for index, life in lives {
    entries.push(SavedLabel {
      label: Label(index + 1),
      first_run: life.first_run,
      retired_in: life.retired_in,
      members: [],
      rests: life.rests,
      remembered: remembered.get(Label(index + 1)) else [],
    })
  }

  for item, label in labels {
    invariant every entry in entries {
      every it in entry.members { labels.get(it) == entry.label and not _rest.has(it) }
    }

    entries[Int(label) - 1].members.push(item)
  }

  entries
}

// Every link, in the order of their runs.
fn Lineage.links_by_run(self) -> List<Link> {
  claim is_permutation(result, @links)
  claim is_by_run(result)

  var links = List<Link>()
  for index, life in @lives {
    invariant every link: Link {
      links.count_of(link) == if 1 <= Int(link.from) <= index { @links.count_of(link) } else { 0 }
    }

    links.extend(life.children)
  }

  links.sort_by_int(link => link.run)
  links
}
