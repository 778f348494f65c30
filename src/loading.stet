// Vets a saved form, and turns it back into a Tracker. `read_tracker` calls one function for each
// rule under "Saved trackers" in README.md, and they're in the same order here as there.
part of tracker

// No tracker lives this long, and a damaged count near the type's limit would overflow later.
pub const max_runs = 1 << 48

// Returns none if the saved form breaks a rule.
fn read_tracker<Item: Key + Ordered + Owned + Copy>(saved: Saved<Item>) -> Tracker<Item>? {
  claim if result is some(tracker) { is_saved_form(saved, tracker) }
  claim (result is not none) == (is_consistent(saved) and saved.run_count <= max_runs)

  lives = saved.labels.map(entry => entry.life())
  if not has_labels_in_order(saved) { return none }
  labels = try read_members(saved.labels)
  if not has_possible_runs(lives, saved.run_count) { return none }
  if not lives.all(life => has_possible_rests(life, saved.run_count)) { return none }
  remembered = try read_remembered(saved.labels)
  prove spans_fit(lives, saved.run_count)
  if not has_possible_links(lives, saved.run_count, saved.links) { return none }
  lineage = Lineage.restore(saved.run_count, lives, saved.links)
  if not has_room_for_carried(saved.labels, lineage) { return none }

  proof loaded_parts_agree(saved, labels, lineage, remembered)
  Tracker { labels, lineage, remembered }
}

// The label's life, without its links.
fn SavedLabel.life(self) -> Life {
  claim result == life_of(self)

  Life { first_run: @first_run, retired_in: @retired_in, rests: @rests }
}

// Rebuilds a lineage from its lives, which have no links yet, and its links.
fn Lineage.restore(run_count: Size, take lives: List<Life>, links: [Link]) -> Lineage {
  proved require holds_links(lives, []) and spans_fit(lives, run_count)
  proved require links_fit(links, lives, run_count)
  claim result.run_count == run_count
    and same_spans(result.lives, old lives)
    and result.links == links

  add_links(edit lives, links)
  Lineage { run_count, lives, links: proof_only(links) }
}

// The labels count up from 1, none is missing, and none has a later first run than a higher one.
fn has_labels_in_order<Item: Owned>(saved: Saved<Item>) -> Bool {
  claim result
    == (saved.label_count == saved.labels.size
      and (every index, entry in saved.labels { Int(entry.label) == index + 1 })
      and every index in 1..saved.labels.size {
        saved.labels[index - 1].first_run <= saved.labels[index].first_run
      })

  if saved.label_count != saved.labels.size { return false }
  for index, entry in saved.labels {
    if Int(entry.label) != index + 1 { return false }
    if index > 0 and saved.labels[index - 1].first_run > entry.first_run { return false }
  }

  true
}

// Just the labels in use have members, and no item is a member twice. Returns each item's label.
fn read_members<Item: Key + Owned + Copy>(entries: [SavedLabel<Item>]) -> Map<Item, Label>? {
  proved require every index, entry in entries { Int(entry.label) == index + 1 }
  claim (result is not none) == entries_fit(entries)
  claim if result is some(labels) {
    lists_members(entries, labels)
      and every entry in entries { has_group(life_of(entry)) == is_used(labels, entry.label) }
  }

  var labels = Map<Item, Label>()
  for index, entry in entries {
    invariant lists_members(entries[..index], labels)

    if entry.members.is_empty() == (entry.life().status() == :in_use) { return none }
    if not add_members(edit labels, entry.members, entry.label) { return none }
  }

  labels
}

// Gives each of the items this label. Returns false if one of them has a label already.
fn add_members<Item: Key + Owned + Copy>(
  edit labels: Map<Item, Label>,
  members: [Item],
  label: Label,
) -> Bool {
  claim result
    == (members.all_distinct(item => item) and every item in members { not (old labels).has(item) })
  claim if result {
    (every item in members { labels.get(item) == label }) and every item: Item {
      members.has(item) or labels.get(item) == (old labels).get(item)
    }
  }

  for at, next in members {
    invariant every item: Item {
      members[..at].has(item) or labels.get(item) == (old labels).get(item)
    }

    if labels.put(next, label) is not none { return false }
  }

  true
}

// There are at most `max_runs` runs. Each label began in one of them, and was retired, if at all,
// in a later one.
fn has_possible_runs(lives: [Life], run_count: Size) -> Bool {
  claim result
    == (run_count <= max_runs and every life in lives {
      1 <= life.first_run <= run_count
        and if life.retired_in is some(run) { life.first_run < run <= run_count } else { true }
    })

  if run_count > max_runs { return false }
  for life in lives {
    if not 1 <= life.first_run <= run_count { return false }
    if life.retired_in is some(run) and not life.first_run < run <= run_count { return false }
  }

  true
}

// Each rest begins after a run in which the label was in use, and a return is later still. Both are
// in the file's runs, and before any retirement.
fn has_possible_rests(life: Life, run_count: Size) -> Bool {
  claim result == rests_fit(life.rests, life.first_run, (life.retired_in else run_count + 1) - 1)

  latest = if life.retired_in is some(run) { run - 1 } else { run_count }
  for index, rest in life.rests {
    in_use = if index == 0 {
      life.first_run
    } else {
      life.rests[index - 1].returned_in else return false
    }

    if not in_use < rest.missing_in <= latest { return false }
    if rest.returned_in is some(run) and not rest.missing_in < run <= latest { return false }
  }

  true
}

// Just the resting labels have remembered members. No item is remembered twice by one label, or by
// two that went missing in the same run. Returns each resting label's last members.
fn read_remembered<Item: Key + Owned + Copy>(
  entries: [SavedLabel<Item>],
) -> Map<Label, List<Item>>? {
  proved require every index, entry in entries { Int(entry.label) == index + 1 }
  claim (result is not none) == remembered_fit(entries)
  claim if result is some(found) { holds_remembered(found, entries) }

  var remembered = Map<Label, List<Item>>(), seen = Set<(Int, Item)>()
  for index, entry in entries {
    invariant every key: (Int, Item) {
      seen.has(key) == any it in entries[..index] {
        went_missing(life_of(it)) == key.0 and it.remembered.has(key.1)
      }
    }

    since = entry.life().resting_since()
    if entry.remembered.is_empty() != (since is none) { return none }
    run = since else continue

    // Labels that went missing together had their last members in the same run.
    if not add_seen(edit seen, run, entry.remembered) { return none }
    remembered[entry.label] = entry.remembered
  }

  remembered
}

// Adds each of the items with this run. Returns false if one of them is there already.
fn add_seen<Item: Key + Owned + Copy>(
  edit seen: Set<(Int, Item)>,
  run: Int,
  members: [Item],
) -> Bool {
  claim result
    == (members.all_distinct(item => item)
      and every item in members { not (old seen).has((run, item)) })
  claim if result {
    every key: (Int, Item) {
      seen.has(key) == ((old seen).has(key) or (key.0 == run and members.has(key.1)))
    }
  }

  for at, next in members {
    invariant every key: (Int, Item) {
      seen.has(key) == ((old seen).has(key) or (key.0 == run and members[..at].has(key.1)))
    }

    if not seen.add((run, next)) { return false }
  }

  true
}

// A run could have made each link. They're in the order of their runs, and none is given twice.
fn has_possible_links(lives: [Life], run_count: Size, links: [Link]) -> Bool {
  proved require spans_fit(lives, run_count)
  claim result == (links_fit(links, lives, run_count) and is_by_run(links))

  var last_run = 1, seen = Set<(Int, Label, Label)>()
  for at, link in links {
    invariant last_run == if at == 0 { 1 } else { links[at - 1].run }
    invariant links_fit(links[..at], lives, run_count) and is_by_run(links[..at])
    invariant every it in links[..at] { seen.has((it.run, it.from, it.to)) }
    invariant every key in seen {
      any it in links[..at] { key == (it.run, it.from, it.to) }
    }

    if not last_run <= link.run <= run_count or not is_possible_link(lives, link) { return false }
    if not seen.add((link.run, link.from, link.to)) { return false }
    last_run = link.run
  }

  true
}

// Whether a run could have made this link. It never links two labels that both carry on through it.
fn is_possible_link(lives: [Life], link: Link) -> Bool {
  // As a `proved require`, this condition would leave importers claims to prove (test/importer.sh).
  spec are_in_order = every life in lives { rests_fit(life.rests, life.first_run, Int.max_value()) }
  claim if are_in_order { result == could_link(lives, link) }

  if not (1 <= Int(link.from) <= lives.size and 1 <= Int(link.to) <= lives.size) { return false }
  from = lives[Int(link.from) - 1]
  to = lives[Int(link.to) - 1]
  link.size >= 1
    and from.includes(link.run - 1)
    and to.includes(link.run)
    and not (from.includes(link.run) and to.includes(link.run - 1))
}

// The last run's links carry no more items to a label than it has members. A resting label
// remembers all that were carried to it in its last run in use, and from it in the next.
fn has_room_for_carried<Item: Owned>(entries: [SavedLabel<Item>], lineage: Lineage) -> Bool {
  proved require lists_spans(entries, lineage.lives)
  claim result == carried_fit(entries, lineage.links, lineage.run_count)

  for index, entry in entries {
    if lineage.carried_in(index, lineage.run_count) > entry.members.size { return false }
    run = lineage.lives[index].resting_since() else continue
    if lineage.carried_in(index, run - 1) > entry.remembered.size { return false }
    if lineage.carried_out(index, run) > entry.remembered.size { return false }
  }

  true
}

// How many items that run carried to the label at this index. A damaged file's sizes may not fit in
// an Int together.
fn Lineage.carried_in(self, index: Int, run: Int) -> i128 {
  claim result == carried_to(@links, run, index + 1)

  @lives[index].parents.sum(link => if link.run == run { i128(link.size) } else { 0 })
}

// How many it carried from that label.
fn Lineage.carried_out(self, index: Int, run: Int) -> i128 {
  claim result == carried_from(@links, run, index + 1)

  @lives[index].children.sum(link => if link.run == run { i128(link.size) } else { 0 })
}
