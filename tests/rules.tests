// The rules in NOTES.md, as a user would check them, with no model of how labels are chosen.
import random
import regroup { Event, Flow, Grouping, Label, Move, Options, Report, Tracker }
import ./histories {
  Night, flickering_nights, grouping, random_nights, random_options, rows, tied_nights,
}

// The same groups, under other names and in another order.
fn disguised(night: Night, edit rng: random.Rng) -> Grouping<Int, Int> {
  var names = List.filled_by(7, i => 10 * i - 30), shuffled = rows(night)
  rng.shuffle(edit names)
  rng.shuffle(edit shuffled)
  Grouping.of_rows(shuffled.map(((item, group)) => (item, names[group])))
}

test "renumbering is never a change, whatever came before" (seed: u32) {
  var rng = random.new(seed), tracker = Tracker<Int>.new()
  for night in random_nights(edit rng) {
    _ = tracker.advance(grouping(night), random_options(edit rng))
    before = copy tracker.labels
    report = tracker.advance(disguised(night, edit rng), random_options(edit rng))
    expect tracker.labels == before and report.is_unchanged()
    expect report.events.all(event => event is :continued(_))
    expect report.moved.size + report.carried.size + report.joined.size + report.left.size == 0
  }
}

test "the groups' names and the order of the rows make no difference" (seed: u32) {
  var rng = random.new(seed), plain = Tracker<Int>.new(), other = Tracker<Int>.new()
  options = random_options(edit rng)
  for night in random_nights(edit rng) + flickering_nights(edit rng) + tied_nights(edit rng) {
    var expected = plain.advance(grouping(night), options)
    report = other.advance(disguised(night, edit rng), options)
    expected.labels = report.labels  // Their keys are the names, so the items' labels are compared.
    expect report == expected and other.labels == plain.labels
  }
}

test "nobody moves, and nothing splits or merges, because others join or leave" (seed: u32) {
  var rng = random.new(seed), tracker = Tracker<Int>.new()
  homes = List.filled_by(20, _ => rng.below(4))
  for _ in 0..8 {
    night: Night = homes.map(home => if rng.below(3) == 0 { some(home) } else { none })
    report = tracker.advance(grouping(night), random_options(edit rng))
    expect report.moved.is_empty()
    expect report.events.all(event => event is not :split(_, _) | :merged(_, _))
  }
}

test "nobody moves when groups only split, or only merge" (seed: u32) {
  var rng = random.new(seed), tracker = Tracker<Int>.new()
  fine = List.filled_by(30, _ => rng.below(12))
  for divisor in [1, 3, 12, 2, 1, 12, 1] {
    night: Night = fine.map(group => some(group / divisor))
    expect tracker.advance(grouping(night), random_options(edit rng)).moved.is_empty()
  }
}

test "nobody moves when groups split and merge while others join and leave" (seed: u32) {
  var rng = random.new(seed), tracker = Tracker<Int>.new()
  fine = List.filled_by(40, _ => rng.below(12))
  for _ in 0..8 {
    // Each family of four small groups is whole, in halves or in quarters.
    divisors = List.filled_by(3, _ => 1 << rng.below(3))
    night: Night = fine.map(group => {
      if rng.below(2) == 0 { none } else { some(group - group % divisors[group / 4]) }
    })

    expect tracker.advance(grouping(night), random_options(edit rng)).moved.is_empty()
  }
}

// The night without the items that the other one lacks.
fn common_part(night: Night, other: Night) -> Night {
  List.filled_by(night.size, item => if other[item] is none { none } else { night[item] })
}

// Returns the second night's report, and the group that each of the first night's passed its label
// to.
fn two_nights(
  first: Night,
  second: Night,
  options: Options,
) -> (Report<Int, Int>, Set<(Int, Int)>) {
  var tracker = Tracker<Int>.new()
  old_groups = Map.of_pairs(tracker.advance(grouping(first)).labels.map((name, it) => (it, name)))
  report = tracker.advance(grouping(second), options)
  (report, Set.of(report.labels.filter_map((name, label) => (try old_groups.get(label), name))))
}

test "whoever moved would also have moved if nobody had joined or left" (seed: u32) {
  var rng = random.new(seed)
  for _ in 0..20 {
    first: Night = List.filled_by(12, _ => if rng.below(4) == 0 { none } else { rng.below(3) })
    second: Night = List.filled_by(12, _ => if rng.below(4) == 0 { none } else { rng.below(3) })
    options = random_options(edit rng)
    (report, heirs) = two_nights(first, second, options)
    (quiet, quiet_heirs) =
      two_nights(common_part(first, second), common_part(second, first), options)

    // They may cost a group its label. If they hand it to another group, see rule 6 in NOTES.md.
    if quiet_heirs.has_all(heirs) {
      expect report.moved.all(move => quiet.moved.any(it => it.item == move.item))
    }
  }
}

test "the flows out of and into each label add up to its members" (seed: u32) {
  var rng = random.new(seed), tracker = Tracker<Int>.new()
  for night in random_nights(edit rng) {
    before = tracker.labels.values()
    flows = tracker.advance(grouping(night), random_options(edit rng)).flows
    expect before.sorted() == flows.flat_map(flow => repeated(flow.from, flow.size)).sorted()
    expect tracker.labels.values().sorted()
      == flows.flat_map(flow => repeated(flow.to, flow.size)).sorted()
  }
}

fn repeated(side: Label?, count: Int) -> List<Label> {
  if side is some(label) { List.filled(count, label) } else { [] }
}

// An `end` of none never comes.
fn is_during(run: Int, start: Int, end: Int?) -> Bool {
  start <= run and if end is some(limit) { run < limit } else { true }
}

test "a label is in use from its first run until it's retired, but for its rests" (seed: u32) {
  var rng = random.new(seed), tracker = Tracker<Int>.new(), in_use = List<Set<Label>>()
  for night in random_nights(edit rng) + flickering_nights(edit rng) {
    labels = tracker.advance(grouping(night), random_options(edit rng)).labels
    in_use.push(Set.of(labels.values()))
    expect in_use.last()?.size == labels.size
  }

  for number in 1..=tracker.lineage.label_count() {
    life = tracker.lineage.life(Label(number)) else panic("every label has a life")
    expect in_use[life.first_run - 1].has(Label(number))
    for index, labels in in_use {
      run = index + 1
      is_resting = life.rests.any(rest => is_during(run, rest.missing_in, rest.returned_in))
      is_in_use = is_during(run, life.first_run, life.retired_in) and not is_resting
      expect labels.has(Label(number)) == is_in_use and life.includes(run) == is_in_use
    }
  }
}

fn members_of(labels: Map<Int, Label>, label: Label) -> Set<Int> {
  Set.of(labels.filter((_, it) => it == label).keys())
}

// The last run in which a group had some label, and that group's members.
data Sighting { run: Int, members: Set<Int> }

// How many runs the label has missed before this one.
fn Sighting.missed_before(self, run: Int) -> Int { run - @run - 1 }

test "a label only returns in time, with the shares, and never once it's retired" (seed: u32) {
  var rng = random.new(seed), tracker = Tracker<Int>.new(), retired = Set<Label>()
  var last_seen = Map<Label, Sighting>()
  for run, night in flickering_nights(edit rng) {
    options = random_options(edit rng)
    report = tracker.advance(grouping(night), options)
    retired.extend(report.retired)
    for _, label in report.labels {
      expect not retired.has(label)
      members = members_of(tracker.labels, label)
      if last_seen.get(label) is some(seen) {
        (missed, shared) = (seen.missed_before(run), members.intersection(seen.members).size)
        expect missed <= options.allowance and report.returned.has(label) == (missed > 0)
        expect shared >= 1 and options.old_share.is_met(shared, seen.members.size)
        expect options.new_share.is_met(shared, members.size)
      }

      last_seen[label] = Sighting { run, members }
    }
  }
}

// An event with its labels changed, and its lists put back in order.
fn renamed(event: Event, names: Map<Label, Label>) -> Event {
  match event {
    :split(from, into) => :split(from, into.map(label => names[label]).sorted())
    :merged(from, into) => :merged(from, names[into])
    :replaced(from, by) => :replaced(from, names[by])
    :appeared(label) => :appeared(names[label])
    :continued(_) | :dissolved(_) => event
  }
}

// Whether two groups qualify for a label of the last run with equally many members, and the latest
// resting labels that they qualify for went missing in different runs, or just one has any.
// `last_seen` has each label that isn't retired.
fn has_tie_that_rests_settle(
  last_seen: Map<Label, Sighting>,
  run: Int,
  night: Night,
  options: Options,
) -> Bool {
  var rivals = Map<(Label, Int), Set<Int?>>()
  for _, found in rows(night).group_by(row => row.1) {
    var bids = List<(Label, Int)>(), absences = List<Int>()
    for label, seen in last_seen {
      (missed, shared) = (seen.missed_before(run), found.count(row => seen.members.has(row.0)))
      has_shares = shared >= 1
        and options.old_share.is_met(shared, seen.members.size)
        and options.new_share.is_met(shared, found.size)
      if has_shares and missed == 0 { bids.push((label, shared)) }
      if has_shares and 1 <= missed <= options.allowance { absences.push(missed) }
    }

    for bid in bids { rivals.get_or_insert(bid, Set()).add(absences.min()) }
  }

  rivals.any((_, absences) => absences.size > 1)
}

test "a return only changes which label a group gets in place of a new one" (seed: u32) {
  var rng = random.new(seed), tracker = Tracker<Int>.new(), last_seen = Map<Label, Sighting>()
  for run, night in flickering_nights(edit rng) + tied_nights(edit rng) {
    last_seen.retain((label, _) => tracker.lineage.status(label) == :resting)
    for _, label in tracker.labels {
      last_seen[label] = Sighting { run: run - 1, members: members_of(tracker.labels, label) }
    }

    (options, used) = (random_options(edit rng), tracker.lineage.label_count())
    var impatient = copy tracker
    plain = impatient.advance(grouping(night), Options { ..options, allowance: 0 })
    report = tracker.advance(grouping(night), options)
    expect plain.returned.is_empty()

    names = Map.of_pairs(plain.labels.map((group, label) => (label, report.labels[group])))
    if names.any((label, it) => label != it and Int(label) <= used) {
      // This is rule 9's one exception.
      expect has_tie_that_rests_settle(last_seen, run, night, options)
      continue
    }

    expect report.moved == plain.moved.map(move => Move { ..move, to: names[move.to] })
    expect report.carried == plain.carried.map(move => Move { ..move, to: names[move.to] })
    expect report.events.size == plain.events.size
    expect plain.events.all(event => report.events.has(renamed(event, names)))
  }
}

test "the least link size changes no label or flow's size, and only takes small links away" (
  seed: u32,
) {
  var rng = random.new(seed), tracker = Tracker<Int>.new(), plain_tracker = Tracker<Int>.new()
  for night in random_nights(edit rng) + flickering_nights(edit rng) {
    options = Options { ..random_options(edit rng), least_link_size: 2 + rng.below(4) }
    plain = plain_tracker.advance(grouping(night), Options { ..options, least_link_size: 1 })
    report = tracker.advance(grouping(night), options)

    expect report.labels == plain.labels and report.flows.size == plain.flows.size
    expect report.began_resting == plain.began_resting and report.retired == plain.retired
    for index, flow in plain.flows {
      if report.flows[index] != flow {
        expect flow.kind == :carried and flow.size < options.least_link_size
        expect report.flows[index] == Flow { ..flow, kind: :moved }
      }
    }
  }
}
