// A slow, plain version of the rules, on sets of members. It shares no code with the package.
import regroup { Event, Flow, FlowKind, Label, Options, Share }

pub data Group { label: Label, members: Set<Int> }

fn shared(a: Set<Int>, b: Set<Int>) -> Int { a.intersection(b).size }

fn reaches(share: Share, count: Int, size: Int) -> Bool { count * share.whole >= size * share.part }

// A label with no group, the members that it last had, and how many runs in a row it has missed.
data Absence { group: Group, missed: Int }

// What the runs so far have left.
pub type History {
  pub readonly groups: List<Group> = [],
  resting: List<Absence> = [],
  label_count: Int = 0,
}

pub fn History.new() -> History { History {} }

pub data Turnover { began_resting: List<Label>, returned: List<Label>, retired: List<Label> }

pub fn History.advance(edit self, today: [Set<Int>], options: Options) -> Turnover {
  var waiting = today.sorted_by(members => members.keys().min() else panic("a group has members"))
  in_time = @resting
    .filter(it => it.missed <= options.allowance)
    .sorted_by(it => (it.missed, it.group.label))
  kept = hand_out(@groups, edit waiting, in_time, options)
  returned = hand_out(in_time.map(it => it.group), edit waiting, [], options)
  var after = kept + returned
  for members in waiting {
    @label_count += 1
    after.push(Group { label: Label(@label_count), members })
  }

  missing = (@resting + @groups.map(group => Absence { group, missed: 0 }))
    .filter(it => after.all(group => group.label != it.group.label))
    .map(it => Absence { ..it, missed: it.missed + 1 })
    .sorted_by(it => it.group.label)
  @groups = after.sorted_by(group => group.label)
  @resting = missing.filter(it => it.missed <= options.allowance)
  Turnover {
    began_resting: @resting.filter(it => it.missed == 1).map(it => it.group.label),
    returned: returned.map(group => group.label).sorted(),
    retired: missing.filter(it => it.missed > options.allowance).map(it => it.group.label),
  }
}

// Gives these groups' labels to waiting ones, by taking the best pair that's left until there's
// none. Of pairs that are as good, it takes the first in the two lists. `later` has the labels that
// will be offered after these.
fn hand_out(
  take offered: List<Group>,
  edit waiting: List<Set<Int>>,
  later: [Absence],
  options: Options,
) -> List<Group> {
  var labeled = List<Group>()
  while best_pair(offered, waiting, later, options) is some((i, j)) {
    labeled.push(Group { label: offered.remove(i).label, members: waiting.remove(j) })
  }

  labeled
}

fn best_pair(
  offered: [Group],
  waiting: [Set<Int>],
  later: [Absence],
  options: Options,
) -> (Int, Int)? {
  var best: (Int, Int)? = none, best_score = (0, 0, 0)
  for i, group in offered {
    for j, members in waiting {
      if not qualifies(members, group, options) { continue }
      missed = later.filter(it => qualifies(members, it.group, options)).map(it => it.missed)
      score = (
        shared(group.members, members),
        missed.min() else Int.max_value(),
        -group.members.union(members).size,
      )

      if score > best_score { (best, best_score) = (some((i, j)), score) }
    }
  }

  best
}

fn qualifies(members: Set<Int>, earlier: Group, options: Options) -> Bool {
  both = shared(earlier.members, members)
  both > 0
    and reaches(options.old_share, both, earlier.members.size)
    and reaches(options.new_share, both, members.size)
}

// Two runs' groups, each in the order of their labels.
pub data Step { before: List<Group>, after: List<Group>, options: Options }

fn everyone(groups: [Group]) -> Set<Int> { Set.of(groups.flat_map(group => group.members.keys())) }

fn Step.is_linked(self, from: Group, to: Group) -> Bool {
  both = shared(from.members, to.members)
  ends = @after.all(group => group.label != from.label)
  starts = @before.all(group => group.label != to.label)
  (old_in_both, new_in_both) =
    (shared(from.members, everyone(@after)), shared(to.members, everyone(@before)))
  would_inherit = reaches(@options.old_share, both, old_in_both)
    and reaches(@options.new_share, both, new_in_both)
  has_shares = (ends and reaches(@options.link_share, both, old_in_both))
    or (starts and reaches(@options.link_share, both, new_in_both))
    or (ends and starts and would_inherit)

  // The least link size gives way to rule 6 in NOTES.md.
  switched_sides = @before.any(it => it.label != from.label and shared(it.members, to.members) > 0)
    and @after.any(it => it.label != to.label and shared(it.members, from.members) > 0)
    and not (ends and starts and would_inherit)
  are_strays = switched_sides and both < @options.least_link_size
  both > 0 and (from.label == to.label or (has_shares and not are_strays))
}

fn Step.children(self, from: Group) -> List<Group> { @after.filter(to => @is_linked(from, to)) }

fn Step.parents(self, to: Group) -> List<Group> { @before.filter(from => @is_linked(from, to)) }

pub fn Step.events(self) -> List<Event> {
  var events = List<Event>()
  for from in @before {
    into = @children(from)
    if into.is_empty() { events.push(:dissolved(from.label)) }
    if into.size > 1 {
      events.push(:split(from.label, into.map(group => group.label)))
    }

    if into is [to] and @parents(to).size == 1 {
      events.push(
        if to.label == from.label { :continued(to.label) } else { :replaced(from.label, to.label) }
      )
    }
  }

  for to in @after {
    from = @parents(to)
    if from.is_empty() { events.push(:appeared(to.label)) }
    if from.size > 1 {
      events.push(:merged(from.map(group => group.label), to.label))
    }
  }

  events
}

// What happened to one item, as a flow of size 1. It's none if the item is in neither run.
pub fn Step.path_of(self, item: Int) -> Flow? {
  from = @before.first_where(group => group.members.has(item))
  to = @after.first_where(group => group.members.has(item))
  kind: FlowKind = match (from, to) {
    (none, none) => return none
    (none, some(_)) => :joined
    (some(_), none) => :left
    (some(a), some(b)) if a.label == b.label => :stayed
    (some(a), some(b)) => if @is_linked(a, b) { :carried } else { :moved }
  }

  Flow { from: from?.label, to: to?.label, size: 1, kind }
}
