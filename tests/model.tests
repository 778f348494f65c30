// A slow, plain version of the rules, on sets of members. It shares no code with the package.
import regroup { Event, Flow, FlowKind, Label, Options, Share }

pub data Group { label: Label, members: Set<Int> }

fn shared(a: Set<Int>, b: Set<Int>) -> Int { a.intersection(b).size }

fn reaches(share: Share, count: Int, size: Int) -> Bool { count * share.whole >= size * share.part }

// Labels today's groups, by taking the best pair that's left until there's none.
pub fn label_groups(
  before: [Group],
  today: [Set<Int>],
  used: Int,
  options: Options,
) -> List<Group> {
  var waiting = today.sorted_by(members => members.keys().min() else panic("a group has members"))
  var offered = before.sorted_by(group => group.label), after = List<Group>()
  while best_pair(offered, waiting, options) is some((i, j)) {
    after.push(Group { label: offered.remove(i).label, members: waiting.remove(j) })
  }

  for index, members in waiting {
    after.push(Group { label: Label(used + 1 + index), members })
  }

  after.sorted_by(group => group.label)
}

fn best_pair(offered: [Group], waiting: [Set<Int>], options: Options) -> (Int, Int)? {
  var best: (Int, Int)? = none, best_score = (0, 0)
  for i, group in offered {
    for j, members in waiting {
      both = shared(group.members, members)
      score = (both, -group.members.union(members).size)
      is_enough = reaches(options.old_share, both, group.members.size)
        and reaches(options.new_share, both, members.size)
      if is_enough and score > best_score { (best, best_score) = (some((i, j)), score) }
    }
  }

  best
}

// Two runs' groups, each in the order of their labels.
pub data Step { before: List<Group>, after: List<Group>, options: Options }

fn everyone(groups: [Group]) -> Set<Int> { Set.of(groups.flat_map(group => group.members.keys())) }

fn Step.is_linked(self, from: Group, to: Group) -> Bool {
  both = shared(from.members, to.members)
  ends = @after.all(group => group.label != from.label)
  starts = @before.all(group => group.label != to.label)
  (remaining, returning) =
    (shared(from.members, everyone(@after)), shared(to.members, everyone(@before)))
  would_inherit =
    reaches(@options.old_share, both, remaining) and reaches(@options.new_share, both, returning)
  both > 0
    and (from.label == to.label
      or (ends and reaches(@options.link_share, both, remaining))
      or (starts and reaches(@options.link_share, both, returning))
      or (ends and starts and would_inherit))
}

fn Step.children(self, from: Group) -> List<Group> { @after.filter(to => @is_linked(from, to)) }

fn Step.parents(self, to: Group) -> List<Group> { @before.filter(from => @is_linked(from, to)) }

pub fn Step.events(self) -> List<Event> {
  var events = List<Event>()
  for from in @before {
    into = @children(from)
    if into.is_empty() { events.push(:dissolved(from.label)) }
    if into.size > 1 {
      events.push(:split(from.label, into.map(group => group.label)))
    }

    if into is [to] and @parents(to).size == 1 {
      events.push(
        if to.label == from.label { :continued(to.label) } else { :replaced(from.label, to.label) }
      )
    }
  }

  for to in @after {
    from = @parents(to)
    if from.is_empty() { events.push(:appeared(to.label)) }
    if from.size > 1 {
      events.push(:merged(from.map(group => group.label), to.label))
    }
  }

  events
}

// What happened to one item, as a flow of size 1. It's none if the item is in neither run.
pub fn Step.path_of(self, item: Int) -> Flow? {
  from = @before.first_where(group => group.members.has(item))
  to = @after.first_where(group => group.members.has(item))
  kind: FlowKind = match (from, to) {
    (none, none) => return none
    (none, some(_)) => :joined
    (some(_), none) => :left
    (some(a), some(b)) if a.label == b.label => :stayed
    (some(a), some(b)) => if @is_linked(a, b) { :carried } else { :moved }
  }

  Flow { from: from?.label, to: to?.label, size: 1, kind }
}
