// The history of every label that has been given out, and how a run adds to it.
//
// It's a part of tracker so that `record` can be private. If another module could call it, each
// importer would have to prove its `proved require` again, for its own types.
part of tracker

// In this run, `size` items were carried from one label to another by a split, a merge or a
// replacement. Items that only switched sides make no link.
pub data Link { run: Int, from: Label, to: Label, size: Int }

// Some runs in a row that a label missed, while it could still return.
pub data Rest {
  // The first run that it missed.
  missing_in: Int,
  // It's none if the label is still resting, or was retired instead.
  returned_in: Int? = none,
}

// One label's history. Runs count from 1, and rests and links are in the order of their runs.
pub data Life {
  first_run: Int,
  // From this run on, no group can have the label.
  retired_in: Int? = none,
  rests: List<Rest> = [],
  parents: List<Link> = [],
  children: List<Link> = [],
}

pub type Status =
  | in_use   // A group had the label in the last run.
  | resting  // None had, but it may still return.
  | retired  // It never will.

pub fn Life.status(self) -> Status {
  claim (result == :in_use) == has_group(self) and (result == :resting) == is_resting(self)

  if @retired_in is not none { return :retired }
  if @resting_since() is none { :in_use } else { :resting }
}

// The run in which the label went missing, if it's resting.
fn Life.resting_since(self) -> Int? {
  claim if result is some(run) {
    is_resting(self) and run == went_missing(self)
  } else {
    not is_resting(self)
  }

  rest = try @rests.last()
  if @retired_in is none and rest.returned_in is none { rest.missing_in } else { none }
}

// Whether a group had this label in that run.
pub fn Life.includes(self, run: Int) -> Bool {
  claim if rests_fit(@rests, @first_run, Int.max_value()) { result == was_in_use(self, run) }

  if run < @first_run or (@retired_in is some(end) and end <= run) { return false }

  // Loading asks this for every link, and a label that flickers has very many rests.
  begun = @rests.partition_point(rest => rest.missing_in <= run)
  begun == 0 or (@rests[begun - 1].returned_in is some(end) and end <= run)
}

// How many runs in a row a resting label has missed, counting the last one. It's 0 for any other.
fn Life.runs_missed(self, last_run: Int) -> Int {
  claim result == missed_by(self, last_run)

  if @resting_since() is some(run) { last_run - run + 1 } else { 0 }
}

// Adds a run to the life of a label that's resting, or has just lost its group.
fn Life.record(edit self, run: Size, has_returned: Bool, allowance: Int) {
  proved require is_resting(self) or (has_group(self) and not has_returned)
  claim goes_on(self, old self, run, has_returned, allowance)
  claim @parents == old @parents and @children == old @children

  if has_returned {
    @rests[@rests.size - 1].returned_in = run
  } else if @runs_missed(run - 1) + 1 > allowance {
    @retired_in = run
  } else if @status() == :in_use {
    @rests.push(Rest { missing_in: run })
  }
}

// Label n's life is at index n - 1. None is ever removed, which is why no label is reused.
pub type Lineage {
  pub readonly run_count: Size = 0,
  pub readonly lives: List<Life> = [],
  // Every link, for the claims to speak of. It takes no memory.
  pub readonly links: ProofOnly<List<Link>> = proof_only([]),
}
  claim holds_links(@lives, @links)
  claim spans_fit(@lives, @run_count)
  claim links_fit(@links, @lives, @run_count)

fn Lineage.new() -> Lineage { Lineage {} }

// How many labels have ever been given out. They're the numbers from 1 to this.
pub fn Lineage.label_count(self) -> Size { @lives.size }

// Returns none for a label that was never given out.
pub fn Lineage.life(self, label: Label) -> read Life? {
  if label < Label(1) { return none }
  @lives.get(Int(label) - 1)
}

// Whether a group had this label in the last run.
pub fn Lineage.is_current(self, label: Label) -> Bool { @status(label) == :in_use }

// Returns none for a label that was never given out.
pub fn Lineage.status(self, label: Label) -> Status? { (try @life(label)).status() }

fn Lineage.runs_missed(self, label: Label) -> Int { @lives[Int(label) - 1].runs_missed(@run_count) }

// Adds a run, after which labels up to `highest` have been given out. `resting` has the labels
// that were resting before it.
fn Lineage.record(
  edit self,
  highest: Label,
  flows: [Flow],
  resting: [Label],
  allowance: Int,
) -> Turnover {
  proved require could_follow(flows, @lives, highest) and lists_resting(resting, @lives)
  claim @label_count() == max((old self).label_count(), Int(highest))
  claim gains_run(self, old self, flows, allowance)
  claim adds_carried(@links, old @links, flows, @run_count)
  claim lists_status_changes(result, @lives, old @lives)

  spec earlier = @lives
  @run_count += 1
  absent = record_absences(edit @lives, flows, resting, @run_count, allowance)
  @lives.grow_to(Int(highest), Life { first_run: @run_count })
  prove holds_links(@lives, @links)
  links = find_links(flows, @run_count)
  add_links(edit @lives, links)
  proof spans_still_fit(@lives, earlier, flows, @run_count, allowance)
  prove every link in @links { could_link(@lives, link) } by {
    link_still_fits(@lives, earlier, flows, @run_count, allowance, link)
  }

  prove every link in links { could_link(@lives, link) } by {
    new_link_fits(@lives, earlier, flows, highest, @run_count, allowance, link)
  }

  proof earlier_runs_keep_sizes(@links, links, @run_count)
  @links = proof_only(@links + links)
  @turnover(absent)
}

// Divides up the labels that missed the last run or the one before, by what became of them.
fn Lineage.turnover(self, absent: [Label]) -> Turnover {
  proved require is_rising(absent) and every label in absent { 1 <= Int(label) <= @lives.size }
  claim is_rising(result.began_resting) and is_rising(result.returned) and is_rising(result.retired)
  claim every label: Label {
    result.began_resting.has(label)
        == (absent.has(label) and missed_by(@lives[Int(label) - 1], @run_count) == 1)
      and result.returned.has(label) == (absent.has(label) and has_group(@lives[Int(label) - 1]))
      and result.retired.has(label)
        == (absent.has(label) and @lives[Int(label) - 1].retired_in is not none)
  }

  Turnover {
    began_resting: absent.filter(label => @runs_missed(label) == 1),
    returned: absent.filter(label => @status(label) == :in_use),
    retired: absent.filter(label => @status(label) == :retired),
  }
}

// Adds the run to the life of each label that missed it or the one before, and returns those labels
// in order. The others aren't visited, so that a run takes no longer as the lineage grows.
fn record_absences(
  edit lives: List<Life>,
  flows: [Flow],
  resting: [Label],
  run: Size,
  allowance: Int,
) -> List<Label> {
  proved require lists_resting(resting, lives)
  proved require every index, life in lives { flows_from(flows, index + 1) == has_group(life) }
  claim lists_absent(result, flows, resting)
  claim lives.size == old lives.size
  claim every index, life in lives {
    goes_on(life, (old lives)[index], run, flows_to(flows, index + 1), allowance)
      and life.parents == (old lives)[index].parents
      and life.children == (old lives)[index].children
  }

  in_use = Set.of(flows.filter_map(flow => flow.to))
  prove every label: Label { in_use.has(label) == flows_to(flows, Int(label)) }
  var absent = flows.filter_map(flow => flow.from).filter(label => not in_use.has(label))
  prove every label: Label {
    absent.has(label) == (flows_from(flows, Int(label)) and not in_use.has(label))
  }

  absent.extend(resting)
  absent.sort()
  absent.dedup()
  prove lists_absent(absent, flows, resting)
  for at, label in absent {
    invariant every index, life in lives {
      if absent[..at].has(Label(index + 1)) {
        goes_on(life, (old lives)[index], run, flows_to(flows, index + 1), allowance)
          and life.parents == (old lives)[index].parents
          and life.children == (old lives)[index].children
      } else {
        life == (old lives)[index]
      }
    }

    lives[Int(label) - 1].record(run, in_use.has(label), allowance)
  }

  absent
}

fn find_links(flows: [Flow], run: Int) -> List<Link> {
  proved require has_distinct_routes(flows) and every flow in flows { flow.size >= 1 }
  claim every link: Link { result.has(link) == is_made_by(link, flows, run) }
  claim has_no_repeats(result)
  claim every number: Int {
    carried_to(result, run, number) <= inflow(flows, Label(number))
  }

  claim every number: Int {
    carried_from(result, run, number) <= outflow(flows, Label(number))
  }

  var links = List<Link>()
  for at, flow in flows {
    invariant every number: Int {
      carried_from(links, run, number) <= outflow(flows[..at], Label(number))
    }

    invariant every number: Int {
      carried_to(links, run, number) <= inflow(flows[..at], Label(number))
    }

    if flow.kind == :carried and flow.from is some(from) and flow.to is some(to) {
      links.push(Link { run, from, to, size: flow.size })
    }
  }

  links
}

fn add_links(edit lives: List<Life>, links: [Link]) {
  claim same_spans(lives, old lives)
  claim every link in links {
    1 <= Int(link.from) <= lives.size and 1 <= Int(link.to) <= lives.size
  }

  claim every index, life in lives {
    life.children == (old lives)[index].children + links.filter(link => Int(link.from) == index + 1)
      and life.parents
        == (old lives)[index].parents + links.filter(link => Int(link.to) == index + 1)
  }

  for at, next in links {
    invariant same_spans(lives, old lives)
    invariant every index, life in lives {
      life.children
          == (old lives)[index].children + links[..at].filter(link => Int(link.from) == index + 1)
        and life.parents
          == (old lives)[index].parents + links[..at].filter(link => Int(link.to) == index + 1)
    }

    lives[Int(next.from) - 1].children.push(next)
    lives[Int(next.to) - 1].parents.push(next)
  }
}
