// Steps in the proofs about flows.
part of flows

proof fn links_by_the_rule<Item: Key + Owned + Copy>(
  census: Census,
  before: Map<Item, Label>,
  after: Map<Item, Label>,
  from: Label,
  to: Label,
  options: Options,
) {
  require census.routes.get((from, to)) == items_between(before, after, from, to)
  require (census.routes.get((from, none)) else 0) == items_between(before, after, from, none)
  require (census.routes.get((none, to)) else 0) == items_between(before, after, none, to)
  require census.old_sizes.get(from) == size_of(before, from)
  require census.new_sizes.get(to) == size_of(after, to)
  require census.new_sizes.has(from) == is_used(after, from)
  require census.old_sizes.has(to) == is_used(before, to)
  claim census.is_link(from, to, options) == go_as_a_group(before, after, from, to, options)

  prove size_of(before, from) - items_between(before, after, from, none)
    == size_in_both(before, after, from)
  prove size_of(after, to) - items_between(before, after, none, to)
    == size_in_both(after, before, to)
}

// A label is on one side of a flow just when it's in use in that run.
pub proof fn flows_show_use<Item: Key + Owned + Copy>(
  flows: [Flow],
  before: Map<Item, Label>,
  after: Map<Item, Label>,
  label: Label,
) {
  require accounts_for(flows, before, after)
  claim (any flow in flows { flow.from == label }) == is_used(before, label)
  claim (any flow in flows { flow.to == label }) == is_used(after, label)
}

// The flows into a label add up to its members.
pub proof fn inflow_is_size<Item: Key + Owned + Copy>(
  flows: [Flow],
  before: Map<Item, Label>,
  after: Map<Item, Label>,
  label: Label,
) {
  require accounts_for(flows, before, after)
  claim inflow(flows, label) == size_of(after, label)

  inflow_counts(flows, before, after, label, flows.size)
}

proof fn inflow_counts<Item: Key + Owned + Copy>(
  flows: [Flow],
  before: Map<Item, Label>,
  after: Map<Item, Label>,
  label: Label,
  count: Int,
) {
  require accounts_for(flows, before, after), 0 <= count <= flows.size
  decreases count
  claim inflow(flows[..count], label) == after.entry_list().count(
    entry => entry.value == label and has_route(flows[..count], before.get(entry.key), label)
  )

  if count > 0 {
    inflow_counts(flows, before, after, label, count - 1)
    last = flows[count - 1]
    prove not has_route(flows[..count - 1], last.from, last.to)
  }
}

// The flows out of a label to others take no more items than it had.
pub proof fn outflow_is_within_size<Item: Key + Owned + Copy>(
  flows: [Flow],
  before: Map<Item, Label>,
  after: Map<Item, Label>,
  label: Label,
) {
  require accounts_for(flows, before, after)
  claim outflow(flows, label) <= size_of(before, label)

  outflow_counts(flows, before, after, label, flows.size)
  went = after.entry_list()
    .filter(entry => before.get(entry.key) == label and has_route(flows, label, entry.value))
  had = before.entry_list().filter(entry => entry.value == label)
  pigeonhole(went, entry => entry.key, had.map(entry => entry.key))
}

proof fn outflow_counts<Item: Key + Owned + Copy>(
  flows: [Flow],
  before: Map<Item, Label>,
  after: Map<Item, Label>,
  label: Label,
  count: Int,
) {
  require accounts_for(flows, before, after), 0 <= count <= flows.size
  decreases count
  claim outflow(flows[..count], label) == after.entry_list().count(
    entry => before.get(entry.key) == label and has_route(flows[..count], label, entry.value)
  )

  if count > 0 {
    outflow_counts(flows, before, after, label, count - 1)
    last = flows[count - 1]
    prove not has_route(flows[..count - 1], last.from, last.to)
  }
}

spec fn has_route(flows: [Flow], from: Label?, to: Label?) -> Bool {
  any flow in flows { flow.from == from and flow.to == to }
}
