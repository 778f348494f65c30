// Counts the items that went from each label to each other one, and says why they did.
part lemmas/flows

import ./label { Label }
import ./options { Options }
import ./tally { sizes, tally }
import ./terms {
  accounts_for, go_as_a_group, has_distinct_routes, has_right_kind, inflow, is_used, items_between,
  outflow, size_in_both, size_of,
}

pub type FlowKind =
  | stayed   // The items kept their label.
  | carried  // Their label changed because their group split, merged or was replaced.
  | moved    // They switched sides.
  | joined   // They weren't in the last run.
  | left     // They aren't in this one.

// All the items that had the label `from`, and now have the label `to`. A side is none if they
// weren't in that run.
pub data Flow { from: Label?, to: Label?, size: Int, kind: FlowKind }

type Route = (Label?, Label?)

// The number of items on each route, and under each label before and after.
type Census { routes: Map<Route, Int>, old_sizes: Map<Label, Int>, new_sizes: Map<Label, Int> }

// Returns the flows in the order of `from` and then `to`, with none first.
pub fn find_flows<Item: Key + Owned + Copy>(
  before: Map<Item, Label>,
  after: Map<Item, Label>,
  options: Options,
) -> List<Flow> {
  claim accounts_for(result, before, after)
  claim every flow in result { (flow.kind == :stayed) == (flow.from == flow.to) }
  claim every flow in result { has_right_kind(flow, before, after, options) }

  census = Census {
    routes: count_routes(before, after),
    old_sizes: sizes(before),
    new_sizes: sizes(after),
  }

  var flows = census.routes.map((route, size) => Flow {
    from: route.0,
    to: route.1,
    size,
    kind: census.kind_of(route, options),
  })

  prove every flow in flows { census.routes.get((flow.from, flow.to)) == flow.size }
  prove every flow in flows { has_right_kind(flow, before, after, options) } by {
    if flow.from is some(from) and flow.to is some(to) {
      links_by_the_rule(census, before, after, from, to, options)
    }
  }

  prove every route, _ in census.routes {
    any flow in flows { flow.from == route.0 and flow.to == route.1 }
  }

  prove has_distinct_routes(flows)

  flows.sort_by(flow => (flow.from else Label(0), flow.to else Label(0)))
  flows
}

fn count_routes<Item: Key + Owned + Copy>(
  before: Map<Item, Label>,
  after: Map<Item, Label>,
) -> Map<Route, Int> {
  claim every route, size in result {
    size >= 1 and size == items_between(before, after, route.0, route.1)
  }

  claim every route: Route {
    result.has(route) or items_between(before, after, route.0, route.1) == 0
  }

  claim not result.has((none, none))
  claim every item: Item {
    if before.has(item) or after.has(item) { result.has((before.get(item), after.get(item))) }
  }

  present = after.map((item, label) => (before.get(item), some(label)))
  gone = routes_of_leavers(before, after)
  prove every route in present { route.1 is not none }
  prove every route in gone { route.1 is none and route.0 is not none }
  prove every route: Route {
    if route.1 is not none {
      present.count(it => it == route) == items_between(before, after, route.0, route.1)
    }
  }

  prove every route: Route {
    if route.1 is none {
      gone.count(it => it == route) == items_between(before, after, route.0, route.1)
    }
  }

  prove every item, label in after { present.has((before.get(item), some(label))) }
  prove every item, label in before { after.has(item) or gone.has((some(label), none)) }
  tally(present + gone)
}

// Returns a route for each item that has left.
fn routes_of_leavers<Item: Key + Owned + Copy>(
  before: Map<Item, Label>,
  after: Map<Item, Label>,
) -> List<Route> {
  claim every route in result { route.0 is not none and route.1 is none }
  claim every item, label in before { after.has(item) or result.has((some(label), none)) }
  claim every from: Label? {
    result.count(it => it == (from, none)) == items_between(before, after, from, none)
  }

  var routes = List<Route>()
  for item, label in before {
    if not after.has(item) { routes.push((label, none)) }
  }

  routes
}

fn Census.kind_of(self, route: Route, options: Options) -> FlowKind {
  claim (result == :stayed) == (route.0 is not none and route.0 == route.1)

  from = route.0 else return :joined
  to = route.1 else return :left
  if from == to { :stayed } else if @is_link(from, to, options) { :carried } else { :moved }
}

// Whether the items between two labels went as a group. Between two groups that both carry on they
// never did, however many they are.
fn Census.is_link(self, from: Label, to: Label, options: Options) -> Bool {
  ends = not @new_sizes.has(from)
  starts = not @old_sizes.has(to)
  if not ends and not starts { return false }

  // Each group's size only counts the items that are in both runs. Those that left or joined would
  // turn a split or a merge into moves.
  size = @routes[(from, to)]
  old_in_both = @old_sizes[from] - (@routes.get((from, none)) else 0)
  new_in_both = @new_sizes[to] - (@routes.get((none, to)) else 0)

  // But for those items, the one group would have qualified for the other's label.
  if ends
      and starts
      and options.old_share.is_met(size, old_in_both)
      and options.new_share.is_met(size, new_in_both) {
    return true
  }

  // Strays left some of their old group for some of another. Items that are the whole of either
  // group didn't switch sides, however few they are (rule 6 in NOTES.md).
  if size < options.least_link_size and size < old_in_both and size < new_in_both { return false }

  (ends and options.link_share.is_met(size, old_in_both))
    or (starts and options.link_share.is_met(size, new_in_both))
}

// The two labels that this flow links, if its items went as a group.
pub fn Flow.link(self) -> (Label, Label)? {
  if @kind is :stayed | :carried { (try @from, try @to) } else { none }
}
