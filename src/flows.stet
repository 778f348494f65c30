// Counts the items that went from each label to each other one, and says why they did.
import ./label { Label, label_of }
import ./options { Share }
import ./tally { sizes, tally }

pub type FlowKind =
  | stayed   // The items kept their label.
  | carried  // Their label changed because their group split, merged or was replaced.
  | moved    // They switched sides.
  | joined   // They weren't in the last run.
  | left     // They aren't in this one.

// All the items that had the label `from`, and now have the label `to`. A side is none if they
// weren't in that run.
pub data Flow { from: Label?, to: Label?, size: Int, kind: FlowKind }

type Route = (Label?, Label?)

// The number of items on each route, and under each label before and after.
type Census { routes: Map<Route, Int>, old_sizes: Map<Label, Int>, new_sizes: Map<Label, Int> }

// Returns the flows in the order of `from` and then `to`, with none first.
pub fn find_flows<Item: Key + Owned + Copy>(
  before: Map<Item, Label>,
  after: Map<Item, Label>,
  link_share: Share,
) -> List<Flow> {
  census = Census {
    routes: tally(routes(before, after)),
    old_sizes: sizes(before),
    new_sizes: sizes(after),
  }

  var flows = census.routes.map((route, size) => Flow {
    from: route.0,
    to: route.1,
    size,
    kind: census.kind_of(route, link_share),
  })

  flows.sort_by(flow => (flow.from else Label(0), flow.to else Label(0)))
  flows
}

// Returns one route for each item that's in either run.
fn routes<Item: Key + Owned + Copy>(
  before: Map<Item, Label>,
  after: Map<Item, Label>,
) -> List<Route> {
  var found: List<Route> = after.map((item, label) => (label_of(before, item), some(label)))
  for item, label in before {
    if not after.has(item) { found.push((label, none)) }
  }

  found
}

fn Census.kind_of(self, route: Route, link_share: Share) -> FlowKind {
  from = route.0 else return :joined
  to = route.1 else return :left
  if from == to { :stayed } else if @is_link(from, to, link_share) { :carried } else { :moved }
}

// Whether the items between two labels went as a group. Between two groups that both carry on they
// never did, however many they are.
fn Census.is_link(self, from: Label, to: Label, share: Share) -> Bool {
  size = @routes[(from, to)]
  ends = not @new_sizes.has(from)
  starts = not @old_sizes.has(to)
  if ends and share.is_met(size, @old_sizes[from]) { return true }
  if starts and share.is_met(size, @new_sizes[to]) { return true }

  // Items that stuck together haven't moved, even if many others left and joined around them.
  remaining = @old_sizes[from] - (@routes.get((from, none)) else 0)
  returning = @new_sizes[to] - (@routes.get((none, to)) else 0)
  ends and starts and share.is_met(size, remaining) and share.is_met(size, returning)
}

// The two labels that this flow links, if its items went as a group.
pub fn Flow.link(self) -> (Label, Label)? {
  if @kind is :stayed | :carried { (try @from, try @to) } else { none }
}
