// Goes through a search's states in a set order, and notes the best way to each. It only follows
// moves that the search has made, so it doesn't matter in which order they were made.
//
// A Schedule has a tour for its broad turns, which goes on while the search adds moves. The report
// takes a new one once the search has stopped.
import ./state_graph { Edge }

// A search numbers its outcomes as it finds them.
pub type OutcomeNumber = u32

// What a search has learned of a state. It has no edges until it's expanded.
pub data Node {
  outcome: OutcomeNumber? = none,
  first_edge: u32 = 0,
  edge_count: u32 = 0,
  cost: Size = 0,
}

// The best way found to a state: the shortest, and of those the one with the fewest stale steps.
// The first state's has no last edge.
pub data Route { last_edge: u32 = 0, length: u32 = 0, stale_steps: u32 = 0 }

pub fn Route.is_better_than(self, other: Route) -> Bool {
  (@length, @stale_steps) < (other.length, other.stale_steps)
}

type Progress = unmet | met | left

pub type Tour {
  // These have an item for each state. Its rank is how many were met before it.
  pub readonly routes: List<Route> = [],
  pub readonly ranks: List<u32> = [],
  progress: List<Progress> = [],

  // For each outcome, its final state with the fewest stale steps. They're in the order met.
  pub readonly best_ends: Map<OutcomeNumber, Size> = Map(),
  met_count: Size = 0,
  waiting: Deque<Size> = Deque(),
  current: Size? = none,
  cost: Size = 0,  // Of the states that it has left.
  depth_first_from: Size?,
}

// It goes breadth first, until the states that it has left cost `depth_first_from`.
pub fn Tour.new(nodes: [Node], depth_first_from: Size? = none) -> Tour {
  var tour = Tour { depth_first_from }
  tour.meet(nodes, 0, Route {})
  tour
}

// The order that a run within its budget reports things in. It decides which outcome answers a
// question, which executions and hang are shown, and which fault is named. The allowance is what
// the budget had left when the search began.
//
// The search itself once went in this order, and turned depth first at half of its budget so as to
// reach some outcomes. Only the report still depends on that. A tour that never turned would show
// shorter executions, but it would change which outcomes the answers name, so the turn stays.
pub fn report_tour(nodes: [Node], allowance: Size) -> Tour {
  Tour(nodes, depth_first_from: allowance / 2)
}

// Leaves the current state by the edges that it has now, and goes on to the next.
pub fn Tour.next_state(edit self, nodes: [Node], edges: [Edge]) -> Size? {
  if @current is some(state) { @leave(nodes, edges, state) }
  is_deep = @depth_first_from is some(limit) and @cost >= limit
  @current = if is_deep { @waiting.pop_back() } else { @waiting.pop_front() }
  @current
}

fn Tour.leave(edit self, nodes: [Node], edges: [Edge], state: Size) {
  Node { first_edge, edge_count, cost, .. } = nodes[state]
  Route { length, stale_steps, .. } = @routes[state]
  @progress[state] = :left
  @cost += cost
  for last_edge in first_edge..first_edge + edge_count {
    Edge { to, is_stale, .. } = edges[last_edge]
    route = Route { last_edge, length: length + 1, stale_steps: stale_steps + u32(is_stale) }
    @meet(nodes, to, route)
  }
}

fn Tour.meet(edit self, nodes: [Node], state: Size, route: Route) {
  @routes.grow_to(nodes.size, Route {})
  @ranks.grow_to(nodes.size, 0)
  @progress.grow_to(nodes.size, :unmet)
  match @progress[state] {
    :unmet => {
      @routes[state] = route
      @ranks[state] = u32(@met_count)
      @progress[state] = :met
      @met_count += 1
      @waiting.push_back(state)
    }
    :met => if route.is_better_than(@routes[state]) { @routes[state] = route }
    :left => {}  // Other routes may pass through it by now.
  }

  outcome = nodes[state].outcome else return
  edit best = @best_ends.get_or_insert(outcome, state)
  if @routes[state].stale_steps < @routes[best].stale_steps { best = state }
}
