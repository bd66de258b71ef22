// Walks the moves between a search's states, which are known here only by their numbers.
//
// lib/graph would need a second copy of the edges, which would take a large search over the memory
// that README.md gives.
import ./machine { Move }

// The numbers have 32 bits to save memory. It would take 128 GB of edges to run out of them.
pub data Edge { from: u32, to: u32, move: Move, is_stale: Bool }

pub type Way =
  | forward
  | fresh  // Forward, but never by a stale step.
  | backward

fn Edge.source(self, way: Way) -> Size {
  if way == :backward { @to } else { @from }
}

fn Edge.target(self, way: Way) -> Size {
  if way == :backward { @from } else { @to }
}

fn Edge.is_followed(self, way: Way) -> Bool { not (way == :fresh and @is_stale) }

// A breadth-first walk, which can carry on from one start after another.
pub type Walk {
  pub readonly is_reached: List<Bool>,
  pub readonly reached_by: List<u32>,  // The edge that led to each state, unless it was a start.
  edges: [Edge],
  way: Way,

  // Each state's edges form a chain, which ends with `edges.size`.
  first_edge: List<u32>,
  next_edge: List<u32>,
}

pub fn Walk.new(edges: [Edge], state_count: Size, way: Way) -> Walk {
  var first_edge = List.filled(state_count, u32(edges.size))
  var next_edge = List.filled(edges.size, u32(edges.size))
  for index, edge in reverse edges {
    next_edge[index] = first_edge[edge.source(way)]
    first_edge[edge.source(way)] = u32(index)
  }

  Walk {
    is_reached: List.filled(state_count, false),
    reached_by: List.filled(state_count, u32(0)),
    edges,
    way,
    first_edge,
    next_edge,
  }
}

// Reaches `start` and all that it leads to. It only takes time for the states that are new.
pub fn Walk.spread_from(edit self, start: Size) {
  if @is_reached[start] { return }
  @is_reached[start] = true
  var waiting = Deque<Size>.of([start])
  while waiting.pop_front() is some(state) {
    var index = @first_edge[state]
    while @edges.get(index) is some(edge) {
      target = edge.target(@way)
      if edge.is_followed(@way) and not @is_reached[target] {
        @is_reached[target] = true
        @reached_by[target] = index
        waiting.push_back(target)
      }

      index = @next_edge[index]
    }
  }
}

// A trap is a group of states that all lead to each other and to no other, and has none of `ends`.
// Returns a flag for each state, which is set for those of one trap, or none if there's no trap.
pub fn find_trap(edges: [Edge], state_count: Size, ends: [Size]) -> List<Bool>? {
  trapped = try find_trapped_state(edges, state_count, ends)
  var walk = Walk(edges, state_count, :forward)
  walk.spread_from(trapped)
  take walk.is_reached
}

// Walks back from the ends, and then from each state that's still left. The last of those can't
// lead to an earlier start, or it wouldn't be left, so all that it leads to leads back to it.
fn find_trapped_state(edges: [Edge], state_count: Size, ends: [Size]) -> Size? {
  var walk = Walk(edges, state_count, :backward), last_start: Size? = none
  for end in ends { walk.spread_from(end) }

  // A search numbers the nearer states first, so this order finds one of the nearer traps.
  for state in reverse 0..state_count {
    if walk.is_reached[state] { continue }
    last_start = state
    walk.spread_from(state)
  }

  last_start
}
