// Walks the moves between a StateSpace's states, which are known here only by their numbers.
//
// lib/graph would need a second copy of the edges, which would take a large search over the memory
// that README.md gives.
part state_graph_rules

import ./executions { Steps }
import ./machine { Move }

// The numbers have 32 bits to save memory. It would take 128 GB of edges to run out of them.
pub data Edge { from: u32, to: u32, move: Move, is_stale: Bool }

pub type Way =
  | forward
  | fresh  // Forward, but never by a stale step.
  | backward

fn Edge.source(self, way: Way) -> Size {
  if way == :backward { @to } else { @from }
}

fn Edge.target(self, way: Way) -> Size {
  if way == :backward { @from } else { @to }
}

fn Edge.is_followed(self, way: Way) -> Bool { not (way == :fresh and @is_stale) }

// A breadth-first walk, which can carry on from one start after another.
pub type Walk {
  pub readonly is_reached: List<Bool>,
  pub readonly reached_by: List<u32>,  // The edge that led to each state, unless it was a start.
  pub readonly edges: [Edge],
  pub readonly way: Way,

  // Each state's edges form a chain, which ends with `edges.size`.
  first_edge: List<u32>,
  next_edge: List<u32>,
}
  claim are_chains(@edges, @way, @first_edge, @next_edge, 0)
  claim is_closed(@edges, @way, @is_reached)

pub fn Walk.new(edges: [Edge], state_count: Size, way: Way) -> Walk {
  claim result.edges == edges and result.way == way
  claim result.is_reached.size == state_count and not result.is_reached.has(true)

  var first_edge = List.filled(state_count, u32(edges.size))
  var next_edge = List.filled(edges.size, u32(edges.size))
  for index, edge in reverse edges {
    // Each edge goes on the front of its chain, so the chains are in order.
    invariant are_chains(edges, way, first_edge, next_edge, index)

    next_edge[index] = first_edge[edge.source(way)]
    first_edge[edge.source(way)] = u32(index)
  }

  Walk {
    is_reached: List.filled(state_count, false),
    reached_by: List.filled(state_count, u32(0)),
    edges,
    way,
    first_edge,
    next_edge,
  }
}

// Reaches `start` and all that it leads to. It only takes time for the states that are new.
pub fn Walk.spread_from(edit self, start: Size) {
  claim @edges == old @edges and @way == old @way and @is_reached.size == (old @is_reached).size
  claim is_set(@is_reached, start)
  claim every state: Size {
    if is_set(old @is_reached, state) { is_set(@is_reached, state) }
  }

  claim every state: Size {
    if is_set(@is_reached, state) {
      is_set(old @is_reached, state) or connects(@edges, @way, start, state)
    }
  }

  if @is_reached[start] { return }
  @is_reached[start] = true
  var waiting = Deque<Size>.of([start])
  while waiting.pop_front() is some(state) {
    invariant every other: Size {
      if waiting.has(other) { connects(@edges, @way, start, other) }
    }

    invariant every edge in @edges {
      if edge.is_followed(@way) and is_set(@is_reached, edge.source(@way)) {
        is_set(@is_reached, edge.target(@way)) or waiting.has(edge.source(@way))
      }
    }

    var index = @first_edge[state]
    while @edges.get(index) is some(edge) {
      invariant if index < @edges.size { @edges[index].source(@way) == state }
      invariant every at, each in @edges {
        if each.is_followed(@way) and is_set(@is_reached, each.source(@way)) {
          is_set(@is_reached, each.target(@way))
            or waiting.has(each.source(@way))
            or (each.source(@way) == state and at >= index)
        }
      }

      target = edge.target(@way)
      if edge.is_followed(@way) and not @is_reached[target] {
        proof target_is_connected(@edges, @way, start, edge)
        @is_reached[target] = true
        @reached_by[target] = index
        waiting.push_back(target)
      }

      index = @next_edge[index]
    }
  }
}

// Flags the starts, and all that they lead to.
pub fn reached_from(edges: [Edge], state_count: Size, way: Way, starts: [Size]) -> List<Bool> {
  claim result.size == state_count and is_closed(edges, way, result)
  claim every start in starts { is_set(result, start) }
  claim every state: Size {
    if is_set(result, state) {
      any start in starts { connects(edges, way, start, state) }
    }
  }

  var walk = Walk(edges, state_count, way)
  for start in starts { walk.spread_from(start) }

  take walk.is_reached
}

// A trap is a group of states that all lead to each other and to no other, and has none of `ends`.
// Returns a flag for each state, which is set for those of one trap, or none if there's no trap.
// Each state has a rank, and the nearer ones have the lower.
pub fn find_trap(edges: [Edge], ranks: [u32], ends: [Size]) -> List<Bool>? {
  claim if result is none {
    every state in 0..ranks.size { leads_to_one(edges, state, ends) }
  }

  claim if result is some(flags) { flags.size == ranks.size and is_trap(edges, ends, flags) }

  trapped = try find_trapped_state(edges, ranks, ends)
  var walk = Walk(edges, ranks.size, :forward)
  walk.spread_from(trapped)
  take walk.is_reached
}

// Walks back from the ends, and then from each state that's still left. The last of those can't
// lead to an earlier start, or it wouldn't be left, so all that it leads to leads back to it.
fn find_trapped_state(edges: [Edge], ranks: [u32], ends: [Size]) -> Size? {
  claim if result is none {
    every state in 0..ranks.size { leads_to_one(edges, state, ends) }
  }

  claim if result is some(state) {
    every end in ends { not connects(edges, :forward, state, end) }
  }

  var walk = Walk(edges, ranks.size, :backward), last_start: Size? = none
  for done, end in ends {
    invariant every earlier in ends[..done] { is_set(walk.is_reached, earlier) }
    invariant every state: Size {
      if is_set(walk.is_reached, state) { leads_to_one(edges, state, ends) }
    }

    walk.spread_from(end)
  }

  spec can_end = walk.is_reached
  proof none_leads_in(edges, can_end)

  // The nearest come last, so this finds one of the nearer traps.
  order = furthest_first(ranks)
  for done, state in order {
    invariant every other: Size {
      if is_set(can_end, other) { is_set(walk.is_reached, other) }
    }

    invariant if last_start is some(start) {
      not is_set(can_end, start)
    } else {
      walk.is_reached == can_end and every other in order[..done] { is_set(can_end, other) }
    }

    if walk.is_reached[state] { continue }
    last_start = state
    walk.spread_from(state)
  }

  last_start
}

fn furthest_first(ranks: [u32]) -> List<Size> {
  claim every state: Size { result.has(state) == (state < ranks.size) }

  var states = List.filled_by(ranks.size, state => Size(state))
  states.sort_by_int(state => -Int(ranks[state]))
  states
}
