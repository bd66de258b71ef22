// Which states the edges connect, for the claims in state_graph.stet.
part of state_graph

pub spec fn connects_in(edges: [Edge], way: Way, start: Size, state: Size, steps: Int) -> Bool {
  decreases steps

  if steps <= 0 { return state == start }
  any edge in edges {
    edge.is_followed(way)
      and edge.target(way) == state
      and connects_in(edges, way, start, edge.source(way), steps - 1)
  }
}

pub spec fn connects(edges: [Edge], way: Way, start: Size, state: Size) -> Bool {
  opaque

  any steps: Steps { connects_in(edges, way, start, state, steps.count) }
}

pub spec fn leads_to_one(edges: [Edge], state: Size, ends: [Size]) -> Bool {
  any end in ends { connects(edges, :backward, end, state) }
}

pub spec fn is_set(flags: [Bool], state: Size) -> Bool { state < flags.size and flags[state] }

// No edge leads out of the flagged states.
pub spec fn is_closed(edges: [Edge], way: Way, flags: [Bool]) -> Bool {
  every edge in edges {
    if edge.is_followed(way) and is_set(flags, edge.source(way)) { is_set(flags, edge.target(way)) }
  }
}

// Some states are flagged. None of them is an end, and no edge leads out.
pub spec fn is_trap(edges: [Edge], ends: [Size], flags: [Bool]) -> Bool {
  flags.has(true)
    and is_closed(edges, :forward, flags)
    and every end in ends { not is_set(flags, end) }
}

// Of the edges from `low` on, a state's chain has only its own, and skips none of them.
spec fn are_chains(edges: [Edge], way: Way, first: [u32], next: [u32], low: Int) -> Bool {
  next.size == edges.size
    and low >= 0
    and (every state, index in first {
      if index < edges.size { edges[index].source(way) == state }
    })
    and every index in low..edges.size {
      state = edges[index].source(way)
      state < first.size
        and first[state] <= index
        and (if next[index] < edges.size { edges[next[index]].source(way) == state })
        and every later in index + 1..edges.size {
          if edges[later].source(way) == state { next[index] <= later }
        }
    }
}

proof fn target_is_connected(edges: [Edge], way: Way, start: Size, edge: Edge) {
  require edges.has(edge), edge.is_followed(way), connects(edges, way, start, edge.source(way))
  claim connects(edges, way, start, edge.target(way))

  prove every steps: Steps {
    if connects_in(edges, way, start, edge.source(way), steps.count) {
      connects(edges, way, start, edge.target(way))
    }
  } by {
    prove connects_in(edges, way, start, edge.source(way), max(steps.count, 0))
    is_connected(edges, way, start, edge.target(way), Steps { count: max(steps.count, 0) + 1 })
  }
}

proof fn is_connected(edges: [Edge], way: Way, start: Size, state: Size, steps: Steps) {
  require connects_in(edges, way, start, state, steps.count)
  claim connects(edges, way, start, state)
}

// A walk back has every state that leads to one of its own.
proof fn none_leads_in(edges: [Edge], flags: [Bool]) {
  require is_closed(edges, :backward, flags)
  claim every start: Size {
    every state: Size {
      if connects(edges, :forward, start, state) and is_set(flags, state) { is_set(flags, start) }
    }
  }

  prove every steps: Steps {
    every start: Size {
      every state: Size {
        if connects_in(edges, :forward, start, state, steps.count) and is_set(flags, state) {
          is_set(flags, start)
        }
      }
    }
  } by {
    none_leads_in_within(edges, flags, start, steps.count)
  }
}

proof fn none_leads_in_within(edges: [Edge], flags: [Bool], start: Size, steps: Int) {
  require is_closed(edges, :backward, flags)
  claim every state: Size {
    if connects_in(edges, :forward, start, state, steps) and is_set(flags, state) {
      is_set(flags, start)
    }
  }

  if steps > 0 { none_leads_in_within(edges, flags, start, steps - 1) }
}
