const state_count = 6

type Node = u32 where it < state_count

fn edges_of(links: [(Node, Node, Bool)]) -> List<Edge> {
  links.map(((from, to, is_stale)) => Edge { from, to, move: Move { thread: 0 }, is_stale })
}

// The fewest edges from `start` to each state that it leads to.
fn distances(edges: [Edge], start: Size) -> Map<Size, Int> {
  var found = Map.of_pairs([(start, 0)])
  for distance in 0..state_count {
    for edge in edges {
      if found.get(edge.from) == distance and not found.has(edge.to) {
        found[edge.to] = distance + 1
      }
    }
  }

  found
}

test "a fresh walk finds a shortest way to each state that needs no stale step" (
  links: List<(Node, Node, Bool)>,
) {
  edges = edges_of(links)
  expected = distances(edges.filter(edge => not edge.is_stale), 0)
  var walk = Walk(edges, state_count, :fresh)
  walk.spread_from(0)
  for state in 1..state_count {
    expect walk.is_reached[state] == expected.has(state)
    if not walk.is_reached[state] { continue }
    edge = edges[walk.reached_by[state]]
    expect edge.to == state and not edge.is_stale and expected[edge.from] == expected[state] - 1
  }
}

test "there's a trap exactly when some state leads to no end" (
  links: List<(Node, Node, Bool)>,
  end_nodes: List<Node>,
  ranks: [u32; state_count],
) {
  edges = edges_of(links)
  ends = end_nodes.map(end => Size(end))
  onward = List.filled_by(state_count, state => distances(edges, state))
  trap = find_trap(edges, ranks, ends)
  expect (trap is none) == onward.all(found => ends.any(end => found.has(end)))

  is_trapped = trap else return
  expect is_trapped.has(true) and not ends.any(end => is_trapped[end])
  for state in 0..state_count {
    if is_trapped[state] {
      expect List.filled_by(state_count, other => onward[state].has(other)) == is_trapped
    }
  }
}

test "a loop that leads on to another isn't a trap" {
  edges = edges_of([(0, 2, false), (2, 3, false), (3, 2, false), (3, 1, false), (1, 1, false)])
  expect find_trap(edges, [0, 1, 2, 3], []) == [false, true, false, false]
  expect find_trap(edges, [0, 1, 2, 3], [1]) is none
}

test "of two traps, the one with the lower rank is found" {
  edges = edges_of([(0, 1, false), (0, 2, false), (1, 1, false), (2, 2, false)])
  expect find_trap(edges, [0, 1, 2], []) == [false, true, false]
  expect find_trap(edges, [0, 2, 1], []) == [false, false, true]
}
