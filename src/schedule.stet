// Chooses the state that a search expands next. It's never told the budget, so a larger one only
// carries the same search further, and can't lose an outcome.
//
// It takes turns. A broad turn carries on breadth first, which can't get lost in a loop, but in a
// large program may reach no outcome. So a deep turn of the same length follows, and dives from
// where that got to. The next one starts afresh, in case it was lost, and the turns get longer.
// Their lengths are in units of the budget.
import random
import ./state_graph { Edge }
import ./tour { Node, Tour }

pub type Schedule {
  broad: Tour,            // It passes over the states that a dive has expanded.
  deep: List<Size> = [],  // The states that the dive has yet to try, with the next one last.
  is_deep: Bool = false,
  turn_length: Size = 1,
  turn_end: Size = 1,
  rng: random.Rng = random.new(0),  // The seed is fixed, so every run is the same.
}

pub fn Schedule.new(nodes: [Node]) -> Schedule { Schedule { broad: Tour(nodes) } }

pub fn Schedule.next_state(
  edit self,
  nodes: [Node],
  edges: [Edge],
  is_expanded: [Bool],
  spent: Size,
) -> Size? {
  claim (result is none) == not is_expanded.has(false)
  claim if result is some(state) { is_expanded.get(state) == false }

  if spent >= @turn_end { @start_turn(spent) }
  while @deep.pop() is some(state) {
    if not is_expanded[state] { return state }
  }

  while @broad.next_state(nodes, edges) is some(state) {
    if not is_expanded[state] { return state }
  }

  is_expanded.find(false)  // The tour leaves none, but this way no proof rests on that.
}

fn Schedule.start_turn(edit self, spent: Size) {
  @is_deep = not @is_deep
  @deep.clear()
  if not @is_deep { @turn_length = spent / 2 + 1 }  // Each pair of turns doubles what's spent.
  @turn_end = spent + @turn_length
}

// Takes the edges of the state that was just expanded. A dive tries them in a random order, since
// with any fixed one it could run a spinning thread forever, and never the one that it waits for.
pub fn Schedule.follow(edit self, edges: [Edge]) {
  if not @is_deep { return }
  first = @deep.size
  for edge in edges { @deep.push(edge.to) }
  @rng.shuffle(edit @deep[first..])
}
