// Explores a program's states breadth first, within a budget.
import bytes
import ./machine { Move, Outcome, State }
import ./program { Program }

// Trying a move costs one unit of the budget for each this many bytes of the state, rounded up. A
// loop can make a history grow without end, so counting states alone wouldn't limit time or memory.
const bytes_per_unit = 512

// The best way found to a state: the shortest, and of those the one with the fewest stale steps.
data Route { previous: Size, move: Move, length: Size, stale_steps: Size }

pub type Exploration {
  pub readonly is_finished: Bool = false,
  pub readonly spent: Size = 0,
  pub readonly outcomes: Map<Outcome, Size> = Map(),  // Each has the state with its best route.
  states: Set<List<u8>> = Set(),  // These are encoded to save memory, in the order they were found.
  routes: List<Route> = [],  // There's one for each state.
}

pub fn explore(program: Program, budget: Size) -> Exploration {
  claim if succeeds { result.spent <= budget }

  var search = Exploration {}
  start = Route { previous: 0, move: Move { thread: 0 }, length: 0, stale_steps: 0 }
  search.reach(program, State(program), start)

  var next = 0
  while next < search.states.size {
    if not search.expand(program, next, budget) { return search }
    next += 1
  }

  search.is_finished = true
  search
}

// Tries every move from a state. Returns false if the budget ran out first.
fn Exploration.expand(edit self, program: Program, index: Size, budget: Size) -> Bool {
  state = bytes.try_decode<State>(@states.key_at(index)) else panic("`reach` encoded this state")
  cost = @states.key_at(index).size.ceil_div(bytes_per_unit)
  route = @routes[index]
  for move in state.moves(program) {
    if cost > budget - @spent { return false }
    @spent += cost
    var successor = copy state
    effect = successor.step(program, move) else continue
    stale_steps = route.stale_steps + Int(effect.is_stale)
    @reach(program, successor, Route {
      previous: index,
      move,
      length: route.length + 1,
      stale_steps,
    })
  }

  true
}

fn Exploration.reach(edit self, program: Program, state: State, route: Route) {
  key = bytes.encode(state)
  index = @states.position(key) else @states.size
  if index == @states.size {
    @states.put(key)
    @routes.push(route)
  } else if route.length == @routes[index].length
      and route.stale_steps < @routes[index].stale_steps {
    // A state at this depth hasn't been expanded yet, so no other route depends on this one.
    @routes[index] = route
  } else {
    return
  }

  outcome = state.outcome(program) else return
  best = @outcomes.get_or_insert(outcome, index)
  if route.stale_steps < @routes[best].stale_steps { @outcomes[outcome] = index }
}

pub fn Exploration.state_count(self) -> Size { @states.size }

pub fn Exploration.sorted_outcomes(self) -> List<Outcome> {
  @outcomes.keys().sorted_by(outcome => outcome.values[..])
}

// Returns moves that lead from the start to one of the outcomes that were found.
pub fn Exploration.execution(self, outcome: Outcome) -> List<Move> {
  var index = @outcomes.get(outcome) else panic("the outcome was found by this exploration")
  var moves = List<Move>()
  while index != 0 {
    moves.push(@routes[index].move)
    index = @routes[index].previous
  }

  moves.reversed()
}
