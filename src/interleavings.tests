// A plain account of hangs, stale outcomes and best executions, from the words of README.md and
// NOTES.md. It lets any thread move at any time, and shares only single steps with the search.
import bytes
import ./machine { Move, Outcome, State }
import ./program { Program }

data Link { from: Size, to: Size, is_stale: Bool }

// All that can follow a state, which is the first of these.
pub type Interleavings { program: read Program, states: List<State>, links: List<Link> }

pub fn of(program: Program) -> Interleavings { starting_at(program, State(program)) }

pub fn starting_at(program: Program, take start: State) -> Interleavings {
  var states: List<State> = [start], links = List<Link>(), from = 0
  var numbers = Map.of_pairs([(bytes.encode(start), 0)])
  while from < states.size {
    state = copy states[from]
    for move in every_move(program, state) {
      (next, effect) = state.after(program, move) else continue
      to = numbers.get_or_insert(bytes.encode(next), states.size)
      if to == states.size { states.push(next) }
      links.push(Link { from, to, is_stale: effect.is_stale })
    }

    from += 1
  }

  Interleavings { program, states, links }
}

fn every_move(program: Program, state: State) -> List<Move> {
  var moves = List<Move>()
  for thread in 0..program.threads.size {
    instruction = state.next_instruction(program, thread) else continue
    choices = if instruction.action is :access(access) {
      state.memory.readable(thread, access.location).size
    } else {
      1
    }

    for ahead in 0..choices { moves.push(Move { thread, ahead }) }
  }

  moves
}

pub fn Interleavings.can_end(self) -> Bool {
  @states.any(state => state.outcome(@program) is not none)
}

// Some execution reaches a point from which no execution ends.
pub fn Interleavings.can_hang(self) -> Bool {
  @leading_to(@states.map(state => state.outcome(@program) is not none)).has(false)
}

// Also flags each state that leads to a flagged one.
fn Interleavings.leading_to(self, take flags: List<Bool>) -> List<Bool> {
  loop {
    before = copy flags
    for _, link in reverse @links {
      if flags[link.to] { flags[link.from] = true }
    }

    if flags == before { return flags }
  }
}

// Whether the first state can always come round again.
pub fn Interleavings.only_repeats(self) -> Bool {
  not @leading_to(List.filled_by(@states.size, index => index == 0)).has(false)
}

// The lines of the instructions that the thread can still run.
pub fn Interleavings.lines_left(self, thread: Size) -> List<Int> {
  @states.filter_map(state => state.next_instruction(@program, thread)?.line)
}

// The outcomes of the executions that have no stale step.
pub fn Interleavings.fresh_outcomes(self) -> List<Outcome> {
  var fresh = Set.of([Size(0)])
  loop {
    count = fresh.size
    for link in @links {
      if fresh.has(link.from) and not link.is_stale { fresh.add(link.to) }
    }

    if fresh.size == count {
      return fresh.filter_map(index => @states[index].outcome(@program))
    }
  }
}

// The length of a shortest execution, and the fewest stale steps that one of that length has.
pub type Cost = (Int, Int)

// The cost of each final state, which is encoded.
pub fn Interleavings.best_ways_to_ends(self) -> Map<List<u8>, Cost> {
  // The links are in breadth-first order, so a state's cost is settled before any leaves it.
  var costs = Map<Size, Cost>()
  costs[0] = (0, 0)
  for link in @links {
    (length, stale_steps) = costs[link.from]
    cost = (length + 1, stale_steps + Int(link.is_stale))
    edit best = costs.get_or_insert(link.to, cost)
    if cost < best { best = cost }
  }

  var ends = Map<List<u8>, Cost>()
  for index, state in @states {
    if state.outcome(@program) is not none { ends[bytes.encode(state)] = costs[index] }
  }

  ends
}
