// Runs a program one instruction at a time. The caller chooses each move.
part machine_rules

import bytes { Bytes }
import ./expression { Expression }
import ./memory { Memory }
import ./program { Access, Action, Instruction, Operation, Program }

pub data State {
  counters: List<Size>,  // The index of each thread's next instruction.
  registers: List<Int>,
  memory: Memory,
}

pub State is Bytes

// Runs a thread's next instruction. If that's an access, `ahead` chooses the store that it reads or
// follows, counting from the newest one that the thread has seen.
pub data Move { thread: Size, ahead: Size = 0 }

// The positions in a location's history that a step read and wrote.
pub data Effect {
  read: Size? = none,
  written: Size? = none,
  is_stale: Bool = false,  // It read or followed a store that wasn't the newest.
}

// The final value of each register, and then of each location.
pub data Outcome { values: List<Int> }

// The program's own arithmetic failed.
pub data Fault { line: Int, message: Text }

pub fn State.new(program: Program) -> State {
  claim result.counters.size == program.threads.size and result.counters.all(at => at == 0)
  claim result.registers.size == program.registers.size and result.registers.all(r => r == 0)
  claim result.memory.is_initial(program.initial_values, program.threads.size)

  State {
    counters: List.filled(program.threads.size, 0),
    registers: List.filled(program.registers.size, 0),
    memory: Memory(program.initial_values, program.threads.size),
  }
}

pub fn State.next_instruction(self, program: Program, thread: Size) -> read Instruction? {
  program.threads[thread].code.get(@counters[thread])
}

// Returns none until every thread has ended.
pub fn State.outcome(self, program: Program) -> Outcome? {
  claim (result is none)
    == any thread in 0..@counters.size { @action_of(program, thread) is not none }
  claim if result is some(outcome) {
    outcome.values.size == @registers.size + @memory.histories.size
      and outcome.values[..@registers.size] == @registers
      and every location, history in @memory.histories {
        history.last()?.value == outcome.values[@registers.size + location]
      }
  }

  for thread in 0..@counters.size {
    if @next_instruction(program, thread) is not none { return none }
  }

  Outcome { values: @registers + @memory.newest_values() }
}

// The moves that have to be tried from this state. `step` may still refuse some of them.
pub fn State.moves(self, program: Program) -> List<Move> {
  claim every move: Move { result.has(move) == @is_tried(program, move) }
  claim every move in result { @can_move(program, move) }

  // They're every choice of a thread and a store, unless there's a local step to run first.
  claim (result.size == 1 and @has_local_step(program, result[0].thread)) or every move: Move {
    if @can_move(program, move) { result.has(move) }
  }

  var moves = List<Move>()
  for thread in 0..@counters.size {
    instruction = @next_instruction(program, thread) else continue
    match instruction.action {
      :access(access) => for ahead in 0..@memory.readable(thread, access.location).size {
        invariant every move: Move {
          moves.has(move)
            == (@can_move(program, move)
              and (move.thread < thread or (move.thread == thread and move.ahead < ahead)))
        }

        moves.push(Move { thread, ahead })
      }
      :fence(:full) => moves.push(Move { thread })

      // The others get a turn at the end of a loop, or one that never ends would hide their faults.
      :jump_unless(_, target) if target <= @counters[thread] => moves.push(Move { thread })

      // No other thread can affect or observe these, so running them first loses nothing.
      :fence(_) | :set(_, _) | :jump_unless(_, _) => return [Move { thread }]
    }
  }

  moves
}

// The positions of the stores that a thread's access could read now.
pub fn State.readable_by(self, access: Access, thread: Size) -> List<Size> {
  var positions = List<Size>()
  history = @memory.histories[access.location]
  for position in @memory.seen(thread, access.location)..history.size {
    writes = access.operation.writes(history[position].value, @registers)
    if not writes or @memory.has_room_after(access.location, position) { positions.push(position) }
  }

  positions
}

// Returns none if the move would come between an update and the store that it read.
pub fn State.step(edit self, program: Program, move: Move) -> Effect? {
  claim if succeeds { (result is none) == (old self).is_blocked(program, move) }
  claim if succeeds and result is some(effect) { @is_after_step(old self, program, move, effect) }

  instruction = program.threads[move.thread].code[@counters[move.thread]]
  var effect = Effect {}, next = @counters[move.thread] + 1
  {
    match instruction.action {
      :set(register, value) => @registers[register] = value.evaluate(@registers)
      :access(access) => effect = try @access(access, move)
      :fence(mark) => @memory.fence(move.thread, mark)
      :jump_unless(condition, target) => if condition.evaluate(@registers) == 0 { next = target }
    }
  } catch e {
    fail Fault { line: instruction.line, message: e.message }
  }

  @counters[move.thread] = next
  effect
}

// The same as `step`, but it leaves this state as it is.
pub fn State.after(self, program: Program, move: Move) -> (State, Effect)? {
  claim if succeeds { (result is none) == @is_blocked(program, move) }
  claim if succeeds and result is some((next, effect)) {
    next.is_after_step(self, program, move, effect)
  }

  var next = copy self
  effect = try next.step(program, move)
  (next, effect)
}

fn State.access(edit self, access: Access, move: Move) -> Effect? {
  claim @counters == old @counters
  claim if succeeds { (result is none) == (old self).blocks(access, move) }
  claim if succeeds and result is some(effect) { @is_after_access(old self, access, move, effect) }

  Access { operation, location, mark, register } = access
  Move { thread, ahead } = move
  is_stale = ahead < @memory.readable(thread, location).size - 1
  found = @memory.readable(thread, location)[ahead].value
  var effect = Effect { is_stale }
  if not operation.writes(found, @registers) {
    effect.read = @memory.load(thread, location, ahead, mark)
  } else {
    // This is asked first, so that a value which can't be written can't overflow either.
    if not @memory.has_room_after(location, @memory.seen(thread, location) + ahead) { return none }
    value = operation.new_value(found, @registers)
    if operation is :store(_) {
      effect.written = try @memory.store(thread, location, ahead, value, mark)
    } else {
      position = try @memory.update(thread, location, ahead, value, mark)
      effect.read = position
      effect.written = position + 1
    }
  }

  if register is some(index) { @registers[index] = found }
  effect
}
