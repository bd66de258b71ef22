// What a move is and what it does, for the claims on State.
part of machine

// The thread's next action, or none if it has ended.
pub spec fn State.action_of(self, program: Program, thread: Size) -> Action? {
  counter = try @counters.get(thread)
  (try (try program.threads.get(thread)).code.get(counter)).action
}

// The thread hasn't ended, and if it's at an access, the move names a store that exists.
pub spec fn State.can_move(self, program: Program, move: Move) -> Bool {
  action = @action_of(program, move.thread) else return false
  :access(access) = action else return move.ahead == 0
  @memory.has_store(access.location, @chosen_position(move, access.location))
}

spec fn State.chosen_position(self, move: Move, location: Size) -> Int {
  move.ahead
    + if @memory.threads.get(move.thread) is some(views) { views.seen.at(location) } else { 0 }
}

// The thread's next step uses only its own registers and views, and doesn't go round a loop.
pub spec fn State.has_local_step(self, program: Program, thread: Size) -> Bool {
  match @action_of(program, thread) {
    some(:set(_, _)) => true
    some(:fence(mark)) => mark != :full
    some(:jump_unless(_, target)) => target > @counters[thread]
    some(:access(_)) | none => false
  }
}

// Any move, except that the first thread with a local step has to take it.
pub spec fn State.is_tried(self, program: Program, move: Move) -> Bool {
  rivals = if @has_local_step(program, move.thread) { move.thread } else { @counters.size }
  @can_move(program, move) and every other in 0..rivals { not @has_local_step(program, other) }
}

// The move would write where an update already is. No other move may be refused.
pub spec fn State.is_blocked(self, program: Program, move: Move) -> Bool {
  @action_of(program, move.thread) is some(:access(access)) and @blocks(access, move)
}

spec fn State.blocks(self, access: Access, move: Move) -> Bool {
  position = @chosen_position(move, access.location)
  @memory.has_store(access.location, position)
    and @memory.has_update_at(access.location, position + 1)
    and is_write(access.operation, @memory.histories[access.location][position].value, @registers)
}

// The moving thread has run its next instruction, and nothing else has changed.
pub spec fn State.is_after_step(
  self,
  earlier: State,
  program: Program,
  move: Move,
  effect: Effect,
) -> Bool {
  action = earlier.action_of(program, move.thread) else return false
  next = if action is :jump_unless(condition, target) and gives(condition, earlier.registers, 0) {
    target
  } else {
    earlier.counters[move.thread] + 1
  }

  @counters == earlier.counters.with_item_at(move.thread, next)
    and (action is :access(_) or effect == Effect {})
    and match action {
      :access(access) => @is_after_access(earlier, access, move, effect)
      :fence(mark) => @registers == earlier.registers
        and @memory.is_after_fence(earlier.memory, move.thread, mark)
      :set(register, value) => @memory == earlier.memory
        and register < @registers.size
        and gives(value, earlier.registers, @registers[register])
        and @has_set(earlier, register, @registers[register])
      :jump_unless(_, _) => @memory == earlier.memory and @registers == earlier.registers
    }
}

// The memory has had this access, with the move's thread and store and the instruction's location
// and mark. The register has the value of that store, and the effect names it.
spec fn State.is_after_access(
  self,
  earlier: State,
  access: Access,
  move: Move,
  effect: Effect,
) -> Bool {
  Access { operation, location, mark, register } = access
  position = earlier.chosen_position(move, location)
  if not earlier.memory.has_store(location, position) { return false }
  history = earlier.memory.histories[location]
  found = history[position].value
  writes = is_write(operation, found, earlier.registers)
  reads = operation is not :store(_)
  is_right_in_memory = if writes {
    @memory.has_store(location, position + 1) and {
      value = @memory.histories[location][position + 1].value
      is_written_by(operation, found, earlier.registers, value)
        and @memory.is_after_write(
          earlier.memory, move.thread, location, position, value, mark, reads,
        )
    }
  } else {
    @memory.is_after_load(earlier.memory, move.thread, location, position, mark)
  }

  is_right_in_memory
    and @has_set(earlier, register, found)
    and (if reads { effect.read == position } else { effect.read is none })
    and (if writes { effect.written == position + 1 } else { effect.written is none })
    and effect.is_stale == (position != history.size - 1)
}

spec fn State.has_set(self, earlier: State, register: Size?, value: Int) -> Bool {
  @registers.size == earlier.registers.size and every index, now in @registers {
    now == if register == index { value } else { earlier.registers[index] }
  }
}

spec fn is_write(operation: Operation, found: Int, registers: [Int]) -> Bool {
  match operation {
    :load => false
    :store(_) | :add(_) | :swap(_) => true
    :cas(expected, _) => gives(expected, registers, found)
  }
}

spec fn is_written_by(operation: Operation, found: Int, registers: [Int], value: Int) -> Bool {
  match operation {
    :load => false
    :add(amount) => gives(amount, registers, value - found)
    :store(new) | :swap(new) | :cas(_, new) => gives(new, registers, value)
  }
}

spec fn gives(expression: Expression, registers: [Int], value: Int) -> Bool {
  expression.evaluate(registers) returns actual and actual == value
}
