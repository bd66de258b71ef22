// What a move is and what it does, for the claims on State.
part of machine

// The thread's next action, or none if it has ended.
pub spec fn State.action_of(self, program: Program, thread: Size) -> Action? {
  counter = try @counters.get(thread)
  (try (try program.threads.get(thread)).code.get(counter)).action
}

// The thread hasn't ended, and if it's at an access, the move names a store that exists.
pub spec fn State.can_move(self, program: Program, move: Move) -> Bool {
  action = @action_of(program, move.thread) else return false
  :access(access) = action else return move.ahead == 0
  @memory.has_store(access.location, @chosen_position(move, access.location))
}

spec fn State.chosen_position(self, move: Move, location: Size) -> Int {
  move.ahead
    + if @memory.threads.get(move.thread) is some(views) { views.seen.at(location) } else { 0 }
}

// The thread's next step uses only its own registers and views, and doesn't go round a loop.
pub spec fn State.has_local_step(self, program: Program, thread: Size) -> Bool {
  match @action_of(program, thread) {
    some(:set(_, _)) => true
    some(:fence(mark)) => mark != :full
    some(:jump_unless(_, target)) => target > @counters[thread]
    some(:access(_)) | none => false
  }
}
