// Runs a program, one line at a time. The student's steps and the server's search both go through
// `step`, so they play by the same rules.
import ./program {
  Instruction, LockId, Program, Promise, SemaphoreId, Source, Sync, ThreadId, VariableId, max_locks,
  max_semaphores, max_threads, max_variables,
}

// A search keeps many of these, so they're small and hold no pointers.
pub data State {
  lines_done: [u8; max_threads] = [0; max_threads],
  registers: [i16; max_threads] = [0; max_threads],
  values: [i16; max_variables] = [0; max_variables],
  holders: [u8?; max_locks] = [none; max_locks],
  permits: [u16; max_semaphores] = [0; max_semaphores],
  bad_unlock_by: u8? = none,  // the thread that unlocked a lock which it didn't hold
}

pub type Failure = broken_promise | deadlock | bad_unlock | lock_left_held

// Why a thread can't take a step.
pub type Obstacle =
  | finished
  | lock_held(lock: LockId, holder: u8)
  | no_permit(SemaphoreId)
  | waiting_for(VariableId, i16)

pub fn start(program: Program) -> State {
  claim every thread in 0..max_threads {
    result.lines_done[thread] == 0 and result.registers[thread] == 0
  }

  claim every id in 0..max_variables {
    result.values[id] == if id < program.variables.size { program.variables[id].initial } else { 0 }
  }

  claim every id in 0..max_semaphores {
    result.permits[id]
      == if id < program.semaphores.size { program.semaphores[id].permits } else { 0 }
  }

  claim every lock in 0..max_locks { result.holders[lock] is none }
  claim result.bad_unlock_by is none

  var state = State {}
  for id, variable in program.variables { state.values[id] = variable.initial }
  for id, semaphore in program.semaphores { state.permits[id] = semaphore.permits }
  state
}

// Returns none if the thread has finished, or if the program has no such thread.
pub fn next_instruction(program: Program, state: State, thread: ThreadId) -> Instruction? {
  code = try program.threads.get(thread)
  line = try code.lines.get(state.lines_done[thread])
  line.instruction()
}

pub fn obstacle(program: Program, state: State, thread: ThreadId) -> Obstacle? {
  claim (result is none) == is_runnable(program, state, thread)

  // The reason that a student is given is the real one.
  claim if result is some(reason) { is_stopped_by(program, state, thread, reason) }

  instruction = next_instruction(program, state, thread) else return :finished
  match instruction {
    :sync(:lock(lock)) => :lock_held(lock, try state.holders[lock])
    :sync(:wait(semaphore)) => if state.permits[semaphore] == 0 {
      :no_permit(semaphore)
    } else {
      none
    }
    :wait_until(variable, value) => {
      if state.values[variable] == value { none } else { :waiting_for(variable, value) }
    }
    :read(_) | :write(_, _) | :write_if_positive(_, _) | :sync(:unlock(_) | :signal(_)) => none
  }
}

pub fn is_finished(program: Program, state: State) -> Bool {
  claim result == all_finished(program, state)

  for thread in 0..max_threads {
    if next_instruction(program, state, thread) is not none { return false }
  }

  true
}

fn can_any_run(program: Program, state: State) -> Bool {
  claim result == any thread in 0..max_threads { is_runnable(program, state, thread) }

  for thread in 0..max_threads {
    if obstacle(program, state, thread) is none { return true }
  }

  false
}

// The sum that a promise is about.
pub fn promised_sum(promise: Promise, state: State) -> Int {
  promise.terms.sum(variable => Int(state.values[variable]))
}

// The first of the program's promises that this state breaks.
pub fn broken_promise(program: Program, state: State) -> read Promise? {
  claim (result is none) == not breaks_a_promise(program, state)
  claim if result is some(promise) {
    program.promises.has(promise) and is_broken(promise, program, state)
  }

  program.promises.first_where(promise => {
    sum = promised_sum(promise, state)
    is_kept = match promise.relation {
      :equals => sum == promise.bound
      :at_most => sum <= promise.bound
      :at_least => sum >= promise.bound
    }

    not is_kept and (promise.timing is :always or is_finished(program, state))
  })
}

// A thread that has finished, and still holds a lock.
pub fn finished_holder(program: Program, state: State) -> ThreadId? {
  claim (result is none) == not leaves_a_lock_held(program, state)
  claim if result is some(thread) { has_finished_holding(program, state, thread) }

  for holder in state.holders {
    if holder is some(thread) and next_instruction(program, state, thread) is none { return thread }
  }

  none
}

// The locks that a thread holds, in the program's order.
pub fn locks_held(state: State, thread: ThreadId) -> List<LockId> {
  claim every lock in 0..max_locks { result.has(lock) == (state.holders[lock] == u8(thread)) }
  claim every at in 1..result.size { result[at - 1] < result[at] }

  var locks = List<LockId>()
  for lock, holder in state.holders {
    if holder == u8(thread) { locks.push(lock) }
  }

  locks
}

// If a state fails in several ways, this names the first of them: a bad unlock, a broken promise, a
// lock left held, a deadlock.
pub fn failure(program: Program, state: State) -> Failure? {
  claim (result is none) == is_healthy(program, state)
  claim if result is :deadlock { is_deadlocked(program, state) }
  claim if result is :broken_promise { breaks_a_promise(program, state) }
  claim if result is :lock_left_held { leaves_a_lock_held(program, state) }
  claim (result is :bad_unlock) == (state.bad_unlock_by is not none)
  claim if result is :lock_left_held | :deadlock { not breaks_a_promise(program, state) }
  claim if result is :deadlock { not leaves_a_lock_held(program, state) }

  if state.bad_unlock_by is not none { return :bad_unlock }
  if broken_promise(program, state) is not none { return :broken_promise }
  if finished_holder(program, state) is not none { return :lock_left_held }
  if is_finished(program, state) or can_any_run(program, state) { none } else { :deadlock }
}

// Returns the state after the thread's next line, or none if it can't run. A failure ends the run,
// so nothing runs after one.
pub fn step(program: Program, state: State, thread: ThreadId) -> State? {
  // A blocked thread is never stepped, and until the run fails, any other with a line left can be.
  claim (result is not none) == (is_runnable(program, state, thread) and is_healthy(program, state))

  // A step moves its own thread on by one line, and no other.
  claim if result is some(after) {
    every id in 0..max_threads {
      after.lines_done[id] == state.lines_done[id] + if id == thread { 1 } else { 0 }
    }
  }

  // The line has its effect, and the rest of the state stays as it was.
  claim if result is some(after) {
    due_instruction(program, state, thread) is some(code)
      and is_effect_of(code, thread, state, after)
  }

  // Nobody loses a lock through another thread's step. That follows from the claims above, but it
  // doesn't go by `is_effect_of`, so it would catch a slip that was made both there and in the
  // code.
  claim if result is some(after) {
    every lock in 0..max_locks {
      if state.holders[lock] is some(holder) and holder != thread { after.holders[lock] == holder }
    }
  }

  // Only a thread's last line can leave a lock held, and then no other thread is to blame.
  claim if result is some(after) {
    every id in 0..max_threads {
      if has_finished_holding(program, after, id) { id == thread }
    }
  }

  if obstacle(program, state, thread) is not none { return none }
  if failure(program, state) is not none { return none }

  var after = state
  after.execute(try next_instruction(program, state, thread), thread)
  after.lines_done[thread] += 1
  after
}

fn State.execute(edit self, instruction: Instruction, thread: ThreadId) {
  register = @registers[thread]
  match instruction {
    :read(variable) => @registers[thread] = @values[variable]
    :write(variable, source) => @values[variable] = evaluate(source, register)
    :write_if_positive(variable, source) => {
      if register > 0 { @values[variable] = evaluate(source, register) }
    }
    :wait_until(_, _) => {}
    :sync(:lock(lock)) => @holders[lock] = u8(thread)
    :sync(:unlock(lock)) => {
      if @holders[lock] == u8(thread) { @holders[lock] = none } else { @bad_unlock_by = u8(thread) }
    }
    :sync(:wait(semaphore)) => @permits[semaphore] -= 1
    :sync(:signal(semaphore)) => @permits[semaphore] += 1
  }
}

fn evaluate(source: Source, register: i16) -> i16 {
  match source {
    :constant(value) => value
    :register_plus(amount) => register + amount
  }
}

// The rest of this file defines the words that claims use. It's kept apart from the code above, so
// that one slip can't change both.

// The state that a schedule leads to, or none if any of its steps is illegal.
pub spec fn replayed(program: Program, schedule: [ThreadId]) -> State? {
  last = schedule.last() else return start(program)
  step(program, try replayed(program, schedule[..schedule.size - 1]), last)
}

pub spec fn has_line_left(program: Program, state: State, thread: ThreadId) -> Bool {
  thread < program.threads.size and state.lines_done[thread] < program.threads[thread].lines.size
}

pub spec fn is_runnable(program: Program, state: State, thread: ThreadId) -> Bool {
  if not has_line_left(program, state, thread) { return false }
  match program.threads[thread].lines[state.lines_done[thread]] {
    :given(:sync(:lock(lock))) | :added(:lock(lock)) => state.holders[lock] is none
    :given(:sync(:wait(semaphore))) | :added(:wait(semaphore)) => state.permits[semaphore] > 0
    :given(:wait_until(variable, value)) => state.values[variable] == value
    else => true
  }
}

// The instruction that a thread has come to, if it has a line left.
pub spec fn due_instruction(program: Program, state: State, thread: ThreadId) -> Instruction? {
  if not has_line_left(program, state, thread) { return none }
  match program.threads[thread].lines[state.lines_done[thread]] {
    :given(instruction) => instruction
    :added(sync) => :sync(sync)
  }
}

pub spec fn is_stopped_by(
  program: Program,
  state: State,
  thread: ThreadId,
  reason: Obstacle,
) -> Bool {
  code = due_instruction(program, state, thread)
  match reason {
    :finished => code is none
    :lock_held(lock, holder) => code == :sync(:lock(lock)) and state.holders[lock] == holder
    :no_permit(id) => code == :sync(:wait(id)) and state.permits[id] == 0
    :waiting_for(id, value) => code == :wait_until(id, value) and state.values[id] != value
  }
}

// Says what each register, variable, lock and semaphore holds after a thread runs an instruction.
pub spec fn is_effect_of(code: Instruction, thread: ThreadId, before: State, after: State) -> Bool {
  register = before.registers[thread]
  are_registers_right = every id in 0..max_threads {
    after.registers[id] == match code {
      :read(variable) if id == thread => before.values[variable]
      else => before.registers[id]
    }
  }

  are_values_right = every id in 0..max_variables {
    after.values[id] == match code {
      :write(target, source) if target == id => stored(source, register)
      :write_if_positive(target, source) if target == id and register >= 1 =>
        stored(source, register)
      else => Int(before.values[id])
    }
  }

  are_holders_right = every id in 0..max_locks {
    holder = before.holders[id]
    after.holders[id] == match code {
      :sync(:lock(lock)) if lock == id => some(u8(thread))
      :sync(:unlock(lock)) if lock == id and holder == u8(thread) => none
      else => holder
    }
  }

  are_permits_right = every id in 0..max_semaphores {
    after.permits[id] - before.permits[id] == match code {
      :sync(:signal(semaphore)) if semaphore == id => 1
      :sync(:wait(semaphore)) if semaphore == id => -1
      else => 0
    }
  }

  is_blame_right = after.bad_unlock_by == match code {
    :sync(:unlock(lock)) if before.holders[lock] != u8(thread) => some(u8(thread))
    else => none
  }

  are_registers_right
    and are_values_right
    and are_holders_right
    and are_permits_right
    and is_blame_right
}

spec fn stored(source: Source, register: Int) -> Int {
  match source {
    :constant(value) => Int(value)
    :register_plus(amount) => register + amount
  }
}

pub spec fn all_finished(program: Program, state: State) -> Bool {
  every thread in 0..max_threads { not has_line_left(program, state, thread) }
}

pub spec fn is_deadlocked(program: Program, state: State) -> Bool {
  not all_finished(program, state)
    and every thread in 0..max_threads { not is_runnable(program, state, thread) }
}

pub spec fn has_finished_holding(program: Program, state: State, thread: ThreadId) -> Bool {
  not has_line_left(program, state, thread)
    and any lock in 0..max_locks { state.holders[lock] == u8(thread) }
}

pub spec fn leaves_a_lock_held(program: Program, state: State) -> Bool {
  any thread in 0..max_threads { has_finished_holding(program, state, thread) }
}

pub spec fn breaks_a_promise(program: Program, state: State) -> Bool {
  any promise in program.promises { is_broken(promise, program, state) }
}

pub spec fn is_broken(promise: Promise, program: Program, state: State) -> Bool {
  if promise.timing is :at_end and not all_finished(program, state) { return false }
  sum = promise.terms.sum(variable => Int(state.values[variable]))
  (sum > promise.bound and promise.relation is not :at_least)
    or (sum < promise.bound and promise.relation is not :at_most)
}

pub spec fn is_healthy(program: Program, state: State) -> Bool {
  state.bad_unlock_by is none
    and not breaks_a_promise(program, state)
    and not leaves_a_lock_held(program, state)
    and not is_deadlocked(program, state)
}
