// A slow, plain model of the threads' rules in README.md and NOTES.md. It calls nothing in machine,
// search or holds, so that one slip can't change both sides of a comparison.
import ./machine { Failure }
import ./program { Instruction, Program, Promise, Source, ThreadId }

pub data World {
  lines_done: List<Int>,
  registers: List<Int>,
  values: List<Int>,
  holders: List<Int?>,
  permits: List<Int>,
  culprit: Int? = none,  // the thread that made a bad unlock
}

pub fn start(program: Program) -> World {
  World {
    lines_done: program.threads.map(_ => 0),
    registers: program.threads.map(_ => 0),
    values: program.variables.map(variable => Int(variable.initial)),
    holders: List<Int?>.filled(program.locks.size, none),
    permits: program.semaphores.map(semaphore => Int(semaphore.permits)),
  }
}

fn stored(source: Source, register: Int) -> Int {
  match source {
    :constant(value) => Int(value)
    :register_plus(amount) => register + amount
  }
}

// Runs a thread's next line, or returns none if it's blocked or has finished.
pub fn stepped(program: Program, before: World, id: Int) -> World? {
  code: Instruction = match try program.threads[id].lines.get(before.lines_done[id]) {
    :given(instruction) => instruction
    :added(sync) => :sync(sync)
  }

  var world = before
  register = before.registers[id]
  match code {
    :read(at) => world.registers[id] = before.values[at]
    :write(at, source) => world.values[at] = stored(source, register)
    :write_if_positive(at, source) if register > 0 => world.values[at] = stored(source, register)
    :write_if_positive(_, _) => {}
    :wait_until(at, value) if before.values[at] == value => {}
    :sync(:lock(at)) if before.holders[at] is none => world.holders[at] = id
    :sync(:unlock(at)) if before.holders[at] == id => world.holders[at] = none
    :sync(:unlock(_)) => world.culprit = id
    :sync(:wait(at)) if before.permits[at] > 0 => world.permits[at] -= 1
    :sync(:signal(at)) => world.permits[at] += 1
    :wait_until(_, _) | :sync(:lock(_) | :wait(_)) => return none
  }

  world.lines_done[id] += 1
  world
}

fn successors(program: Program, world: World) -> List<World> {
  List.filled_by(program.threads.size, id => id).filter_map(id => stepped(program, world, id))
}

fn is_over(program: Program, world: World) -> Bool {
  world.lines_done == program.threads.map(thread => thread.lines.size)
}

pub fn broken_promises(program: Program, world: World) -> List<Promise> {
  program.promises.filter(promise => {
    sum = promise.terms.sum(at => world.values[at])
    is_kept = sum == promise.bound
      or promise.relation == if sum < promise.bound { :at_most } else { :at_least }
    not is_kept and (is_over(program, world) or promise.timing is :always)
  })
}

// The names of the locks that a thread has finished with, and not unlocked.
pub fn locks_left(program: Program, world: World, id: Int) -> List<Text> {
  var names = List<Text>()
  if world.lines_done[id] < program.threads[id].lines.size { return names }
  for at, name in program.locks {
    if world.holders[at] == id { names.push(name) }
  }

  names
}

pub fn failure(program: Program, world: World) -> Failure? {
  if world.culprit is not none { return :bad_unlock }
  if not broken_promises(program, world).is_empty() { return :broken_promise }
  for id in 0..program.threads.size {
    if not locks_left(program, world, id).is_empty() { return :lock_left_held }
  }

  if is_over(program, world) { return none }
  if successors(program, world).is_empty() { :deadlock } else { none }
}

// Where a schedule leads, or none if it steps a thread that can't run or goes on past a failure.
pub fn replayed(program: Program, schedule: [ThreadId]) -> World? {
  var world = start(program)
  for id in schedule {
    if failure(program, world) is not none { return none }
    world = try stepped(program, world, id)
  }

  world
}

pub data Census { states: Int, shortest_failure: Int? = none }

// Counts the states after no steps, after one, and so on, until a round has a failure or takes the
// count past the limit. No state is in two rounds, since each step runs one more line.
pub fn census(program: Program, limit: Int) -> Census {
  var round: List<World> = [start(program)]
  var states = 0, steps = 0
  loop {
    states += round.size
    if round.any(world => failure(program, world) is not none) {
      return Census { states, shortest_failure: steps }
    }

    if round.is_empty() or states > limit { return Census { states } }
    round = Set.of(round.flat_map(world => successors(program, world))).keys()
    steps += 1
  }
}

data Hold { lock: Int, length: Int = 0, is_open: Bool = true }

// What's said of the first hold that's over the limit. It walks down each thread, and each of the
// puzzle's own lines lengthens the holds that are still open.
pub fn too_long(program: Program, longest_hold: Int?) -> Text? {
  limit = try longest_hold
  for thread in program.threads {
    var holds = List<Hold>()
    for line in thread.lines {
      for edit hold in holds {
        if line == :given(:sync(:unlock(hold.lock))) or line == :added(:unlock(hold.lock)) {
          hold.is_open = false
        }

        if hold.is_open and line is :given(_) { hold.length += 1 }
      }

      if line is :added(:lock(lock)) { holds.push(Hold { lock }) }
    }

    if holds.first_where(hold => hold.length > limit) is some(hold) {
      lock = program.locks[hold.lock]
      return "TOO LONG: {thread.name} holds {lock} over {hold.length} lines, and the limit is {limit}."
    }
  }

  none
}
