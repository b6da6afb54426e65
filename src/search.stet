// The server's turn as the scheduler: a breadth-first search for a schedule that breaks a program.
// Schedules that lead to the same state have the same futures, so only the first is kept.
import ./machine { Failure, State, failure, is_healthy, replayed, start, step }
import ./program { Program, ThreadId, max_threads }

pub const max_budget = 200_000

// How many schedules a search may keep, which is one for each distinct state.
pub type Budget = Int where 1 <= it <= max_budget

pub type Verdict =
  | broken(schedule: List<ThreadId>, failure: Failure)
  | correct(states: Size)
  | unfinished(states: Size)

// How a state was first reached: by a step of `thread`, from the state at position `parent`.
data Origin { parent: Size, thread: ThreadId }

// No legal schedule, of any length, leads to a failure.
pub spec fn is_unbreakable(program: Program) -> Bool {
  every schedule: List<ThreadId> {
    if replayed(program, schedule) is some(state) { is_healthy(program, state) }
  }
}

pub fn search(program: Program, budget: Budget) -> Verdict {
  claim if result is :broken(schedule, claimed) {
    replayed(program, schedule) is some(state) and failure(program, state) == claimed
  }

  claim if result is :correct(_) { is_unbreakable(program) }
  claim if result is :correct(states) { states <= budget }
  claim if result is :unfinished(states) { states == budget }

  first = start(program)
  if failure(program, first) is some(found) { return :broken([], found) }

  // A Set keeps its order, so this is the queue too. `origins[i]` is for the state at i + 1.
  var seen = Set<State>(), origins = List<Origin>(), parent = 0
  seen.add(first)
  while parent < seen.size {
    // Every state seen is reachable and healthy, and those before `parent` lead only to seen ones.
    invariant is_trail(program, seen.keys(), origins)

    // Once no step leaves the set, this is what makes the program unbreakable.
    invariant every each in seen { is_healthy(program, each) }
    invariant every at in 0..parent { is_expanded(program, seen.keys()[at], seen, max_threads) }

    state = copy seen.key_at(parent)
    for thread in 0..max_threads {
      invariant parent < seen.size <= budget and seen.keys()[parent] == state
      invariant is_trail(program, seen.keys(), origins)
      invariant every each in seen { is_healthy(program, each) }
      invariant every at in 0..parent { is_expanded(program, seen.keys()[at], seen, max_threads) }
      invariant is_expanded(program, state, seen, thread)

      next = step(program, state, thread) else continue
      if seen.has(next) { continue }
      if seen.size == budget { return :unfinished(seen.size) }
      if failure(program, next) is some(found) {
        proof trail_replays(program, seen.keys(), origins, parent)
        return :broken(schedule_to(origins, parent) + [thread], found)
      }

      seen.add(next)
      origins.push(Origin { parent, thread })
    }

    parent += 1
  }

  prove is_unbreakable(program) by {
    prove every schedule: List<ThreadId> {
      if replayed(program, schedule) is some(reached) { seen.has(reached) }
    } by {
      closed_set_has_all(program, seen, schedule)
    }
  }

  :correct(seen.size)
}

// The schedule that first reached the state at a position.
// allow(deep-input): it goes one level down for each step, and a run executes each line once.
fn schedule_to(origins: [Origin], position: Size) -> List<ThreadId> {
  proved require every at, origin in origins { origin.parent <= at }
  claim result == path_to(origins, position)
  claim terminates
  decreases position

  if position == 0 { return [] }
  origin = origins[position - 1]
  schedule_to(origins, origin.parent) + [origin.thread]
}

spec fn path_to(origins: [Origin], position: Int) -> [ThreadId] {
  decreases max(position, 0)

  origin = origins.get(position - 1) else return []
  if origin.parent >= position { return [] }
  path_to(origins, origin.parent) + [origin.thread]
}

// The first state is the start, and each of the others is one step on from an earlier one.
spec fn is_trail(program: Program, states: [State], origins: [Origin]) -> Bool {
  states.size == origins.size + 1 and states[0] == start(program) and every at, origin in origins {
    origin.parent <= at
      and step(program, states[origin.parent], origin.thread) is some(next)
      and next == states[at + 1]
  }
}

// Wherever one of the first `threads` threads can go from this state has been seen.
spec fn is_expanded(program: Program, state: State, seen: Set<State>, threads: Int) -> Bool {
  every thread in 0..max_threads {
    if thread < threads and step(program, state, thread) is some(next) { seen.has(next) }
  }
}

proof fn trail_replays(program: Program, states: [State], origins: [Origin], position: Size) {
  require is_trail(program, states, origins), position < states.size
  claim replayed(program, path_to(origins, position)) == states[position]
  decreases position

  if position > 0 {
    trail_replays(program, states, origins, origins[position - 1].parent)
  }
}

// A set that has the start, and that no step leaves, has every reachable state.
proof fn closed_set_has_all(program: Program, seen: Set<State>, schedule: [ThreadId]) {
  require seen.has(start(program))
  require every state in seen { is_expanded(program, state, seen, max_threads) }
  claim if replayed(program, schedule) is some(state) { seen.has(state) }

  if schedule.size > 0 {
    closed_set_has_all(program, seen, schedule[..schedule.size - 1])
  }
}
