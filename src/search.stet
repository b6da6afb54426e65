// The server's turn as the scheduler: a breadth-first search for a schedule that breaks a program.
// Schedules that lead to the same state have the same futures, so only the first is kept.
part search_proof

import ./machine {
  Failure, State, failure, finished_holder, has_line_left, is_healthy, replayed, start, step,
}
import ./program { Program, ThreadId, max_locks, max_threads }

pub const max_budget = 200_000

// How many schedules a search may keep, which is one for each distinct state.
pub type Budget = Int where 1 <= it <= max_budget

pub type Verdict =
  | broken(schedule: List<ThreadId>, failure: Failure)
  | correct(states: Size)
  | unfinished(states: Size)

// How a state was first reached: by a step of `thread`, from the state at position `parent`.
data Origin { parent: Size, thread: ThreadId }

// No legal schedule, of any length, leads to a failure.
pub spec fn is_unbreakable(program: Program) -> Bool {
  every schedule: List<ThreadId> {
    if replayed(program, schedule) is some(state) { is_healthy(program, state) }
  }
}

// On every legal schedule, whoever holds a lock still has a line to run. This doesn't go by what
// counts as a failure, so a slip there can't weaken it.
pub spec fn never_abandons_a_lock(program: Program) -> Bool {
  every schedule: List<ThreadId> {
    if replayed(program, schedule) is some(state) {
      every thread in 0..max_threads {
        has_line_left(program, state, thread)
          or every lock in 0..max_locks { state.holders[lock] != u8(thread) }
      }
    }
  }
}

// No legal schedule of fewer than this many steps leads to a failure.
pub spec fn is_safe_below(program: Program, steps: Int) -> Bool {
  every schedule: List<ThreadId> {
    if schedule.size < steps and replayed(program, schedule) is some(state) {
      is_healthy(program, state)
    }
  }
}

spec fn is_reachable(program: Program, state: State) -> Bool {
  any schedule: List<ThreadId> { replayed(program, schedule) == state }
}

// Some legal schedule leads to each of these states, and no two of them are the same.
spec fn are_distinct_and_reachable(program: Program, states: [State]) -> Bool {
  states.all_distinct(state => state) and every state in states { is_reachable(program, state) }
}

pub spec fn has_more_states_than(program: Program, count: Int) -> Bool {
  any states: List<State> {
    states.size > count and are_distinct_and_reachable(program, states)
  }
}

pub spec fn has_state_count(program: Program, count: Int) -> Bool {
  any states: List<State> {
    states.size == count
      and are_distinct_and_reachable(program, states)
      and includes_all_reachable(program, states)
  }
}

spec fn includes_all_reachable(program: Program, states: [State]) -> Bool {
  every schedule: List<ThreadId> {
    if replayed(program, schedule) is some(state) { states.has(state) }
  }
}

pub fn search(program: Program, budget: Budget) -> Verdict {
  claim if result is :broken(schedule, claimed) {
    replayed(program, schedule) is some(state) and failure(program, state) == claimed
  }

  // The thread that's blamed for a lock left held is the one that takes the schedule's last step.
  claim if result is :broken(schedule, :lock_left_held) {
    replayed(program, schedule) is some(state)
      and schedule.last() is some(last)
      and finished_holder(program, state) == last
  }

  claim if result is :broken(schedule, _) { is_safe_below(program, schedule.size) }
  claim if result is :correct(_) { is_unbreakable(program) }
  claim if result is :correct(_) { never_abandons_a_lock(program) }
  claim if result is :correct(states) { states <= budget and has_state_count(program, states) }

  // It gives up only when the budget is really too small.
  claim if result is :unfinished(states) {
    states == budget and has_more_states_than(program, budget)
  }

  claim terminates

  first = start(program)
  if failure(program, first) is some(found) { return :broken([], found) }

  // A Set keeps its order, so this is the queue too. `origins[i]` is for the state at i + 1.
  var seen = Set<State>(), origins = List<Origin>(), parent = 0
  seen.add(first)

  // The states before `level_end` are those within `depth` steps of the start.
  spec var depth = 0
  spec var level_end = 1
  proof start_is_first_level(program)
  while parent < seen.size {
    // Every state seen is reachable and healthy, and those before `parent` lead only to seen ones.
    invariant is_trail(program, seen.keys(), origins)

    // Once no step leaves the set, this is what makes the program unbreakable.
    invariant every each in seen { is_healthy(program, each) }
    invariant every at in 0..parent { is_expanded(program, seen.keys()[at], seen, max_threads) }

    // This is what makes the first failure found a nearest one.
    invariant 0 <= depth and parent <= level_end <= seen.size
    invariant is_level(program, seen.keys(), origins, level_end, depth)
    decreases budget - parent

    proof if parent == level_end { next_level(program, seen, origins, level_end, depth) }
    spec depth = if parent == level_end { depth + 1 } else { depth }
    spec level_end = if parent == level_end { seen.size } else { level_end }

    state = copy seen.key_at(parent)
    for thread in 0..max_threads {
      invariant parent < seen.size <= budget and seen.keys()[parent] == state
      invariant is_trail(program, seen.keys(), origins)
      invariant every each in seen { is_healthy(program, each) }
      invariant every at in 0..parent { is_expanded(program, seen.keys()[at], seen, max_threads) }
      invariant is_expanded(program, state, seen, thread)
      invariant level_end <= seen.size and is_level(program, seen.keys(), origins, level_end, depth)

      next = step(program, state, thread) else continue
      if seen.has(next) { continue }
      if seen.size == budget {
        proof budget_is_too_small(program, seen.keys(), origins + [Origin { parent, thread }], next)
        return :unfinished(seen.size)
      }

      if failure(program, next) is some(found) {
        proof trail_replays(program, seen.keys(), origins, parent)
        return :broken(schedule_to(origins, parent) + [thread], found)
      }

      origin = Origin { parent, thread }
      proof level_grows(program, seen.keys(), origins, level_end, depth, next, origin)
      seen.add(next)
      origins.push(origin)
    }

    parent += 1
  }

  prove is_unbreakable(program) by {
    prove every schedule: List<ThreadId> {
      if replayed(program, schedule) is some(reached) { seen.has(reached) }
    } by {
      closed_set_has_all(program, seen, schedule)
    }
  }

  proof trail_is_reachable(program, seen.keys(), origins)
  prove includes_all_reachable(program, seen.keys())
  :correct(seen.size)
}

// The schedule that first reached the state at a position.
// allow(deep-input): it goes one level down for each step, and a run executes each line once.
fn schedule_to(origins: [Origin], position: Size) -> List<ThreadId> {
  proved require every at, origin in origins { origin.parent <= at }
  claim result == path_to(origins, position)
  claim terminates
  decreases position

  if position == 0 { return [] }
  origin = origins[position - 1]
  schedule_to(origins, origin.parent) + [origin.thread]
}

spec fn path_to(origins: [Origin], position: Int) -> [ThreadId] {
  claim result.size <= max(position, 0)
  decreases max(position, 0)

  origin = origins.get(position - 1) else return []
  if origin.parent >= position { return [] }
  path_to(origins, origin.parent) + [origin.thread]
}
