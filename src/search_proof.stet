// The invariants and lemmas behind the search's claims. Nothing here runs.
part of search

// The first state is the start, and each of the others is one step on from an earlier one.
spec fn is_trail(program: Program, states: [State], origins: [Origin]) -> Bool {
  states.size == origins.size + 1 and states[0] == start(program) and every at, origin in origins {
    origin.parent <= at
      and step(program, states[origin.parent], origin.thread) is some(next)
      and next == states[at + 1]
  }
}

// Wherever one of the first `threads` threads can go from this state has been seen.
spec fn is_expanded(program: Program, state: State, seen: Set<State>, threads: Int) -> Bool {
  every thread in 0..max_threads {
    if thread < threads and step(program, state, thread) is some(next) { seen.has(next) }
  }
}

// Every legal schedule of at most `depth` steps leads to one of the first `count` states.
spec fn covers(program: Program, states: [State], count: Int, depth: Int) -> Bool {
  0 <= count <= states.size and every schedule: List<ThreadId> {
    if schedule.size <= depth and replayed(program, schedule) is some(state) {
      states[..count].has(state)
    }
  }
}

// The first `count` states are those within `depth` steps, and the rest are at most one further.
spec fn is_level(
  program: Program,
  states: [State],
  origins: [Origin],
  count: Int,
  depth: Int,
) -> Bool {
  covers(program, states, count, depth) and every at in 0..states.size {
    path_to(origins, at).size <= if at < count { depth } else { depth + 1 }
  }
}

proof fn start_is_first_level(program: Program) {
  claim is_level(program, [start(program)], [], 1, 0)
}

// Once a level has been expanded, the states seen so far make up the next.
proof fn next_level(program: Program, seen: Set<State>, origins: [Origin], count: Int, depth: Int) {
  require 0 <= depth, 0 < count <= seen.size, seen.keys()[0] == start(program)
  require is_level(program, seen.keys(), origins, count, depth)
  require every at in 0..count { is_expanded(program, seen.keys()[at], seen, max_threads) }
  claim is_level(program, seen.keys(), origins, seen.size, depth + 1)

  prove every schedule: List<ThreadId> {
    if schedule.size <= depth + 1 and replayed(program, schedule) is some(state) { seen.has(state) }
  }
}

// A state that's found from within the level is at most one step further.
proof fn level_grows(
  program: Program,
  states: [State],
  origins: [Origin],
  count: Int,
  depth: Int,
  next: State,
  origin: Origin,
) {
  require is_level(program, states, origins, count, depth)
  require states.size == origins.size + 1, origin.parent < count <= states.size
  claim is_level(program, states + [next], origins + [origin], count, depth)

  prove every at in 0..states.size { path_to(origins + [origin], at) == path_to(origins, at) }
}

proof fn trail_replays(program: Program, states: [State], origins: [Origin], position: Size) {
  require is_trail(program, states, origins), position < states.size
  claim replayed(program, path_to(origins, position)) == states[position]
  decreases position

  if position > 0 {
    trail_replays(program, states, origins, origins[position - 1].parent)
  }
}

proof fn trail_is_reachable(program: Program, states: [State], origins: [Origin]) {
  require is_trail(program, states, origins), states.size <= max_budget + 1
  claim every state in states { is_reachable(program, state) }

  prove every at in 0..states.size { is_reachable(program, states[at]) } by {
    trail_replays(program, states, origins, at)
  }
}

// The states seen, and the one that there's no room for, are all different and all reachable.
proof fn budget_is_too_small(program: Program, states: [State], origins: [Origin], next: State) {
  require is_trail(program, states + [next], origins), states.size <= max_budget
  require states.all_distinct(state => state), not states.has(next)
  claim has_more_states_than(program, states.size)

  trail_is_reachable(program, states + [next], origins)
}

// A set that has the start, and that no step leaves, has every reachable state.
proof fn closed_set_has_all(program: Program, seen: Set<State>, schedule: [ThreadId]) {
  require seen.has(start(program))
  require every state in seen { is_expanded(program, state, seen, max_threads) }
  claim if replayed(program, schedule) is some(state) { seen.has(state) }

  if schedule.size > 0 {
    closed_set_has_all(program, seen, schedule[..schedule.size - 1])
  }
}
