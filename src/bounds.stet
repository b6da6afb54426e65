// Shows that no schedule of any program overflows a value. Nothing here runs.
//
// It takes a read and a write to move a value by `max_number`, and a run has at most 200 steps. So
// no value gets further from 0 than 30,300, which fits in 16 bits.
import ./machine { State, replayed }
import ./program { Program, ThreadId, max_lines, max_number, max_threads }

const growth_per_step = max_number / 2

spec fn steps_taken(state: State) -> Int { state.lines_done.sum(done => Int(done)) }

pub spec fn is_bounded(state: State) -> Bool {
  steps = steps_taken(state)
  furthest_value = max_number + growth_per_step * steps
  furthest_register = furthest_value - growth_per_step
  (every done in state.lines_done { done <= max_lines })
    and (every value in state.values { -furthest_value <= value <= furthest_value })
    and (every value in state.registers { -furthest_register <= value <= furthest_register })
    and (every count in state.permits { count <= u8.max_value() + steps })
    and (every holder in state.holders {
      if holder is some(id) { id < max_threads }
    })
}

pub proof fn reachable_is_bounded(program: Program, schedule: [ThreadId]) {
  claim if replayed(program, schedule) is some(state) { is_bounded(state) }

  if schedule.size > 0 { reachable_is_bounded(program, schedule[..schedule.size - 1]) }
}
