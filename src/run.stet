// A program partway through a schedule.
import ./bounds
import ./machine { Failure, Obstacle, State, is_healthy, is_runnable, is_stopped_by, replayed }
import ./program { Program, ThreadId }

pub type Run {
  pub readonly program: Program,
  pub readonly schedule: List<ThreadId>,
  pub readonly state: State,
}
  // However a run was stepped and undone, its state is the one that its legal steps lead to.
  claim replayed(@program, @schedule) is some(reached) and reached == @state

pub type StepRefusal = already_failed | cannot_run(Obstacle)

pub fn Run.new(take program: Program) -> Run {
  claim result.program == program and result.schedule.is_empty()

  state = machine.start(program)
  Run { program, schedule: [], state }
}

// Requires a legal schedule.
pub fn Run.replay(take program: Program, schedule: [ThreadId]) -> Run {
  claim result.program == old program and result.schedule == schedule

  var run = Run(program)
  for thread in schedule {
    run.step(thread) catch _ { panic("only legal schedules are replayed") }
  }

  run
}

pub fn Run.failure(self) -> Failure? { machine.failure(@program, @state) }

pub fn Run.step(edit self, thread: ThreadId) fails StepRefusal {
  claim succeeds == (is_runnable(@program, old @state, thread) and is_healthy(@program, old @state))
  claim @program == old @program
  claim @schedule == if succeeds { old @schedule + [thread] } else { old @schedule }
  claim if fails :cannot_run(reason) { is_stopped_by(@program, @state, thread, reason) }
  claim if fails :already_failed { not is_healthy(@program, @state) }

  // Whatever the program and the steps so far, this one can't overflow a value.
  claim never panics

  proof bounds.reachable_is_bounded(@program, @schedule)
  @state = machine.step(@program, @state, thread) else {
    if machine.obstacle(@program, @state, thread) is some(reason) {
      fail StepRefusal.cannot_run(reason)
    }

    fail StepRefusal.already_failed
  }

  @schedule.push(thread)
}

// Takes back the last step. Returns false if there's none.
pub fn Run.undo(edit self) -> Bool {
  claim @program == old @program
  claim result == not (old @schedule).is_empty()
  claim @schedule == (old @schedule)[..max((old @schedule).size - 1, 0)]

  if @schedule.is_empty() { return false }
  self = Run.replay(@program, @schedule[..@schedule.size - 1])
  true
}
