// A student's progress on one puzzle, and the rules for moving from one stage to the next.
import cores
import ./holds { HoldLimit, LongHold, has_no_big_lock, is_first_too_long, keeps_limit }
import ./machine { failure, is_healthy, is_runnable, replayed }
import ./program { Program, ThreadId }
import ./repair { Edit, EditRefusal, is_edit_of, is_repair_of, refusal_of }
import ./run { Run, StepRefusal }
import ./search {
  Budget, Verdict, has_more_states_than, has_state_count, is_safe_below, is_unbreakable,
  never_abandons_a_lock,
}

pub type Stage = breaking | repairing | defended

// The student hasn't broken this puzzle yet.
pub data RepairLocked {}

pub type Game {
  pub readonly original: Program,
  pub readonly longest_hold: HoldLimit?,
  pub readonly run: Run,
  pub readonly stage: Stage,
}
  claim is_repair_of(@run.program, @original)
  claim if @stage is :breaking { @run.program == @original }
  claim if @stage is :defended { is_unbreakable(@run.program) }
  claim if @stage is :defended { never_abandons_a_lock(@run.program) }
  claim if @stage is :defended { keeps_limit(@run.program, @longest_hold) }
  claim if @stage is :defended { has_no_big_lock(@run.program, @longest_hold) }
  claim every method { @longest_hold == old @longest_hold }

  // The only way out of the first stage is to run the original program into a failure.
  claim every method {
    @original == old @original
      and if old @stage is :breaking and @stage is not :breaking {
        @run.program == @original and not is_healthy(@original, @run.state)
      }
  }

pub fn Game.new(original: Program, longest_hold: HoldLimit?) -> Game {
  claim result.stage is :breaking and result.original == original and result.run.schedule.is_empty()
  claim result.longest_hold == longest_hold

  Game { original, longest_hold, run: Run(original), stage: :breaking }
}

pub fn Game.step(edit self, thread: ThreadId) fails StepRefusal {
  // Until the run fails, any thread that can run is stepped, and a refusal changes nothing.
  claim succeeds
    == (is_runnable(@run.program, old @run.state, thread)
      and is_healthy(@run.program, old @run.state))
  claim if succeeds { @run.schedule == old @run.schedule + [thread] } else { self == old self }
  claim @run.program == old @run.program
  claim if old @stage is not :breaking { @stage == old @stage }

  // Any failure unlocks repair.
  claim if succeeds and not is_healthy(@run.program, @run.state) { @stage is not :breaking }

  @run.step(thread)
  if @stage is :breaking and @run.failure() is not none { @stage = :repairing }
}

// Returns false if there's no step to take back.
pub fn Game.undo(edit self) -> Bool {
  claim result == not (old @run.schedule).is_empty()
  claim if (old @run.schedule).last() is some(last) {
    @run.schedule + [last] == old @run.schedule
  } else {
    self == old self
  }

  claim @run.program == old @run.program and @stage == old @stage

  @run.undo()
}

pub fn Game.restart(edit self) {
  claim @run.schedule.is_empty() and @run.program == old @run.program and @stage == old @stage

  @run = Run(@run.program)
}

// An edit also restarts the run, whose steps were those of another program.
pub fn Game.repair(edit self, thread: ThreadId, change: Edit) fails RepairLocked | EditRefusal {
  claim succeeds
    == (old @stage is not :breaking
      and refusal_of((old @run).program.threads[thread].lines, change) is none)
  claim if fails { self == old self }
  claim if succeeds { is_edit_of(@run.program, (old @run).program, thread, change) }
  claim if succeeds { @run.schedule.is_empty() and @stage is :repairing }

  @check_unlocked()
  @run = Run(repair.edited(@run.program, thread, change))
  @stage = :repairing
}

pub fn Game.clear_repair(edit self) fails RepairLocked {
  claim fails == (old @stage is :breaking)
  claim if fails { self == old self }
  claim if succeeds {
    @run.program == @original and @run.schedule.is_empty() and @stage is :repairing
  }

  @check_unlocked()
  @run = Run(@original)
  @stage = :repairing
}

// Searches the student's version, on another thread so that the rest of the class can play on.
// Returns none if the search was called off. It restarts the run, so that the student can step a
// counterexample right away. A version with a hold over the limit is refused, and not searched.
pub fn Game.defend(edit self, budget: Budget) -> Verdict? fails RepairLocked | LongHold {
  claim fails == (old @stage is :breaking or not keeps_limit(@run.program, @longest_hold))
  claim if fails LongHold(hold) {
    @stage is not :breaking and is_first_too_long(hold, @run.program, @longest_hold)
  }

  claim @run.program == old @run.program
  claim if succeeds { @run.schedule.is_empty() } else { self == old self }

  // Only a whole search changes the stage. One that's cut short neither grants nor takes it back.
  claim if succeeds and result is some(:correct(_)) {
    @stage is :defended
  } else {
    @stage == old @stage
  }

  claim if succeeds and result is some(:broken(schedule, claimed)) {
    replayed(@run.program, schedule) is some(state) and failure(@run.program, state) == claimed
  }

  // The search isn't given the limit, so that can't change a verdict.
  claim if succeeds and result is some(verdict) { verdict == search.search(@run.program, budget) }

  // All else that the student is told is true of their own version and their own budget.
  claim if succeeds and result is some(verdict) {
    match verdict {
      :broken(schedule, _) => is_safe_below(@run.program, schedule.size)
      :correct(states) => states <= budget and has_state_count(@run.program, states)
      :unfinished(states) => states == budget and has_more_states_than(@run.program, budget)
    }
  }

  @check_unlocked()
  if holds.first_too_long(@run.program, @longest_hold) is some(hold) { fail hold }
  @restart()
  program = @run.program
  verdict = try cores.compute(() => search.search(program, budget))
  if verdict is :correct(_) { @stage = :defended }
  verdict
}

pub fn Game.check_unlocked(self) fails RepairLocked {
  claim fails == (@stage is :breaking)

  if @stage is :breaking { fail RepairLocked {} }
}
