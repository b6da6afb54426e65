// A student's progress on one puzzle, and the rules for moving from one stage to the next.
import ./machine { is_healthy }
import ./program { Program, ThreadId }
import ./run { Run, StepRefusal }

pub type Stage = breaking | repairing

pub type Game { pub readonly original: Program, pub readonly run: Run, pub readonly stage: Stage }
  claim if @stage is :breaking { @run.program == @original }

  // The only way out of the first stage is to run the original program into a failure.
  claim every method {
    @original == old @original
      and if old @stage is :breaking and @stage is not :breaking {
        @run.program == @original and not is_healthy(@original, @run.state)
      }
  }

pub fn Game.new(original: Program) -> Game {
  claim result.stage is :breaking and result.original == original

  Game { original, run: Run(original), stage: :breaking }
}

pub fn Game.step(edit self, thread: ThreadId) fails StepRefusal {
  // Any failure unlocks repair.
  claim if succeeds and not is_healthy(@run.program, @run.state) { @stage is not :breaking }

  @run.step(thread)
  if @stage is :breaking and @run.failure() is not none { @stage = :repairing }
}

pub fn Game.undo(edit self) -> Bool { @run.undo() }

pub fn Game.restart(edit self) { @run = Run(@run.program) }
