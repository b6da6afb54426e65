// The little concurrent programs that students break and repair. No instruction jumps, so every
// run ends.

pub const max_threads = 5
pub const max_variables = 4
pub const max_locks = 8
pub const max_semaphores = 2
pub const max_lines = 40  // in one thread
pub const max_terms = 4   // in one promise

// A number that's written in a puzzle.
pub const max_number = 300
pub type Number = i16 where -max_number <= it <= max_number

// Each of these is a position in one of a Program's lists.
pub type ThreadId = Int where 0 <= it < max_threads
pub type VariableId = Int where 0 <= it < max_variables
pub type LockId = Int where 0 <= it < max_locks
pub type SemaphoreId = Int where 0 <= it < max_semaphores

// The instructions that a repair may add.
pub type Sync = lock(LockId) | unlock(LockId) | wait(SemaphoreId) | signal(SemaphoreId)

// What a write stores. Each thread has one register, which holds what it last read.
pub type Source = constant(Number) | register_plus(Number)

pub type Instruction =
  | read(VariableId)
  | write(VariableId, Source)
  | write_if_positive(VariableId, Source)  // does nothing unless the register is above 0
  | wait_until(VariableId, i16)
  | sync(Sync)

// A line is either the puzzle's own, or one that the student added.
pub type Line = given(Instruction) | added(Sync)

pub fn Line.instruction(self) -> Instruction {
  match self {
    :given(instruction) => instruction
    :added(sync) => :sync(sync)
  }
}

pub data Thread { name: Text, lines: List<Line> } where lines.size <= max_lines
pub data Variable { name: Text, initial: Number = 0 }
pub data Semaphore { name: Text, permits: u8 = 0 }

pub type Timing = always | at_end
pub type Relation = equals | at_most | at_least

// Compares the sum of some variables with a bound.
pub data Promise { timing: Timing, terms: List<VariableId>, relation: Relation, bound: i16 }
  where terms.size <= max_terms

pub data Program {
  threads: List<Thread>,
  variables: List<Variable>,
  locks: List<Text> = [],
  semaphores: List<Semaphore> = [],
  promises: List<Promise>,
}
  where threads.size <= max_threads
    and variables.size <= max_variables
    and locks.size <= max_locks
    and semaphores.size <= max_semaphores

// Makes a thread that has only a puzzle's own lines.
pub fn thread(name: Str, code: [Instruction]) -> Thread {
  Thread { name, lines: code.map(instruction => Line.given(instruction)) }
}
