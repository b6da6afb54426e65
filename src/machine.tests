import ./program { Semaphore, Variable, thread }

// Two threads over x, lock 0 and semaphore 0, which promise that x ends as 2.
fn pair(first: [Instruction], second: [Instruction]) -> Program {
  Program {
    threads: [thread("ann", first), thread("bob", second)],
    variables: [Variable { name: "x" }],
    locks: ["m"],
    semaphores: [Semaphore { name: "s" }],
    promises: [Promise { timing: :at_end, terms: [0], relation: :equals, bound: 2 }],
  }
}

fn after(program: Program, schedule: [ThreadId]) -> State {
  var state = start(program)
  for id in schedule {
    state = step(program, state, id) else panic("an illegal step")
  }

  state
}

const increment: List<Instruction> = [:read(0), :write(0, :register_plus(1))]

test "an update is lost only if the threads interleave, and that's judged at the end" {
  program = pair(increment, increment)
  expect failure(program, after(program, [0, 0, 1, 1])) is none
  expect failure(program, after(program, [0, 1, 0])) is none
  expect failure(program, after(program, [0, 1, 0, 1])) == :broken_promise
}

test "a promise that's always due ends the run as soon as it's broken" {
  var program = pair(increment, increment)
  program.promises[0] = Promise { timing: :always, terms: [0], relation: :at_most, bound: 0 }
  state = after(program, [0, 0])
  expect failure(program, state) == :broken_promise
  expect step(program, state, 1) is none
}

test "a held lock blocks other threads until it's unlocked" {
  program = pair([:sync(:lock(0)), :sync(:unlock(0))], [:sync(:lock(0))])
  expect obstacle(program, after(program, [0]), 1) == :lock_held(0, 0)
  expect step(program, after(program, [0]), 1) is none
  expect after(program, [0, 0, 1]).holders[0] == 1
}

test "a thread that locks twice blocks itself, which is a deadlock once the rest are done" {
  program = pair([:sync(:lock(0)), :sync(:lock(0))], [:read(0)])
  expect failure(program, after(program, [0])) is none
  expect failure(program, after(program, [0, 1])) == :deadlock
}

test "only its holder may unlock a lock" {
  program = pair([:sync(:lock(0)), :sync(:unlock(0))], [:sync(:unlock(0))])
  expect failure(program, after(program, [1])) == :bad_unlock
  expect failure(program, after(program, [0, 1])) == :bad_unlock
}

test "a bad unlock is blamed on the thread that did it, and leaves the lock with its holder" {
  program = pair([:sync(:lock(0)), :sync(:unlock(0))], [:sync(:unlock(0))])
  expect after(program, [1]).bad_unlock_by == 1
  expect after(program, [0, 1]).bad_unlock_by == 1
  expect after(program, [0, 1]).holders[0] == 0
}

test "finishing with a lock is a failure, even if nobody is left to want it" {
  program = pair([:sync(:lock(0)), :write(0, :constant(2))], [:read(0)])
  expect failure(program, after(program, [1, 0])) is none
  expect failure(program, after(program, [1, 0, 0])) == :lock_left_held
}

test "a thread may finish while another holds a lock" {
  program = pair([:sync(:lock(0)), :sync(:unlock(0))], [:read(0)])
  expect failure(program, after(program, [0, 1])) is none
}

test "a register keeps what was read through the writes that follow" {
  code: List<Instruction> = [:read(0), :write(0, :constant(9)), :write(0, :register_plus(1))]
  var program = pair(code, [])
  program.variables[0].initial = 5
  expect after(program, [0, 0, 0]).values[0] == 6
}

test "each signal lets one wait through" {
  program = pair([:sync(:signal(0))], [:sync(:wait(0)), :sync(:wait(0))])
  expect step(program, start(program), 1) is none
  expect failure(program, after(program, [0, 1])) == :deadlock
}

test "a wait for a value is open only while the variable has it" {
  program = pair([:write(0, :constant(1)), :write(0, :constant(2))], [:wait_until(0, 1)])
  expect step(program, start(program), 1) is none
  expect failure(program, after(program, [0, 1, 0])) is none
  expect failure(program, after(program, [0, 0])) == :deadlock
}

test "a conditional write goes by what was read, and not by the variable's value now" {
  program = pair([:read(0), :write_if_positive(0, :constant(7))], [:write(0, :constant(1))])
  expect after(program, [0, 1, 0]).values[0] == 1
  expect after(program, [1, 0, 0]).values[0] == 7
}

test "a finished thread can't be stepped, and nor can one that doesn't exist" {
  program = pair(increment, increment)
  expect step(program, after(program, [0, 0]), each(0, 2, 4)) is none
}
