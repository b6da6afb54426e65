import ./command
import ./machine
import ./program { max_threads }
import ./search

expect find(built_in, "mailbox") == find(built_in, "2")
expect find(built_in, each("0", "99", "-1", "", "count")) is none

test "every puzzle starts out healthy, and can be broken" {
  program = built_in[each(0..built_in.size)].program
  expect machine.failure(program, machine.start(program)) is none
  expect search.search(program, search.max_budget) is :broken(_, :broken_promise | :deadlock)
}

// A counterexample names threads, so it only replays if each name leads back to its own thread.
test "a student can type every name in a puzzle, and no two can be confused" {
  program = built_in[each(0..built_in.size)].program
  threads = program.threads.map(thread => thread.name)
  initials = threads.map(name => copy name.first_bytes(1))
  semaphores = program.semaphores.map(semaphore => semaphore.name)
  for names in [threads, initials, program.locks, semaphores] {
    expect Set.of(names).size == names.size
    for name in names { expect command.parse(name) == :other([name]) }
  }
}

test "a student can remove none of a puzzle's lines" {
  program = built_in[each(0..built_in.size)].program
  for line in program.threads.flat_map(thread => thread.lines) { expect line is :given(_) }
}

// Every variable counts something, such as loaves or seats. A repair only chooses among the orders
// of a puzzle's reads and writes, so trying all of those orders covers every repair.
test "no repair can be called correct if it lets a count go below zero" {
  var program = copy built_in[each(0..built_in.size)].program
  for edit code in program.threads {
    code.lines.retain(line => line.instruction() is not :sync(_) | :wait_until(_, _))
  }

  var round = Set.of([machine.start(program)])
  while not round.is_empty() {
    var next_round = Set<machine.State>()
    for state in round {
      if machine.failure(program, state) is not none { continue }
      expect state.values.all(value => value >= 0)
      for id in 0..max_threads {
        if machine.step(program, state, id) is some(next) { next_round.add(next) }
      }
    }

    round = next_round
  }
}
