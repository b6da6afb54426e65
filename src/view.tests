import ./program { Semaphore, Variable, thread }
import ./puzzles

fn program_of(name: Str) -> Program {
  puzzles.built_in[puzzles.find(puzzles.built_in, name) else panic("no such puzzle")].program
}

expect promises(program_of("transfer"))
  == "Promise: once every thread has finished, cash + savings is 100."

expect promises(program_of("doorway")) == "Promise: at every moment, ann_in + bob_in is at most 1."

expect promises(program_of("bakery")) == """
  Promise: at every moment, bread is at least 0.
  Promise: once every thread has finished, bread is 0.
  """

// The proofs are about what runs, so a student can rely on them only if the board says the same.
test "each kind of line is shown as what it does" {
  cases: List<(Instruction, Text)> = [
    (:read(1), "r = read shown"),
    (:write(1, :constant(7)), "write shown = 7"),
    (:write(0, :register_plus(0)), "write box = r"),
    (:write(0, :register_plus(3)), "write box = r + 3"),
    (:write(0, :register_plus(-3)), "write box = r - 3"),
    (:write_if_positive(1, :constant(7)), "if r > 0: write shown = 7"),
    (:wait_until(1, 7), "wait until shown is 7"),
    (:sync(:lock(1)), "lock n"),
    (:sync(:unlock(1)), "unlock n"),
    (:sync(:wait(1)), "wait done"),
    (:sync(:signal(1)), "signal done"),
  ]

  var program = program_of("mailbox")
  program.locks.push("n")
  program.semaphores.push(Semaphore { name: "done" })
  for (code, text) in cases { expect instruction(program, code) == text }
}

test "a blocked thread is told what it's waiting for" {
  expect obstacle(program_of("transfer"), 1, :lock_held(2, 1))
    == "bob needs gate, but already holds it"
  expect obstacle(program_of("meeting"), 0, :no_permit(1)) == "ann needs a signal on bob_here"
  expect obstacle(program_of("doorway"), 0, :waiting_for(1, 0)) == "ann needs bob_in to be 0"
}

test "steps say whether a conditional write happened, and the board shows each register" {
  run = Run.replay(program_of("seat"), [1, 1, 1, 1, 1, 1, 1, 0, 0, 0, 0])
  lines = steps(run, 0).lines().map(line => line.words().list().join(" "))
  expect lines[1] == "2. bob:2 r = read seats -> r is 1"
  expect lines[3] == "4. bob:4 if r > 0: write bob_ticket = 1 -> bob_ticket is 1"
  expect lines[10] == "11. ann:4 if r > 0: write ann_ticket = 1 -> skipped"

  shown = board(run.program, run.state)
  expect ["ann (r = 0)", "bob (r = 1)", "\n> 5  lock m"].all(part => shown.contains(part))
}

test "an unfinished search suggests a larger budget only if there is one" {
  program = program_of("dinner")
  expect verdict(program, :unfinished(max_budget - 1)).ends_with("as in: defend 200000")
  expect verdict(program, :unfinished(max_budget)).contains("That's my largest budget.")
}

test "the board shows threads of different lengths side by side" {
  program = program_of("mailbox")
  expect board(program, machine.start(program)) == """
      ann (r = 0)          bob (r = 0)
    > 1  write box = 42  > 1  r = read box
                           2  write shown = r

    Variables:  box = 0, shown = 0
    Locks:      m (free)
    Semaphores: ready = 0
    Can run:    ann, bob
    """
}

test "every puzzle fits an 80-column terminal" {
  puzzle = puzzles.built_in[each(0..puzzles.built_in.size)]
  program = puzzle.program
  prose = [puzzle.story, puzzle.attack_hint, puzzle.repair_hint, puzzle.lesson].join("\n")
  for text in [prose, promises(program), board(program, machine.start(program))] {
    for line in text.lines() { expect line.size < 80 }
  }
}

type NameSize = Int where 1 <= it <= 12
type Code = List<Instruction> where 1 <= it.size <= 3
type Holder = u8 where it < max_threads

test "a board fits in 80 columns and leaves nothing out, however long the names and values" (
  sizes: [NameSize; 4],
  code: [Code; 5],
  registers: [i16; 5],
  values: [i16; 4],
  holders: [Holder?; 8],
) {
  program = Program {
    threads: List.filled_by(5, id => thread("{id}".pad_start(sizes[0], 't'), code[id])),
    variables: List.filled_by(4, id => Variable { name: "{id}".pad_start(sizes[1], 'v') }),
    locks: List.filled_by(8, id => "{id}".pad_start(sizes[2], 'l')),
    semaphores: List.filled_by(2, id => Semaphore { name: "{id}".pad_start(sizes[3], 's') }),
    promises: [],
  }

  var state = State { registers, values }
  for lock, holder in holders { state.holders[lock] = holder.map(id => u8(id)) }

  shown = board(program, state)
  for line in shown.lines() { expect line.size <= 80 }
  for id in 0..5 {
    for cell in listing(program, state, id) { expect shown.contains(cell) }
  }

  for id, variable in program.variables { expect shown.contains(" {variable.name} = {values[id]}") }
  for lock in program.locks { expect shown.contains(" {lock} (") }
}

test "a row may take all 80 columns, and what's wider has fewer in each row" {
  items = ["a".repeat(33), "b".repeat(33)]
  expect labeled("Locks:", items, 3) == "Locks:      {items[0]}, {items[1]}"
  expect labeled("Locks:", [items[0], items[1] + "b"], 3)
    == "Locks:      {items[0]}\n            {items[1]}b"
}
