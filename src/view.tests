import ./puzzles

fn program_of(name: Str) -> Program {
  puzzles.all[puzzles.find(name) else panic("no such puzzle")].program
}

expect promise(program_of("transfer"))
  == "Promise: once every thread has finished, cash + savings is 100."

test "the board shows threads of different lengths side by side" {
  program = program_of("mailbox")
  expect board(program, machine.start(program)) == """
      ann (r = 0)          bob (r = 0)
    > 1  write box = 42  > 1  r = read box
                           2  write shown = r

    Variables:  box = 0, shown = 0
    Locks:      m (free)
    Semaphores: ready = 0
    Can run:    ann, bob
    """
}

test "every puzzle fits an 80-column terminal" {
  puzzle = puzzles.all[each(0..puzzles.all.size)]
  program = puzzle.program
  prose = [puzzle.story, puzzle.attack_hint, puzzle.repair_hint, puzzle.lesson].join("\n")
  for text in [prose, promise(program), board(program, machine.start(program))] {
    for line in text.lines() { expect line.size < 80 }
  }
}
