// Parts a teacher's puzzle from its answer.
import ./program { Program, Thread }
import ./puzzles { Puzzle }
import ./repair { is_repair_of }

// One puzzle in a teacher's file, which hasn't been tried yet.
pub type Submission {
  pub readonly line_number: Size,
  pub readonly puzzle: Puzzle,   // as students get it, without the marked lines
  pub readonly answer: Program,  // with the marked lines as its added ones
}
  claim has_no_added_line(@puzzle.program) and is_repair_of(@answer, @puzzle.program)

// `written` is the puzzle as it stands in the file, marked lines and all.
pub fn Submission.new(line_number: Size, take written: Puzzle) -> Submission {
  claim result.line_number == line_number and result.answer == (old written).program

  // Its text and its limit on holds are the teacher's own.
  claim result.puzzle == Puzzle { ..(old written), program: result.puzzle.program }

  answer = copy written.program
  written.program = without_added_lines(answer)
  Submission { line_number, puzzle: written, answer }
}

fn without_added_lines(answer: Program) -> Program {
  claim has_no_added_line(result) and is_repair_of(answer, result)

  threads = answer.threads.map(thread => {
    Thread { name: thread.name, lines: thread.lines.filter(line => line is :given(_)) }
  })

  Program { ..answer, threads }
}

pub spec fn has_no_added_line(program: Program) -> Bool {
  every thread in program.threads {
    every line in thread.lines { line is :given(_) }
  }
}

// Two teachers who wrote the same puzzle, with different answers, give students the very same
// thing.
pub proof fn answer_is_hidden(first: Puzzle, second: Puzzle, first_line: Size, second_line: Size) {
  require Puzzle { ..first, program: second.program } == second
  require is_repair_of(first.program, second.program)
  claim Submission(first_line, first).puzzle == Submission(second_line, second).puzzle
}
