// Tries a teacher's puzzles, so that students are offered only those that they can win. The
// teacher's answer goes no further than this.
import ./program { Program, Thread, ThreadId }
import ./puzzle_file { Draft, Problem }
import ./puzzles { Puzzle }
import ./run { Run }
import ./search { Verdict, max_budget }
import ./view

// The puzzles in a teacher's file, as students get them. None is tried until all have been read.
pub fn load(text: Str) -> List<Puzzle> fails Problem {
  puzzle_file.parse(text).map(draft => accepted(draft))
}

fn accepted(draft: Draft) -> Puzzle fails Problem {
  answer = draft.puzzle.program
  program = without_answer(answer)
  if refusal(program, answer) is some(reason) {
    fail Problem { line_number: draft.line_number, reason }
  }

  Puzzle { ..draft.puzzle, program }
}

fn without_answer(answer: Program) -> Program {
  threads = answer.threads.map(thread => {
    Thread { name: thread.name, lines: thread.lines.filter(line => line is :given(_)) }
  })

  Program { ..answer, threads }
}

// Why a student couldn't win this program, or none if the answer shows that they can.
fn refusal(program: Program, answer: Program) -> Text? {
  match search.search(program, max_budget) {
    :broken(schedule, kind) => if schedule.is_empty() {
      failure = view.failure(program, Run(program).state, kind)
      return "This puzzle fails before anyone takes a step.\n{failure}"
    }
    :correct(_) => return "No schedule breaks this puzzle, so there's nothing to repair."
    :unfinished(_) => return unfinished("for a schedule that breaks the puzzle")
  }

  match search.search(answer, max_budget) {
    :broken(schedule, kind) => {
      failure = view.failure(answer, Run.replay(answer, schedule).state, kind)
      "A schedule breaks the answer.\n{failure}\n{shortest(answer, schedule)}"
    }
    :correct(_) => none
    :unfinished(_) => unfinished("of the answer")
  }
}

fn unfinished(search_name: Str) -> Text {
  "UNFINISHED: the search {search_name} needs over {max_budget.with_commas()} states."
}

fn shortest(program: Program, schedule: [ThreadId]) -> Text {
  if schedule.is_empty() { return "The shortest schedule is empty." }
  "A shortest schedule: step {schedule.map(id => program.threads[id].name).join(" ")}"
}
