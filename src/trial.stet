// Tries a teacher's puzzles, so that students are offered only those that they can win. The
// teacher's answer goes no further than this.
import ./holds { keeps_limit }
import ./machine { is_healthy, replayed, start }
import ./program { Program, ThreadId }
import ./puzzle_file { Problem }
import ./puzzles { Puzzle }
import ./repair { is_repair_of }
import ./run { Run }
import ./search { has_more_states_than, is_unbreakable, max_budget }
import ./submission { Submission, has_no_added_line }
import ./view

// The program starts out healthy, and then some legal schedule leads it to a failure.
spec fn is_breakable_by_stepping(program: Program) -> Bool {
  is_healthy(program, start(program)) and not is_unbreakable(program)
}

// The answer only adds to the puzzle, it keeps to the limit on holds, and the largest budget is
// enough to call it correct.
spec fn is_won_by(puzzle: Puzzle, answer: Program) -> Bool {
  is_repair_of(answer, puzzle.program)
    and keeps_limit(answer, puzzle.longest_hold)
    and is_unbreakable(answer)
    and search.search(answer, max_budget) is :correct(_)
}

spec fn has_cause_for_refusal(puzzle: Puzzle, answer: Program) -> Bool {
  not is_breakable_by_stepping(puzzle.program)
    or not keeps_limit(answer, puzzle.longest_hold)
    or not is_unbreakable(answer)
    or has_more_states_than(puzzle.program, max_budget)
    or has_more_states_than(answer, max_budget)
}

// The puzzles in a teacher's file, as students get them. None is tried until all have been read.
pub fn load(text: Str) -> List<Puzzle> fails Problem {
  claim if succeeds {
    every puzzle in result {
      has_no_added_line(puzzle.program)
        and is_breakable_by_stepping(puzzle.program)
        and any answer: Program { is_won_by(puzzle, answer) }
    }
  }

  all_accepted(puzzle_file.parse(text))
}

fn all_accepted(submissions: [Submission]) -> List<Puzzle> fails Problem {
  // No puzzle is left out or moved, and nothing is added to one.
  claim if succeeds {
    result.size == submissions.size
      and every at, puzzle in result { puzzle == submissions[at].puzzle }
  }

  submissions.map(submission => accepted(submission))
}

fn accepted(submission: Submission) -> Puzzle fails Problem {
  claim if succeeds {
    result == submission.puzzle
      and has_no_added_line(result.program)
      and is_breakable_by_stepping(result.program)
      and is_won_by(result, submission.answer)
  }

  claim if fails problem {
    problem.line_number == submission.line_number
      and has_cause_for_refusal(submission.puzzle, submission.answer)
  }

  if refusal(submission) is some(reason) {
    fail Problem { line_number: submission.line_number, reason }
  }

  submission.puzzle
}

// Why a student couldn't win this puzzle, or none if its answer shows that they can.
fn refusal(submission: Submission) -> Text? {
  claim if result is none {
    is_breakable_by_stepping(submission.puzzle.program)
      and is_won_by(submission.puzzle, submission.answer)
  } else {
    has_cause_for_refusal(submission.puzzle, submission.answer)
  }

  program = submission.puzzle.program
  answer = submission.answer

  // The search has looked at the start, which is where the empty schedule leads.
  prove replayed(program, []) == start(program)
  match search.search(program, max_budget) {
    :broken(schedule, kind) => if schedule.is_empty() {
      failure = view.failure(program, Run(program).state, kind)
      return "This puzzle fails before anyone takes a step.\n{failure}"
    }
    :correct(_) => return "No schedule breaks this puzzle, so there's nothing to repair."
    :unfinished(_) => return unfinished("for a schedule that breaks the puzzle")
  }

  if holds.first_too_long(answer, submission.puzzle.longest_hold) is some(hold) {
    return "The answer has a hold that's over the limit.\n{view.long_hold(answer, hold)}"
  }

  match search.search(answer, max_budget) {
    :broken(schedule, kind) => {
      failure = view.failure(answer, Run.replay(answer, schedule).state, kind)
      "A schedule breaks the answer.\n{failure}\n{shortest(answer, schedule)}"
    }
    :correct(_) => none
    :unfinished(_) => unfinished("of the answer")
  }
}

fn unfinished(search_name: Str) -> Text {
  "UNFINISHED: the search {search_name} needs over {max_budget.with_commas()} states."
}

fn shortest(program: Program, schedule: [ThreadId]) -> Text {
  if schedule.is_empty() { return "The shortest schedule is empty." }
  "A shortest schedule: {view.step_command(program, schedule)}"
}
