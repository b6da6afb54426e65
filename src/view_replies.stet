// The words of the dialogue around the board: help, introductions, invitations and refusals.
part of view

pub const help = """
  Puzzles
    list                    list the puzzles
    play counter            switch to a puzzle, by its name or number
    show                    show this puzzle again
    hint                    get a nudge
    quit                    leave
  Scheduling
    step ann bob ann        run the next line of each of these threads, in order
    ann b a                 the same, for short
    undo                    take back one step
    restart                 take back all of them
  Repairing, once you've broken a puzzle
    add ann 1 lock m        insert a line, which becomes ann's line 1. You can
                            lock or unlock a lock, and wait or signal a semaphore
    wrap ann 1 2 m          lock m before ann's line 1, and unlock it after line 2
    remove ann 1            remove a line that you added
    clear                   remove all of them
    defend                  let me search for a schedule that breaks your version
    defend 5000             the same, with a budget of that many schedules, each
                            of which reaches a different state
  """

pub fn greeting(first_puzzle: Str) -> Text {
  """
    PLAY THE UNKIND SCHEDULER
    You choose which thread runs next. Break the promise, or cause a deadlock.
    Then repair the program, and I'll be the unkind one. Type help at any time.

    {first_puzzle}

    To run a thread's next line, type: step ann
    """
}

pub fn prompt(puzzle: Puzzle, stage: Stage) -> Text {
  mode = if stage is :breaking { "break" } else { "repair" }
  "{puzzle.name}/{mode}> "
}

pub fn list(offered: [Puzzle], games: [Game], current: Size) -> Text {
  var rows = List<List<Text>>()
  for at, puzzle in offered {
    cursor = if at == current { ">" } else { " " }
    rows.push(["{cursor} {at + 1}", puzzle.name, puzzle.title, progress(games[at].stage)])
  }

  unicode.format_table(rows, []).trim_end()
}

table progress(stage: Stage) -> Str {
  :breaking  => ""
  :repairing => "broken"
  :defended  => "defended"
}

// What's shown above a puzzle's board.
pub fn introduction(offered: [Puzzle], current: Size) -> Text {
  puzzle = offered[current]
  heading = "Puzzle {current + 1} of {offered.size}: {puzzle.title}"
  limit = hold_limit(puzzle.longest_hold)
  join_present([heading, puzzle.story, promises(puzzle.program), limit], "\n")
}

// A teacher's puzzle may have no story, promise, limit or lesson, and that leaves no gap.
fn join_present(parts: [Str], separator: Str) -> Text {
  parts.filter(part => not part.is_blank()).join(separator)
}

// A run's board, and how the run ended if it has.
pub fn position(run: Run) -> Text {
  shown = board(run.program, run.state)
  if run.failure() is some(kind) {
    "{shown}\n\n{failure(run.program, run.state, kind)}"
  } else if machine.is_finished(run.program, run.state) {
    outcome = if run.program.promises.is_empty() { "Nothing failed" } else { "The promise held" }
    "{shown}\n\n{outcome} on this schedule. Try another, with undo or restart."
  } else {
    shown
  }
}

pub fn hint(puzzle: Puzzle, stage: Stage) -> Text {
  text = if stage is :breaking { puzzle.attack_hint } else { puzzle.repair_hint }
  if text.is_blank() { "There's no hint for this one." } else { text }
}

pub fn repair_invitation(program: Program) -> Text {
  // A puzzle with no lock or semaphore would be its own answer, so it's never accepted.
  thread = program.threads[0].name
  example = if program.semaphores.first() is some(semaphore) {
    "add {thread} 1 signal {semaphore.name}"
  } else {
    "add {thread} 1 lock {program.locks.last() else panic("a puzzle has a lock or a semaphore")}"
  }

  """
    You broke it! Repair mode is unlocked.
    Insert synchronization with wrap or add, as in: {example}
    When you trust your repair, type defend, and I'll be the scheduler.
    """
}

// What follows a verdict of correct. `next` names a puzzle that's still to be defended.
pub fn lesson(puzzle: Puzzle, next: Str?) -> Text {
  onward = if next is some(name) {
    "For another, type: play {name}"
  } else {
    "You've defended every puzzle. I have no unkindness left."
  }

  join_present([puzzle.lesson, onward], "\n\n")
}

pub const goodbye = "Goodbye."
pub const unknown_command = "I don't know that command. Type help to see them all."
pub const no_such_puzzle = "There's no such puzzle. Type list to see them."
pub const nothing_to_undo = "There's no step to take back."
pub const repair_locked = "Break the program first. That unlocks repair mode."
pub const called_off = "UNFINISHED: my search was called off. Try again."

pub fn unknown_name(unknown: UnknownName) -> Text {
  choices = if unknown.choices.is_empty() { "none" } else { unknown.choices.join(", ") }
  "There's no such {unknown.kind.name}. This puzzle has: {choices}."
}

pub fn step_refusal(program: Program, id: ThreadId, reason: StepRefusal) -> Text {
  match reason {
    :cannot_run(cause) => "Refused: {obstacle(program, id, cause)}."
    :already_failed => "Refused: this run has already failed. Use undo or restart."
  }
}

pub fn edit_refusal(reason: EditRefusal) -> Text {
  match reason {
    :no_such_line => "That isn't among the thread's lines. Type show to see them."
    :not_added => "You can only remove lines that you added, which are marked +."
    :thread_full => "A thread can't have more than {max_lines} lines."
  }
}
