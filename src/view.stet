// Puts programs and their states into words, for a terminal that's 80 columns wide. The rest of
// what a session says is in view_replies.
part view_replies

import unicode
import ./game { Game, Stage }
import ./holds { HoldLimit, LongHold }
import ./lookup { UnknownName }
import ./machine { Failure, Obstacle, State }
import ./program { Instruction, Program, Promise, Source, Sync, ThreadId, max_lines, max_threads }
import ./puzzles { Puzzle }
import ./repair { EditRefusal }
import ./run { Run, StepRefusal }
import ./search { Verdict, max_budget }

const board_width = 80
const max_threads_per_row = 3

fn promises(program: Program) -> Text {
  program.promises.map(promise => promise_line(program, promise)).join("\n")
}

fn promise_line(program: Program, promise: Promise) -> Text {
  when = match promise.timing {
    :always => "at every moment"
    :at_end => "once every thread has finished"
  }

  "Promise: {when}, {promised_terms(program, promise)} is {promised_value(promise)}."
}

fn promised_value(promise: Promise) -> Text {
  match promise.relation {
    :equals => "{promise.bound}"
    :at_most => "at most {promise.bound}"
    :at_least => "at least {promise.bound}"
  }
}

fn promised_terms(program: Program, promise: Promise) -> Text {
  promise.terms.map(variable => program.variables[variable].name).join(" + ")
}

fn hold_limit(longest_hold: HoldLimit?) -> Text {
  limit = longest_hold else return ""
  "Limit: a lock that you add may cover at most {limit} of the puzzle's lines."
}

// The threads side by side, then what they share, and then who can run.
fn board(program: Program, state: State) -> Text {
  columns = List.filled_by(program.threads.size, id => listing(program, state, id))
  threads = fitted(max_threads_per_row, per_row => {
    columns.chunks(per_row).map(row => side_by_side(row)).join("\n")
  })

  ([threads] + status(program, state)).join("\n")
}

// Lays things out with as many in each row as will fit on the board, up to `most`.
fn fitted(most: Size, layout: fn(Size) -> Text) -> Text {
  for per_row in reverse 2..=most {
    text = layout(per_row)
    if text.lines().all(line => line.size <= board_width) { return text }
  }

  layout(1)
}

fn side_by_side(columns: [List<Text>]) -> Text {
  height = columns.map(column => column.size).max() else return ""
  rows = List.filled_by(height, at => columns.map(column => copy (column.get(at) else "")))
  unicode.format_table(rows, [])
}

// One thread's column, in which > marks its next line and + marks an added one.
fn listing(program: Program, state: State, id: ThreadId) -> List<Text> {
  thread = program.threads[id]
  var cells: List<Text> = ["  {thread.name} (r = {state.registers[id]})"]
  for at, line in thread.lines {
    cursor = if at == state.lines_done[id] { ">" } else { " " }
    number = "{at + 1}".pad_start(2)
    mark = if line is :added(_) { "+" } else { " " }
    cells.push("{cursor}{number}{mark} {instruction(program, line.instruction())}")
  }

  cells
}

fn instruction(program: Program, code: Instruction) -> Text {
  names = program.variables.map(variable => variable.name)
  match code {
    :read(variable) => "r = read {names[variable]}"
    :write(variable, value) => "write {names[variable]} = {source(value)}"
    :write_if_positive(variable, value) => "if r > 0: write {names[variable]} = {source(value)}"
    :wait_until(variable, value) => "wait until {names[variable]} is {value}"
    :sync(:lock(lock)) => "lock {program.locks[lock]}"
    :sync(:unlock(lock)) => "unlock {program.locks[lock]}"
    :sync(:wait(semaphore)) => "wait {program.semaphores[semaphore].name}"
    :sync(:signal(semaphore)) => "signal {program.semaphores[semaphore].name}"
  }
}

fn source(value: Source) -> Text {
  match value {
    :constant(number) => "{number}"
    :register_plus(0) => "r"
    :register_plus(amount) if amount < 0 => "r - {-Int(amount)}"
    :register_plus(amount) => "r + {amount}"
  }
}

fn status(program: Program, state: State) -> List<Text> {
  var values = List<Text>(), locks = List<Text>(), semaphores = List<Text>()
  for id, variable in program.variables { values.push("{variable.name} = {state.values[id]}") }
  for id, name in program.locks {
    holder = state.holders[id].map(thread => program.threads[thread].name) else "free"
    locks.push("{name} ({holder})")
  }

  for id, semaphore in program.semaphores {
    semaphores.push("{semaphore.name} = {state.permits[id]}")
  }

  var ready = List<Text>(), blocked = List<Text>()
  for id, thread in program.threads {
    match machine.obstacle(program, state, id) {
      none => if machine.failure(program, state) is none { ready.push(thread.name) }
      some(:finished) => {}
      some(reason) => blocked.push(obstacle(program, id, reason))
    }
  }

  [
    labeled("Variables:", values, 4),
    labeled("Locks:", locks, 3),
    labeled("Semaphores:", semaphores, 4),
    labeled("Blocked:", blocked, 1),
    labeled("Can run:", ready, max_threads),
  ].filter(line => not line.is_empty())
}

const label_width = 12

fn labeled(label: Str, items: [Text], max_per_line: Size) -> Text {
  if items.is_empty() { return "" }
  fitted(max_per_line, per_line => {
    lines = items.chunks(per_line).map(chunk => chunk.join(", "))
    label.pad_end(label_width) + lines.join("\n" + " ".repeat(label_width))
  })
}

fn obstacle(program: Program, id: ThreadId, reason: Obstacle) -> Text {
  name = program.threads[id].name
  match reason {
    :finished => "{name} has finished"
    :lock_held(lock, holder) if holder == id => {
      "{name} needs {program.locks[lock]}, but already holds it"
    }
    :lock_held(lock, holder) => {
      "{name} needs {program.locks[lock]}, which {program.threads[holder].name} holds"
    }
    :no_permit(semaphore) => "{name} needs a signal on {program.semaphores[semaphore].name}"
    :waiting_for(variable, value) => {
      "{name} needs {program.variables[variable].name} to be {value}"
    }
  }
}

// A table of a run's steps and what each one did, leaving out the first `skipped`.
pub fn steps(run: Run, skipped: Size) -> Text {
  program = run.program
  var rows = List<List<Text>>(), before = machine.start(program)
  for at, id in run.schedule {
    code = machine.next_instruction(program, before, id) else panic("a run's steps are legal")
    after = machine.step(program, before, id) else panic("a run's steps are legal")
    if at >= skipped {
      rows.push([
        "{at + 1}.".pad_start(4),
        "{program.threads[id].name}:{after.lines_done[id]}",
        instruction(program, code),
        effect(program, code, id, after),
      ])
    }

    before = after
  }

  unicode.format_table(rows, []).trim_end()
}

fn effect(program: Program, code: Instruction, id: ThreadId, after: State) -> Text {
  match code {
    :read(_) => "-> r is {after.registers[id]}"
    :write_if_positive(_, _) if after.registers[id] <= 0 => "-> skipped"
    :write(variable, _) | :write_if_positive(variable, _) => {
      "-> {program.variables[variable].name} is {after.values[variable]}"
    }
    :wait_until(_, _) | :sync(_) => ""
  }
}

pub fn failure(program: Program, state: State, kind: Failure) -> Text {
  match kind {
    :broken_promise => {
      promise = machine.broken_promise(program, state) else panic("this state breaks a promise")
      (terms, sum) = (promised_terms(program, promise), machine.promised_sum(promise, state))
      "PROMISE BROKEN: {terms} is {sum}, and should be {promised_value(promise)}."
    }
    :deadlock => "DEADLOCK: every thread that hasn't finished is blocked."
    :bad_unlock => {
      id = state.bad_unlock_by else panic("a bad unlock has a culprit")
      "BAD UNLOCK: {program.threads[id].name} unlocked a lock without holding it."
    }
    :lock_left_held => {
      id = machine.finished_holder(program, state) else panic("a thread finished with a lock")
      locks = machine.locks_held(state, id).map(lock => program.locks[lock])
      "LOCK LEFT HELD: {program.threads[id].name} finished holding {locks.join(", ")}."
    }
  }
}

pub fn long_hold(program: Program, hold: LongHold) -> Text {
  claim result.starts_with("TOO LONG:")

  (name, lock) = (program.threads[hold.thread].name, program.locks[hold.lock])
  "TOO LONG: {name} holds {lock} over {hold.length} lines, and the limit is {hold.limit}."
}

pub fn verdict(program: Program, outcome: Verdict) -> Text {
  claim result.starts_with("BROKEN:") == (outcome is :broken(_, _))
  claim result.starts_with("CORRECT:") == (outcome is :correct(_))
  claim result.starts_with("UNFINISHED:") == (outcome is :unfinished(_))
  claim not result.starts_with("TOO LONG:")

  match outcome {
    :broken(schedule, kind) => counterexample(Run.replay(program, schedule), kind)
    :correct(states) => {
      "CORRECT: I checked all {states.with_commas()} reachable states, and no schedule breaks it."
    }
    :unfinished(states) => {
      advice = if states < max_budget {
        "Give me a larger budget, as in: defend {max_budget}"
      } else {
        "That's my largest budget. A repair with fewer lines may have fewer states."
      }

      """
        UNFINISHED: I stopped at my budget of {states.with_noun("state", "states")}, with more left to check.
        I found no failure so far, but that doesn't show that there's none.
        {advice}
        """
    }
  }
}

fn counterexample(run: Run, kind: Failure) -> Text {
  claim result.starts_with("BROKEN:")

  program = run.program
  ending = [failure(program, run.state, kind)] + status(program, run.state)
  if run.schedule.is_empty() {
    return "BROKEN: your version fails before anyone takes a step.\n\n{ending.join("\n")}"
  }

  """
    BROKEN: this schedule breaks your version, and no shorter one does.

    {steps(run, 0)}

    {ending.join("\n")}

    See for yourself: {step_command(program, run.schedule)}
    """
}

// The line that a student types to run a schedule.
pub fn step_command(program: Program, schedule: [ThreadId]) -> Text {
  "step {schedule.map(id => program.threads[id].name).join(" ")}"
}
