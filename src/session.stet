// One student's side of the dialogue. Nothing here is shared with another connection.
import unicode
import ./command { Command, Mistake }
import ./game { Game, RepairLocked, Stage }
import ./holds { LongHold, keeps_limit }
import ./lookup { UnknownName }
import ./machine
import ./program { Program, max_lines }
import ./puzzles { Puzzle }
import ./repair { Edit, EditRefusal }
import ./run { Run }
import ./search { Budget, is_unbreakable }
import ./view

const help = """
  Puzzles
    list                    list the puzzles
    play counter            switch to a puzzle, by its name or number
    show                    show this puzzle again
    hint                    get a nudge
    quit                    leave
  Scheduling
    step ann bob ann        run the next line of each of these threads, in order
    ann b a                 the same, for short
    undo                    take back one step
    restart                 take back all of them
  Repairing, once you've broken a puzzle
    add ann 1 lock m        insert a line, which becomes ann's line 1. You can
                            lock or unlock a lock, and wait or signal a semaphore
    wrap ann 1 2 m          lock m before ann's line 1, and unlock it after line 2
    remove ann 1            remove a line that you added
    clear                   remove all of them
    defend                  let me search for a schedule that breaks your version
    defend 5000             the same, with a budget of that many schedules, each
                            of which reaches a different state
  """

// There's a game for each puzzle, so switching between them loses nothing.
pub type Session { puzzles: [Puzzle], games: List<Game>, current: Size = 0 }
  // Each game enforces the limit that its puzzle shows.
  claim @games.size == @puzzles.size
    and every at, game in @games { game.longest_hold == @puzzles[at].longest_hold }

pub fn Session.new(offered: [Puzzle]) -> Session {
  Session {
    puzzles: offered,
    games: offered.map(puzzle => Game(puzzle.program, puzzle.longest_hold)),
  }
}

fn Session.game(self) -> edit Game { @games[@current] }

// Names are always looked up in this, since a repair can't change them.
fn Session.original(self) -> read Program { @game().original }

table progress(stage: Stage) -> Str {
  :breaking  => ""
  :repairing => "broken"
  :defended  => "defended"
}

pub fn Session.prompt(self) -> Text {
  mode = if @game().stage is :breaking { "break" } else { "repair" }
  "{@puzzles[@current].name}/{mode}> "
}

pub fn Session.greeting(self) -> Text {
  """
    PLAY THE UNKIND SCHEDULER
    You choose which thread runs next. Break the promise, or cause a deadlock.
    Then repair the program, and I'll be the unkind one. Type help at any time.

    {@show()}

    To run a thread's next line, type: step ann
    """
}

pub fn Session.respond(edit self, request: Command) -> Text {
  // Nothing that's done on one puzzle touches another.
  claim @games.size == (old @games).size
    and every at, game in @games { at == old @current or game == (old @games)[at] }
  claim request is :play(_) or @current == old @current

  // Only an edit changes the student's version, or takes back any of their progress.
  claim if request is not :add(_, _, _, _) | :wrap(_, _, _, _) | :remove(_, _) | :clear {
    every at, game in @games { keeps_work(game, (old @games)[at]) }
  }

  // The word that a student reads after a search is true of their version.
  claim if request is :defend(_) and (old self).game().stage is not :breaking {
    if result.starts_with("CORRECT:") {
      is_unbreakable(@game().run.program) and @game().stage is :defended
    } else if result.starts_with("BROKEN:") {
      not is_unbreakable(@game().run.program)
    } else if result.starts_with("TOO LONG:") {
      @game() == (old self).game()
    } else {
      result.starts_with("UNFINISHED:") and @game().stage == (old self).game().stage
    }
  }

  // It's "too long" exactly when a hold is over the puzzle's limit.
  claim if request is :defend(_) and (old self).game().stage is not :breaking {
    result.starts_with("TOO LONG:")
      == not keeps_limit(@game().run.program, @puzzles[@current].longest_hold)
  }

  @carry_out(request) catch problem {
    match problem {
      Mistake(mistake) => mistake.advice
      UnknownName(unknown) => view.unknown_name(unknown)
      RepairLocked(_) => "Break the program first. That unlocks repair mode."
      LongHold(hold) => view.long_hold(@game().run.program, hold)
      EditRefusal(:no_such_line) => "That isn't among the thread's lines. Type show to see them."
      EditRefusal(:not_added) => "You can only remove lines that you added, which are marked +."
      EditRefusal(:thread_full) => "A thread can't have more than {max_lines} lines."
    }
  }
}

spec fn keeps_work(after: Game, before: Game) -> Bool {
  after.run.program == before.run.program
    and (before.stage is :breaking or after.stage is :defended or after.stage == before.stage)
}

fn Session.carry_out(edit self, request: Command) -> Text {
  match request {
    :help => help
    :list => @list()
    :play(word) => {
      @current = puzzles.find(@puzzles, word)
        else fail Mistake { advice: "There's no such puzzle. Type list to see them." }
      @show()
    }
    :show => @show()
    :hint => {
      puzzle = @puzzles[@current]
      hint = if @game().stage is :breaking { puzzle.attack_hint } else { puzzle.repair_hint }
      if hint.is_blank() { "There's no hint for this one." } else { hint }
    }
    :step(names) => @step(names)
    :other(words) => {
      _ = lookup.thread(@original(), words[0]) catch _ {
        fail Mistake { advice: "I don't know that command. Type help to see them all." }
      }

      @step(words)
    }
    :undo => {
      if not @game().undo() { fail Mistake { advice: "There's no step to take back." } }
      board(@game().run)
    }
    :restart => {
      @game().restart()
      board(@game().run)
    }
    :add(thread, number, verb, name) => {
      @repair(thread, program => Edit.add(number, lookup.sync(program, verb, name)))
    }
    :wrap(thread, first, last, lock) => {
      @repair(thread, program => Edit.wrap(first, last, lookup.lock(program, lock)))
    }
    :remove(thread, number) => @repair(thread, _ => Edit.remove(number))
    :clear => {
      @game().clear_repair()
      board(@game().run)
    }
    :defend(budget) => @defend(budget)
    :quit => "Goodbye."
  }
}

fn Session.list(self) -> Text {
  var rows = List<List<Text>>()
  for at, puzzle in @puzzles {
    cursor = if at == @current { ">" } else { " " }
    rows.push(["{cursor} {at + 1}", puzzle.name, puzzle.title, progress(@games[at].stage)])
  }

  unicode.format_table(rows, []).trim_end()
}

fn Session.show(self) -> Text {
  puzzle = @puzzles[@current]
  heading = "Puzzle {@current + 1} of {@puzzles.size}: {puzzle.title}"
  (promises, limit) = (view.promises(puzzle.program), view.hold_limit(puzzle.longest_hold))
  "{join_present([heading, puzzle.story, promises, limit], "\n")}\n\n{board(@game().run)}"
}

// A teacher's puzzle may have no story, promise, limit or lesson, and that leaves no gap.
fn join_present(parts: [Str], separator: Str) -> Text {
  parts.filter(part => not part.is_blank()).join(separator)
}

// The current run, and how it ended if it has.
fn board(run: Run) -> Text {
  shown = view.board(run.program, run.state)
  if run.failure() is some(kind) {
    "{shown}\n\n{view.failure(run.program, run.state, kind)}"
  } else if machine.is_finished(run.program, run.state) {
    outcome = if run.program.promises.is_empty() { "Nothing failed" } else { "The promise held" }
    "{shown}\n\n{outcome} on this schedule. Try another, with undo or restart."
  } else {
    shown
  }
}

// Steps each thread in turn, as far as the first that's refused.
fn Session.step(edit self, names: [Text]) -> Text fails UnknownName {
  threads = names.map(name => lookup.thread(@original(), name))
  edit game = @game()
  (steps_before, stage_before) = (game.run.schedule.size, game.stage)

  var refusal: Text? = none
  for id in threads {
    game.step(id) catch reason {
      refusal = match reason {
        :cannot_run(obstacle) => "Refused: {view.obstacle(game.run.program, id, obstacle)}."
        :already_failed => "Refused: this run has already failed. Use undo or restart."
      }

      break
    }
  }

  var paragraphs = List<Text>()
  if game.run.schedule.size > steps_before {
    paragraphs.push(view.steps(game.run, steps_before))
    paragraphs.push(board(game.run))
  }

  if refusal is some(text) { paragraphs.push(text) }
  if game.stage != stage_before { paragraphs.push(repair_invitation(game.original)) }
  paragraphs.join("\n\n")
}

fn repair_invitation(program: Program) -> Text {
  // A puzzle with no lock or semaphore would be its own answer, so it's never accepted.
  thread = program.threads[0].name
  example = if program.semaphores.first() is some(semaphore) {
    "add {thread} 1 signal {semaphore.name}"
  } else {
    "add {thread} 1 lock {program.locks.last() else panic("a puzzle has a lock or a semaphore")}"
  }

  """
    You broke it! Repair mode is unlocked.
    Insert synchronization with wrap or add, as in: {example}
    When you trust your repair, type defend, and I'll be the scheduler.
    """
}

// `make_edit` looks up the names in the command, once it's known that the student may repair.
fn Session.repair(
  edit self,
  thread: Str,
  make_edit: fn(Program) -> Edit fails UnknownName,
) -> Text {
  @game().check_unlocked()
  (id, change) = (lookup.thread(@original(), thread), make_edit(@original()))
  @game().repair(id, change)
  board(@game().run)
}

fn Session.defend(edit self, budget: Budget) -> Text {
  verdict = @game().defend(budget) else return "UNFINISHED: my search was called off. Try again."
  report = view.verdict(@game().run.program, verdict)
  if verdict is not :correct(_) { return report }

  onward = if @games.find_where(game => game.stage is not :defended) is some(at) {
    "For another, type: play {@puzzles[at].name}"
  } else {
    "You've defended every puzzle. I have no unkindness left."
  }

  "{report}\n\n{join_present([@puzzles[@current].lesson, onward], "\n\n")}"
}
