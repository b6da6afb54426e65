// One student's side of the dialogue. Nothing here is shared with another connection.
import unicode
import ./command { Command, Mistake }
import ./game { Game, Stage }
import ./machine
import ./program { Program, ThreadId }
import ./puzzles
import ./view

const help = """
  Puzzles
    list                    list the puzzles
    play counter            switch to a puzzle, by its name or number
    show                    show this puzzle again
    quit                    leave
  Scheduling
    step ann bob ann        run the next line of each of these threads, in order
    a b a                   the same, by first letters
    undo                    take back one step
    restart                 take back all of them
  """

// There's a game for each puzzle, so switching between them loses nothing.
pub type Session { games: List<Game>, current: Size = 0 }

pub fn new() -> Session {
  Session { games: puzzles.all.map(puzzle => Game(puzzle.program)) }
}

fn Session.game(self) -> edit Game { @games[@current] }

table progress(stage: Stage) -> Str {
  :breaking  => ""
  :repairing => "broken"
}

pub fn Session.prompt(self) -> Text {
  mode = if @game().stage is :breaking { "break" } else { "repair" }
  "{puzzles.all[@current].name}/{mode}> "
}

pub fn Session.greeting(self) -> Text {
  """
    PLAY THE UNKIND SCHEDULER
    You choose which thread runs next. Break the promise, or cause a deadlock.
    Then repair the program, and I'll be the unkind one. Type help at any time.

    {@show()}

    To run a thread's next line, type: step ann
    """
}

pub fn Session.respond(edit self, request: Command) -> Text fails Mistake {
  match request {
    :help => help
    :list => @list()
    :play(word) => {
      @current = puzzles.find(word)
        else fail Mistake { advice: "There's no such puzzle. Type list to see them." }
      @show()
    }
    :show => @show()
    :step(names) => @step(names)
    :undo => {
      if not @game().undo() { fail Mistake { advice: "There's no step to take back." } }
      @board()
    }
    :restart => {
      @game().restart()
      @board()
    }
    :quit => "Goodbye."
  }
}

fn Session.list(self) -> Text {
  var rows = List<List<Text>>()
  for at, puzzle in puzzles.all {
    cursor = if at == @current { ">" } else { " " }
    rows.push(["{cursor} {at + 1}", puzzle.name, puzzle.title, progress(@games[at].stage)])
  }

  unicode.format_table(rows, []).trim_end()
}

fn Session.show(self) -> Text {
  puzzle = puzzles.all[@current]
  """
    Puzzle {@current + 1} of {puzzles.all.size}: {puzzle.title}
    {puzzle.story}
    {view.promise(puzzle.program)}

    {@board()}
    """
}

// The current run, and how it ended if it has.
fn Session.board(self) -> Text {
  run = @game().run
  board = view.board(run.program, run.state)
  if run.failure() is some(kind) {
    "{board}\n\n{view.failure(run.program, run.state, kind)}"
  } else if machine.is_finished(run.program, run.state) {
    "{board}\n\nThe promise held on this schedule. Try another, with undo or restart."
  } else {
    board
  }
}

// Steps each thread in turn, as far as the first that's refused.
fn Session.step(edit self, names: [Text]) -> Text fails Mistake {
  edit game = @game()
  threads = names.map(name => find_thread(game.run.program, name))
  (steps_before, stage_before) = (game.run.schedule.size, game.stage)

  var refusal: Text? = none
  for id in threads {
    game.step(id) catch reason {
      refusal = match reason {
        :cannot_run(obstacle) => "Refused: {view.obstacle(game.run.program, id, obstacle)}."
        :already_failed => "Refused: this run has already failed. Use undo or restart."
      }

      break
    }
  }

  var paragraphs = List<Text>()
  if game.run.schedule.size > steps_before {
    paragraphs.push(view.steps(game.run, steps_before))
    paragraphs.push(@board())
  }

  if refusal is some(text) { paragraphs.push(text) }
  if @game().stage != stage_before { paragraphs.push("You broke it! Repair mode is unlocked.") }
  paragraphs.join("\n\n")
}

// A thread goes by its name, or by its first letter.
fn find_thread(program: Program, word: Str) -> ThreadId fails Mistake {
  names = program.threads.map(thread => thread.name)
  names.find_where(name => name == word or name.first_bytes(1) == word)
    else fail Mistake { advice: "There's no such thread. The threads are {names.join(", ")}." }
}
