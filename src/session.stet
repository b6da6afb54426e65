// One student's side of the dialogue. Nothing here is shared with another connection.
import unicode
import ./command { Command, Mistake }
import ./machine
import ./puzzles
import ./view

const help = """
  Puzzles
    list                    list the puzzles
    play counter            switch to a puzzle, by its name or number
    show                    show this puzzle again
    quit                    leave
  """

pub type Session { current: Size = 0 }

pub fn new() -> Session { Session {} }

pub fn Session.greeting(self) -> Text {
  """
    PLAY THE UNKIND SCHEDULER
    You choose which thread runs next. Break the promise, or cause a deadlock.
    Then repair the program, and I'll be the unkind one. Type help at any time.

    {@show()}
    """
}

pub fn Session.respond(edit self, request: Command) -> Text fails Mistake {
  match request {
    :help => help
    :list => @list()
    :play(word) => {
      @current = puzzles.find(word)
        else fail Mistake { advice: "There's no such puzzle. Type list to see them." }
      @show()
    }
    :show => @show()
    :quit => "Goodbye."
  }
}

fn Session.list(self) -> Text {
  var rows = List<List<Text>>()
  for at, puzzle in puzzles.all {
    cursor = if at == @current { ">" } else { " " }
    rows.push(["{cursor} {at + 1}", puzzle.name, puzzle.title])
  }

  unicode.format_table(rows, []).trim_end()
}

fn Session.show(self) -> Text {
  puzzle = puzzles.all[@current]
  """
    Puzzle {@current + 1} of {puzzles.all.size}: {puzzle.title}
    {puzzle.story}
    {view.promise(puzzle.program)}

    {view.board(puzzle.program, machine.start(puzzle.program))}
    """
}
