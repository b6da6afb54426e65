// Turns a student's line into a command. Names are looked up later, since they depend on the
// puzzle.

pub type Command = help | list | play(puzzle: Text) | show | quit

// What a student is told when a line can't be carried out.
pub data Mistake { advice: Text }

pub fn parse(line: [u8]) -> Command fails Mistake {
  text = line.utf8_lossy().lower_ascii()
  match text.words().list() {
    ["help" | "?"] => :help
    ["list"] => :list
    ["play", puzzle] => :play(puzzle)
    ["play", ..] => fail Mistake { advice: "Name one puzzle, as in: play counter" }
    [] | ["show"] => :show
    ["quit" | "exit"] => :quit
    else => fail Mistake { advice: "I don't know that command. Type help to see them all." }
  }
}

expect parse("  PLAY\tCounter ") == :play("counter")
expect parse("") == :show
expect parse(each("play", "play a b", "list all", "qiut")) fails Mistake { .. }
expect parse([0xff, 0]) fails Mistake { .. }
