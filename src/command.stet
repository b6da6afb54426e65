// Turns a student's line into a command. Names are looked up later, since they depend on the
// puzzle.

pub type Command =
  | help
  | list
  | play(puzzle: Text)
  | show
  | step(threads: List<Text>)
  | undo
  | restart
  | quit

// What a student is told when a line can't be carried out.
pub data Mistake { advice: Text }

pub fn parse(line: [u8]) -> Command fails Mistake {
  text = line.utf8_lossy().lower_ascii()
  words = text.words().map(word => copy word)
  match words {
    ["help" | "?"] => :help
    ["list"] => :list
    ["play", puzzle] => :play(puzzle)
    ["play", ..] => fail Mistake { advice: "Name one puzzle, as in: play counter" }
    [] | ["show"] => :show
    ["step"] => fail Mistake { advice: "Name the threads to run, as in: step ann bob" }
    ["step", ..] => :step(words[1..])
    ["undo"] => :undo
    ["restart"] => :restart
    ["quit" | "exit"] => :quit
    _ if words.all(word => word.size == 1) => :step(words)
    else => fail Mistake { advice: "I don't know that command. Type help to see them all." }
  }
}

expect parse("  PLAY\tCounter ") == :play("counter")
expect parse(each("step a b", "a b")) == :step(["a", "b"])
expect parse("") == :show
expect parse(each("play", "play a b", "list all", "qiut")) fails Mistake { .. }
expect parse([0xff, 0]) fails Mistake { .. }
