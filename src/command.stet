// Turns a student's line into a command. Names are looked up later, since they depend on the
// puzzle.
import ./search { Budget, max_budget }

// The larger puzzles need more than this, so that every student meets an unfinished search.
const default_budget = 1000

pub type Command =
  | help
  | list
  | play(puzzle: Text)
  | show
  | hint
  | step(threads: List<Text>)
  | undo
  | restart
  | add(thread: Text, number: Int, verb: Verb, name: Text)
  | wrap(thread: Text, first: Int, last: Int, lock: Text)
  | remove(thread: Text, number: Int)
  | clear
  | defend(Budget)
  | quit
  | other(words: List<Text>)  // a step, if they turn out to be threads

pub type Verb = lock | unlock | wait | signal

// What a student is told when a line can't be carried out.
pub data Mistake { advice: Text }

pub fn parse(line: [u8]) -> Command fails Mistake {
  text = line.utf8_lossy().lower_ascii()
  words = text.words().map(word => copy word)
  match words {
    ["help" | "?"] => :help
    ["list"] => :list
    ["play", puzzle] => :play(puzzle)
    ["play", ..] => fail Mistake { advice: "Name one puzzle, as in: play counter" }
    [] | ["show"] => :show
    ["hint"] => :hint
    ["step"] => fail Mistake { advice: "Name the threads to run, as in: step ann bob" }
    ["step", ..] => :step(words[1..])
    ["undo"] => :undo
    ["restart"] => :restart
    ["add", ..] => parse_add(words[1..]) else fail Mistake {
      advice: "Give a thread, a line number and what to put there, as in: add ann 1 lock m",
    }
    ["wrap", ..] => parse_wrap(words[1..]) else fail Mistake {
      advice: "Give a thread, a first and a last line, and a lock, as in: wrap ann 1 2 m",
    }
    ["remove", thread, word] if word.to_int() is some(number) => :remove(thread, number)
    ["remove", ..] => fail Mistake { advice: "Give a thread and a line, as in: remove ann 1" }
    ["clear"] => :clear
    ["defend"] => :defend(default_budget)
    ["defend", word] if word.to_int() is some(number) and Budget.of(number) is some(budget) => {
      :defend(budget)
    }
    ["defend", ..] => fail Mistake { advice: "The budget is a number from 1 to {max_budget}." }
    ["quit" | "exit"] => :quit
    else => :other(words)
  }
}

// Whether a word by itself would be taken for a command. Some, such as `play`, need more words, so
// `parse` fails with advice. It never does that for a word that it doesn't know.
pub fn is_name(word: Str) -> Bool {
  (parse(word) is not :other(_)) catch _ { true }
}

fn parse_add(words: [Text]) -> Command? {
  [thread, number, verb, name] = words else return none
  :add(thread, try number.to_int(), try Verb.from_name(verb), name)
}

fn parse_wrap(words: [Text]) -> Command? {
  [thread, first, last, lock] = words else return none
  :wrap(thread, try first.to_int(), try last.to_int(), lock)
}

expect parse("add ann 3 signal ready") == :add("ann", 3, :signal, "ready")
expect parse("defend") == :defend(1000)
expect parse("defend 200000") == :defend(max_budget)
expect parse(each("defend 0", "defend -1", "defend 200001", "defend all")) fails Mistake { .. }
expect parse("wrap b 1 2 m") == :wrap("b", 1, 2, "m")

expect parse(
  each("add ann 1 read count", "add ann x lock m", "wrap a 1 m", "remove a 1e9")
) fails Mistake { .. }

expect parse("  PLAY\tCounter ") == :play("counter")
expect parse("step a b") == :step(["a", "b"])
expect parse("") == :show
expect parse(each("play", "play a b")) fails Mistake { .. }
expect parse(each("a b", "list all", "qiut")) is :other(_)
expect parse([0xff, 0]) is :other(_)

expect is_name(each("help", "exit", "play", "wrap"))
expect not is_name(each("ann", "player"))
