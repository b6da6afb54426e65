// Reads the pieces of a teacher's puzzle: names, numbers, promises and the threads' lines. Any word
// can be a name, even `is` or `until`, so words are told apart by their positions alone.
import ./holds { HoldLimit }
import ./program {
  Instruction, Line, Number, Program, Promise, Relation, Source, Timing, Variable, VariableId,
  max_lines, max_number, max_terms,
}

const max_name_size = 12
const max_permits = 50

// What's wrong with a piece of a teacher's file. puzzle_file adds the line that it's on.
pub data Flaw { reason: Text }

pub fn name(word: Str) -> Text fails Flaw {
  is_name = word.size <= max_name_size
    and word.get(0) is some('a'..='z')
    and word.bytes.all(byte => byte is 'a'..='z' | '0'..='9' | '_')
  if not is_name {
    fail Flaw {
      reason: "A name is up to {max_name_size} lower-case letters, digits and underscores, "
        + "and begins with a letter.",
    }
  }

  word
}

pub fn number(word: Str) -> Number fails Flaw {
  if word.to_int() is some(value) and Number.of(value) is some(checked) { return checked }
  fail Flaw { reason: "'{word}' isn't a number from -{max_number} to {max_number}." }
}

pub fn permits(word: Str) -> u8 fails Flaw {
  if word.to_int() is some(count) and 0 <= count <= max_permits { return u8(count) }
  fail Flaw { reason: "A semaphore starts with 0 to {max_permits} permits." }
}

pub fn hold_limit(word: Str) -> HoldLimit fails Flaw {
  if word.to_int() is some(count) and HoldLimit.of(count) is some(limit) { return limit }
  fail Flaw { reason: "The longest hold is a number from 1 to {max_lines}." }
}

// A promise may come before its variables, so it holds their names until they've all been read.
pub data WrittenPromise { timing: Timing, terms: List<Text>, relation: Relation, bound: Number }

pub fn WrittenPromise.resolved(self, variables: [Variable]) -> Promise {
  terms: List<VariableId> = @terms.map(term => {
    variables.find_where(variable => variable.name == term) else panic("it was declared")
  })

  Promise { timing: @timing, terms, relation: @relation, bound: @bound }
}

// Reads a promise about these variables, such as "always, a + b is at most 1".
pub fn promise(text: Str, variables: [Text]) -> WrittenPromise fails Flaw {
  misworded = Flaw { reason: "Write a promise like this one: always, a + b is at most 1" }
  (when, rest) = text.cut(',')
  timing: Timing = match when.words().list() {
    ["at", "the", "end"] => :at_end
    ["always"] => :always
    else => fail Flaw { reason: "Begin a promise with 'at the end,' or 'always,'." }
  }

  var names = (rest else fail misworded).split('+').map(term => term.trim())
  last = (names.pop() else panic("a split has at least one part")).words().list()
  relation: Relation = match last {
    [_, "is", _] => :equals
    [_, "is", "at", "most", _] => :at_most
    [_, "is", "at", "least", _] => :at_least
    else => fail misworded
  }

  names.push(last[0])
  if names.size > max_terms {
    fail Flaw { reason: "A promise adds up at most {max_terms} variables." }
  }

  terms = names.map(term => variables[find("variable", variables, term)])
  WrittenPromise { timing, terms, relation, bound: number(last[last.size - 1]) }
}

// Reads a thread's line, as the board shows it. One that's marked + is part of the answer.
pub fn line(text: Str, program: Program) -> Line fails Flaw {
  marked = text.strip_prefix("+") else return :given(instruction(text, program))
  :sync(sync) = instruction(marked, program)
    else fail Flaw { reason: "A line that's marked + may only lock, unlock, wait or signal." }

  :added(sync)
}

fn instruction(text: Str, program: Program) -> Instruction fails Flaw {
  variables = program.variables.map(variable => variable.name)
  semaphores = program.semaphores.map(semaphore => semaphore.name)
  words = text.words().list()
  match words {
    ["r", "=", "read", target] => :read(find("variable", variables, target))
    ["write", target, "=", ..] => :write(find("variable", variables, target), source(words[3..]))
    ["if", "r", ">", "0:", "write", target, "=", ..] => {
      :write_if_positive(find("variable", variables, target), source(words[7..]))
    }
    ["wait", "until", target, "is", value] => {
      :wait_until(find("variable", variables, target), number(value))
    }
    ["lock", target] => :sync(:lock(find("lock", program.locks, target)))
    ["unlock", target] => :sync(:unlock(find("lock", program.locks, target)))
    ["wait", target] => :sync(:wait(find("semaphore", semaphores, target)))
    ["signal", target] => :sync(:signal(find("semaphore", semaphores, target)))
    else => fail Flaw { reason: "Write a thread's line as the board shows it, as in: r = read x" }
  }
}

fn source(words: [Str]) -> Source fails Flaw {
  match words {
    ["r"] => :register_plus(0)
    ["r", "+", amount] => :register_plus(number(amount))
    ["r", "-", amount] => :register_plus(-number(amount))
    [value] => :constant(number(value))
    else => fail Flaw { reason: "A write stores a number, r, r + N or r - N." }
  }
}

fn find(kind: Str, names: [Text], word: Str) -> Size fails Flaw {
  names.find(word) else fail Flaw { reason: "This puzzle has no {kind} called '{word}'." }
}
