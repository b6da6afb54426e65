// Teachers' files that several modules' tests use.

pub const till = """
  puzzle: till
  title: Two clerks, one till
  story: Each clerk adds 5.
  attack hint: Let both look first.
  repair hint: Take turns.
  lesson: Guard read and write together.
  variable: cash = 20
  lock: m
  semaphore: ready = 0
  promise: at the end, cash is 30
  thread: clerk1
    + lock m
    r = read cash
    write cash = r + 5
    + unlock m
  thread: clerk2
    + lock m
    r = read cash
    write cash = r + 5
    + unlock m
  """

// It has none of the headings that are optional, apart from its lock.
pub const sloppy = """
  puzzle: sloppy
  title: Who has the key?
  lock: key
  thread: ann
    lock key
    + unlock key
  thread: bob
    lock key
    unlock key
  """

// Puts some text in place of each of these lines, which are numbered from 1.
pub fn with_lines(file: Str, changes: [(Int, Str)]) -> Text {
  var lines = file.lines()
  for (number, text) in changes { lines[number - 1] = text }
  lines.join("\n")
}

// The till, with an answer that orders the clerks by the semaphore.
pub fn ordered_till() -> Text {
  with_lines(till, [(12, ""), (15, "+ signal ready"), (17, "+ wait ready"), (20, "")])
}

// Its answer has 10,000 states for each of ann's reads, and 30,000 more.
pub fn crowd(reads: Size) -> Text {
  var file = "puzzle: crowd\ntitle: A crowd\nvariable: x = 0\nlock: m\n"
  file += "thread: ann\n" + "r = read x\n".repeat(reads) + "lock m\n+ unlock m\n"
  for name in ["bob", "cy", "dee", "eve"] { file += "thread: {name}\n" + "r = read x\n".repeat(9) }
  file
}
