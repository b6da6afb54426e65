// Teachers' files for the tests, and the helpers that vary them and read them.
import ./puzzle_file { Problem }
import ./puzzles { Puzzle }
import ./trial

// The byte order mark that some editors put at the start of each file.
pub const bom = "\u{feff}"

pub const till = """
  puzzle: till
  title: Two clerks, one till
  story: Each clerk adds 5.
  attack hint: Let both look first.
  repair hint: Take turns.
  lesson: Guard read and write together.
  variable: cash = 20
  lock: m
  semaphore: ready = 0
  promise: at the end, cash is 30
  thread: clerk1
    + lock m
    r = read cash
    write cash = r + 5
    + unlock m
  thread: clerk2
    + lock m
    r = read cash
    write cash = r + 5
    + unlock m
  """

// It has none of the headings that are optional, apart from its lock.
pub const sloppy = """
  puzzle: sloppy
  title: Who has the key?
  lock: key
  thread: ann
    lock key
    + unlock key
  thread: bob
    lock key
    unlock key
  """

// It limits holds, and its answer is just within the limit.
pub const shop = """
  puzzle: shop
  title: Mind the queue
  variable: cash = 20
  variable: price = 5
  lock: m
  lock: n
  longest hold: 2
  promise: at the end, cash is 30
  thread: ann
    r = read price
    + lock m
    r = read cash
    write cash = r + 5
    + unlock m
    r = read price
  thread: bob
    r = read price
    + lock m
    r = read cash
    write cash = r + 5
    + unlock m
    r = read price
  """

// Its limit is 1, and ann's own lock covers two lines.
pub const own_lock = """
  puzzle: own
  title: Her own lock
  variable: x = 0
  lock: m
  longest hold: 1
  thread: ann
    lock m
    r = read x
    r = read x
    + unlock m
  thread: bob
    r = read x
  """

// The number of the first line that begins with `start`, after any indentation. With `below`, it's
// the first from the line that begins with that.
pub fn line_number(file: Str, start: Str, below: Str = "") -> Int {
  lines = file.lines().map(line => line.trim())
  top = lines.find_where(line => line.starts_with(below)) else panic("no line to look below")
  1 + top + (lines[top..].find_where(line => line.starts_with(start)) else panic("no such line"))
}

// Puts some text in place of the line that `line_number` finds.
pub fn with_line(file: Str, start: Str, text: Str, below: Str = "") -> Text {
  var lines = file.lines()
  lines[line_number(file, start, below) - 1] = text
  lines.join("\n")
}

// Leaves the line blank, so that the others keep their numbers.
pub fn without_line(file: Str, start: Str, below: Str = "") -> Text {
  with_line(file, start, "", below)
}

pub fn till_named(name: Str) -> Text { with_line(till, "puzzle:", "puzzle: {name}") }

pub fn till_titled(title: Str) -> Text { with_line(till, "title:", "title: {title}") }

pub fn shop_limited_to(limit: Str) -> Text {
  with_line(shop, "longest hold:", "longest hold: {limit}")
}

// The till, with an answer in which only clerk1 takes the lock.
pub fn half_answered_till() -> Text {
  no_lock = without_line(till, "+ lock m", below: "thread: clerk2")
  without_line(no_lock, "+ unlock m", below: "thread: clerk2")
}

// The till, with an answer that orders the clerks by the semaphore.
pub fn ordered_till() -> Text {
  till.cut_text("thread:").0 + """
    thread: clerk1
      r = read cash
      write cash = r + 5
      + signal ready
    thread: clerk2
      + wait ready
      r = read cash
      write cash = r + 5
    """
}

// Its answer has 10,000 states for each of ann's reads, and 30,000 more.
pub fn crowd(reads: Size) -> Text {
  var file = "puzzle: crowd\ntitle: A crowd\nvariable: x = 0\nlock: m\n"
  file += "thread: ann\n" + "r = read x\n".repeat(reads) + "lock m\n+ unlock m\n"
  for name in ["bob", "cy", "dee", "eve"] { file += "thread: {name}\n" + "r = read x\n".repeat(9) }
  file
}

// Most of these come with their own answer, so that many random puzzles are accepted.
table Snippet  | lines: Str                    | gain: Int {
  guarded_race | "+ lock m; r = read x; write x = r + 1; + unlock m" | 1
  race         | "r = read x; write x = r + 1" | 1
  no_unlock    | "lock m; + unlock m"          | 0
  no_lock      | "+ lock m; unlock m"          | 0
  no_signal    | "+ signal s; wait s"          | 0
  signal       | "signal s"                    | 0
  look         | "r = read x"                  | 0
}

type Snippets = List<Snippet> where 1 <= it.size <= 2
type SmallLimit = Int where 1 <= it <= 4
type SnippetThreads = List<Snippets> where 2 <= it.size <= 4

// A random puzzle that reads well. Its threads' names have clashing first letters.
pub data Sketch { threads: SnippetThreads, has_promise: Bool, longest_hold: SmallLimit? }

pub fn Sketch.file(self) -> Text {
  var file = "puzzle: sketch\ntitle: A sketch\nvariable: x = 0\nlock: m\nsemaphore: s = 0\n"
  total = @threads.sum(snippets => snippets.sum(snippet => snippet.gain))
  if @has_promise { file += "promise: at the end, x is {total}\n" }
  if @longest_hold is some(limit) { file += "longest hold: {limit}\n" }
  for id, snippets in @threads {
    file += "thread: {["ann", "bob", "a", "bea"][id]}\n"
    for snippet in snippets { file += snippet.lines.replace("; ", "\n") + "\n" }
  }

  file
}

// The same file with no answer.
pub fn unmarked(file: Str) -> Text {
  file.lines().filter(line => not line.starts_with("+")).join("\n")
}

// Says "accepted", or else gives the refusal as a teacher sees it, as in "line 2: …".
pub fn outcome<T: Owned>(read_file: fn() -> T fails Problem) -> Text {
  _ = read_file() catch problem { return "line {problem.line_number}: {problem.reason}" }
  "accepted"
}

// The eight puzzles, and then those in a teacher's file.
pub fn with_file(text: Str) -> List<Puzzle> { puzzles.built_in + trial.load(text) }
