// Reads a teacher's file of puzzles from the top, as far as its first problem. README.md has the
// format.
import ./command
import ./holds { HoldLimit }
import ./notation { Flaw, WrittenPromise }
import ./program {
  Line, Program, Semaphore, Thread, Variable, max_lines, max_locks, max_semaphores, max_threads,
  max_variables,
}
import ./puzzles { Puzzle, Title, max_title_length }
import ./submission { Submission }

const min_threads = 2

// Each is named for the things that it counts, and that name goes into a refusal.
table Limit  | within: Str | most: Size {
  puzzles    | "file"      | 50
  variables  | "puzzle"    | max_variables
  locks      | "puzzle"    | max_locks
  semaphores | "puzzle"    | max_semaphores
  promises   | "puzzle"    | 4
  threads    | "puzzle"    | max_threads
  lines      | "thread"    | max_lines
}

// Why a file is refused.
pub data Problem { line_number: Size, reason: Text }

// These come between a puzzle's first line and its first thread.
table Heading  | label: Str {
  title        | "title"
  story        | "story"
  attack_hint  | "attack hint"
  repair_hint  | "repair hint"
  lesson       | "lesson"
  variable     | "variable"
  lock         | "lock"
  semaphore    | "semaphore"
  promise      | "promise"
  longest_hold | "longest hold"
}

type RowKind = puzzle | heading(Heading) | thread | unlabeled

// A line of the file that isn't blank or a comment. `text` is what follows its label, if any.
data Row { number: Size, kind: RowKind, text: Str }

fn Row.problem(self, reason: Str) -> Problem { Problem { line_number: @number, reason } }

// Turns a flaw into a problem at this row.
fn Row.blame<T: Owned>(self, action: fn() -> T fails Flaw) -> T fails Problem {
  action() catch flaw { fail @problem(flaw.reason) }
}

fn rows_of(text: Str) -> List<Row> {
  var rows = List<Row>()
  for at, untrimmed in text.lines() {
    line = without_byte_order_marks(untrimmed).trim()
    if line.is_empty() or line.starts_with("#") { continue }
    (label, rest) = line.cut(':')
    if rest is some(value) and kind_of(label) is some(kind) {
      rows.push(Row { number: at + 1, kind, text: value.trim() })
    } else {
      rows.push(Row { number: at + 1, kind: :unlabeled, text: line })
    }
  }

  rows
}

fn kind_of(label: Str) -> RowKind? {
  match label {
    "puzzle" => :puzzle
    "thread" => :thread
    else => :heading(try Heading.all.first_where(heading => heading.label == label))
  }
}

// Some editors begin each file with a mark, so once files are joined, any line may begin with some.
fn without_byte_order_marks(line: Str) -> Str {
  var rest = line
  while rest.strip_prefix("\u{feff}") is some(after) { rest = after }
  rest
}

// Cuts the rows before each of this kind. The first row always begins a section.
fn sections(rows: [Row], kind: RowKind) -> List<[Row]> {
  var parts = List<[Row]>(), start = 0
  for end in 1..=rows.size {
    if end == rows.size or rows[end].kind == kind {
      parts.push(rows[start..end])
      start = end
    }
  }

  parts
}

pub fn parse(text: Str) -> List<Submission> fails Problem {
  rows = rows_of(text)
  first = rows.first() else fail Problem { line_number: 1, reason: "The file has no puzzle." }
  if first.kind is not :puzzle { fail first.problem("Begin with: puzzle: NAME") }

  var submissions = List<Submission>(), names = puzzles.built_in.map(puzzle => puzzle.name)
  for section in sections(rows, :puzzle) {
    opening = section[0]
    opening.blame(() => check_room(submissions.size, :puzzles))
    name = opening.blame(() => new_name(opening.text, edit names))
    submissions.push(Submission(opening.number, parse_puzzle(name, section)))
  }

  submissions
}

fn parse_puzzle(name: Str, rows: [Row]) -> Puzzle fails Problem {
  opening = rows[0]
  parts = sections(rows, :thread)
  headings = parts[0][1..]

  // A promise may come before its variables, and has to be checked at its own line so that the
  // first problem is the one that's named. So the variables' names are gathered ahead, unchecked.
  all_variables = texts_of(headings, :variable).map(text => copy setting(text).0)

  var header = Header {}
  for row in headings { row.blame(() => header.read_heading(row, all_variables)) }
  title = header.title else fail opening.problem("This puzzle has no title.")

  var program = header.program()
  for part in parts[1..] {
    thread = parse_thread(part[0], part[1..], program, edit header.names)
    program.threads.push(thread)
  }

  if program.threads.size < min_threads {
    fail opening.problem("A puzzle needs at least {min_threads} threads.")
  }

  Puzzle {
    name,
    title,
    story: texts_of(headings, :story).join("\n"),
    attack_hint: texts_of(headings, :attack_hint).join("\n"),
    repair_hint: texts_of(headings, :repair_hint).join("\n"),
    lesson: texts_of(headings, :lesson).join("\n"),
    program,
    longest_hold: header.longest_hold,
  }
}

fn texts_of(rows: [Row], heading: Heading) -> List<Str> {
  rows.filter(row => row.kind == :heading(heading)).map(row => row.text)
}

// What a puzzle's headings have said so far.
type Header {
  title: Title? = none,
  variables: List<Variable> = [],
  locks: List<Text> = [],
  semaphores: List<Semaphore> = [],
  promises: List<WrittenPromise> = [],
  longest_hold: HoldLimit? = none,
  names: List<Text> = [],  // that are taken, and that a thread can't have either
}

// The program, with no threads yet. Requires that all of the headings have been read.
fn Header.program(self) -> Program {
  Program {
    threads: [],
    variables: @variables,
    locks: @locks,
    semaphores: @semaphores,
    promises: @promises.map(promise => promise.resolved(@variables)),
  }
}

fn Header.read_heading(edit self, row: Row, all_variables: [Text]) fails Flaw {
  :heading(heading) = row.kind else {
    labels = Heading.all.map(known => known.label).join(", ")
    fail Flaw { reason: "A heading goes here: puzzle, {labels}, thread." }
  }

  match heading {
    :title => {
      if @title is not none { fail Flaw { reason: "This puzzle already has a title." } }
      if row.text.is_empty() { fail Flaw { reason: "A title can't be empty." } }
      @title = Title.of(row.text)
        else fail Flaw { reason: "A title has at most {max_title_length} characters." }
    }
    :variable => {
      check_room(@variables.size, :variables)
      (name, value) = @declaration(row.text)
      @variables.push(Variable { name, initial: notation.number(value) })
    }
    :lock => {
      check_room(@locks.size, :locks)
      @locks.push(new_name(row.text, edit @names))
    }
    :semaphore => {
      check_room(@semaphores.size, :semaphores)
      (name, value) = @declaration(row.text)
      @semaphores.push(Semaphore { name, permits: notation.permits(value) })
    }
    :promise => {
      check_room(@promises.size, :promises)
      @promises.push(notation.promise(row.text, all_variables))
    }
    :longest_hold => {
      if @longest_hold is not none {
        fail Flaw { reason: "This puzzle already has a longest hold." }
      }

      @longest_hold = notation.hold_limit(row.text)
    }
    :story | :attack_hint | :repair_hint | :lesson => {}  // Any text will do.
  }
}

// Reads "cash = 20" as a new name, and the text of its starting value.
fn Header.declaration(edit self, text: Str) -> (Text, Text) fails Flaw {
  (name, value) = setting(text)
  if value.is_empty() {
    fail Flaw { reason: "Give a name and a number, as in: x = 0" }
  }

  (new_name(name, edit @names), value)
}

fn setting(text: Str) -> (Str, Str) {
  (name, value) = text.cut('=')
  (name.trim(), (value else "").trim())
}

// Reads one more thread for this program.
fn parse_thread(opening: Row, rows: [Row], program: Program, edit taken: List<Text>) -> Thread
    fails Problem {
  opening.blame(() => check_room(program.threads.size, :threads))
  name = opening.blame(() => new_name(opening.text, edit taken))

  // The board shows a lock's holder or else "free", and a thread's name by itself is a step.
  if name == "free" or command.is_name(name) {
    fail opening.problem("A thread can't be called {name}.")
  }

  var lines = List<Line>()
  for row in rows {
    if row.kind is not :unlabeled { fail row.problem("Headings go before a puzzle's threads.") }
    row.blame(() => check_room(lines.size, :lines))
    lines.push(row.blame(() => notation.line(row.text, program)))
  }

  if not lines.any(line => line is :given(_)) {
    fail opening.problem("A thread needs a line that isn't marked +.")
  }

  Thread { name, lines }
}

fn new_name(word: Str, edit taken: List<Text>) -> Text fails Flaw {
  name = notation.name(word)
  if taken.has(name) { fail Flaw { reason: "The name {name} is already taken." } }
  taken.push(name)
  name
}

// Fails if there's no room for one more.
fn check_room(count: Size, limit: Limit) fails Flaw {
  if count >= limit.most {
    fail Flaw { reason: "A {limit.within} has at most {limit.most} {limit.name}." }
  }
}
