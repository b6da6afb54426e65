import ./program { Promise }
import ./samples {
  bom, line_number, outcome, shop, shop_limited_to, sloppy, till, till_named, till_titled,
  with_line, without_line,
}

// Numbers the copies of some text, wherever it has a %.
fn copies(count: Size, text: Str) -> Text {
  List.filled_by(count, at => text.replace("%", "{at}")).join("\n")
}

test "the till is read with its answer" {
  lines: List<Line> = [
    :added(:lock(0)),
    :given(:read(0)),
    :given(:write(0, :register_plus(5))),
    :added(:unlock(0)),
  ]
  puzzle = Puzzle {
    name: "till",
    title: "Two clerks, one till",
    story: "Each clerk adds 5.",
    attack_hint: "Let both look first.",
    repair_hint: "Take turns.",
    lesson: "Guard read and write together.",
    program: Program {
      threads: [Thread { name: "clerk1", lines }, Thread { name: "clerk2", lines }],
      variables: [Variable { name: "cash", initial: 20 }],
      locks: ["m"],
      semaphores: [Semaphore { name: "ready" }],
      promises: [Promise { timing: :at_end, terms: [0], relation: :equals, bound: 30 }],
    },
  }

  expect parse(till) == [Submission(1, puzzle)]
  expect parse("{till}\n\n{sloppy}").map(submission => submission.line_number) == [1, 22]
}

test "indentation, blank lines, comments and Windows line ends are ignored, but counted" {
  noisy = "\u{feff}# A comment\r\n" + till.replace("\n", " \r\n\r\n  # thread: x\r\n\t") + "\r\n"
  expect parse(noisy) == parse("\n{till}")
  expect parse(noisy)[0].line_number == 2
  expect outcome(() => parse(noisy.replace("title:", "titel:"))).starts_with("line 5:")
}

test "byte order marks that begin a line are ignored, and the line is still counted" {
  marks = bom.repeat(each(1, 2))
  (between, number) = each(("", 21), ("{marks}\n", 22), ("{marks}# Week 2\n", 22))
  two = till_named("two")
  joined = parse("{marks}{till}\n{between}{marks}{two}")
  expect joined == parse(till) + parse("\n".repeat(number - 1) + two)
  expect joined[1].line_number == number
}

expect outcome(() => parse("{bom}{till}\n{bom}{till}"))
  == "line 21: The name till is already taken."

test "a byte order mark anywhere else is a character like any other" {
  expect outcome(() => parse(till_named("ti{bom}ll"))).starts_with("line 1:")

  marked_read = with_line(till, "r = read", each("  {bom}r = read cash", "r = read cash{bom}"))
  expect outcome(() => parse(marked_read)).starts_with("line {line_number(till, "r = read")}:")
  expect parse(with_line(till, "story:", "story: {bom}A{bom}"))[0].puzzle.story == "{bom}A{bom}"
}

test "the headings come in any order" {
  var lines = till.lines()
  lines.swap(each(1..10), each(1..10))
  expect parse(lines.join("\n")) == parse(till)
}

test "repeating a story, a hint or a lesson adds a line to it" {
  more = "story:\nlesson: L\nattack hint: A\nstory: # thread: S\nrepair hint: R\nthread: clerk1"
  puzzle = parse(with_line(till, "thread: clerk1", more))[0].puzzle
  expect puzzle.story == "Each clerk adds 5.\n\n# thread: S"
  expect puzzle.attack_hint == "Let both look first.\nA"
  expect puzzle.repair_hint == "Take turns.\nR"
  expect puzzle.lesson == "Guard read and write together.\nL"
}

test "a bad line is refused at that line" {
  // Each case has the start of one of the till's lines, and what's put in its place.
  cases: List<(Str, Str)> = [
    ("puzzle:", "puzzle: counter"),
    ("puzzle:", "puzzle: 9"),
    ("puzzle:", "title: Too soon"),
    ("title:", "title:"),
    ("title:", "titel: Two clerks"),
    ("story:", "title: Again"),
    ("story:", "lock m"),
    ("variable:", "variable: cash"),
    ("variable:", "variable: cash = -301"),
    ("lock:", "lock: cash"),
    ("lock:", "lock: m n"),
    ("semaphore:", "semaphore: m = 0"),
    ("semaphore:", "semaphore: ready = 51"),
    ("promise:", "promise: at the end, m is 30"),
    ("thread: clerk1", "thread: undo"),
    ("thread: clerk1", "thread: ready"),
    ("+ lock m", "+ write cash = 0"),
    ("r = read", "r = read money"),
    ("write", "write cash = r + 301"),
    ("+ unlock m", "lock: n"),
    ("+ unlock m", "story: r = read cash"),
    ("thread: clerk2", "thread: clerk1"),
    ("thread: clerk2", "thred: clerk2"),
  ]

  for (start, text) in cases {
    expect outcome(() => parse(with_line(till, start, text)))
      .starts_with("line {line_number(till, start)}:")
  }
}

expect outcome(() => parse(with_line(till, "story:", "stroy: Each clerk adds 5.")))
  == "line 3: A heading goes here: puzzle, title, story, attack hint, repair hint, lesson, "
    + "variable, lock, semaphore, promise, longest hold, thread."

test "a puzzle may limit its holds to between 1 and 40 lines, and that's its own limit alone" {
  limit = each(1, 2, 40)
  file = shop_limited_to("{limit}")
  expect parse("{file}\n{till}").map(submission => submission.puzzle.longest_hold)
    == [some(limit), none]
  expect outcome(() => parse("{file}\n{shop.replace("shop", "stall")}")) == "accepted"
}

test "a bad limit on holds, a second one or one among the threads is refused at that line" {
  word = each("0", "41", "two", "-1", "", "2 lines", "99999999999999999999")
  at_limit = "line {line_number(shop, "longest hold:")}:"
  expect outcome(() => parse(shop_limited_to(word))).starts_with(at_limit)

  with_earlier_limit = with_line(shop, "lock: n", "longest hold: {each(2, 3)}")
  expect outcome(() => parse(with_earlier_limit)).starts_with(at_limit)

  in_thread = with_line(without_line(shop, "longest hold:"), "r = read", "longest hold: 2")
  expect outcome(() => parse(in_thread)).starts_with("line {line_number(shop, "r = read")}:")
}

test "a thread can't be called free or have a command's name, but anything else can" {
  commands = "help list play show hint step undo restart add wrap remove clear defend quit exit"
  for name in "free {commands}".words() {
    expect outcome(() => parse(till.replace("clerk2", name)))
      == "line 16: A thread can't be called {name}."
    for other in ["ready", "cash", "till"] {
      expect outcome(() => parse(till.replace(other, name))) == "accepted"
    }
  }
}

test "two puzzles can't share a name, but the things in them can" {
  expect outcome(() => parse("{till}\n{till}")).starts_with("line 21:")
  expect outcome(() => parse("{till}\n{till.replace("puzzle: till", "puzzle: cash")}"))
    == "accepted"
}

test "what's missing is reported where its part begins" {
  expect outcome(() => parse(each("", "\n# Nothing yet\n"))).starts_with("line 1:")
  expect outcome(() => parse("\n" + without_line(till, "title:"))).starts_with("line 2:")
  expect outcome(() => parse("\n" + without_line(till, "thread: clerk2"))).starts_with("line 2:")
  expect outcome(() => parse("{till}\npuzzle: bare\ntitle: Bare")).starts_with("line 21:")

  only_marked = without_line(without_line(till, "r = read"), "write")
  expect outcome(() => parse(only_marked))
    .starts_with("line {line_number(till, "thread: clerk1")}:")
  expect outcome(() => parse("{till}\nthread: idle")).starts_with("line 21:")
}

test "of several problems, the first is named" {
  bad_read = with_line(till, "r = read", "?")
  expect outcome(() => parse(with_line(bad_read, "semaphore:", "?")))
    .starts_with("line {line_number(till, "semaphore:")}:")
  expect outcome(() => parse(without_line(bad_read, "title:"))).starts_with("line 1:")

  bad_promise = with_line(till, "story:", "promise: always, money is 0")
  expect outcome(() => parse(with_line(bad_promise, "repair hint:", "?")))
    .starts_with("line {line_number(bad_promise, "promise:")}:")

  // These promises are about variables that the teacher did declare.
  early_promise = with_line(till, "story:", "promise: always, cash is 0")
  expect outcome(() => parse(with_line(early_promise, "variable:", "variable: cash")))
    .starts_with("line {line_number(till, "variable:")}:")

  fifth = with_line(till, "story:", "promise: always, v4 is 0\n" + copies(5, "variable: v% = 0"))
  expect outcome(() => parse(fifth)).starts_with("line {line_number(fifth, "variable: v4")}:")
}

test "each limit on headings can be reached, and the line that passes it is refused" {
  // The till has one of each already.
  (limit, text) = each(
    (4, "variable: v% = 0"),
    (8, "lock: l%"),
    (2, "semaphore: s% = 50"),
    (4, "promise: always, cash is %"),
  )
  full = with_line(till, "thread:", "{copies(limit - 1, text)}\nthread: t")
  expect outcome(() => parse(full)) == "accepted"

  over = with_line(till, "thread:", "{copies(limit, text)}\nthread: t")
  expect outcome(() => parse(over)).starts_with("line {line_number(over, "thread:") - 1}:")
}

test "a title has up to 200 code points, without the spaces around it" {
  // These take one, two and four bytes, and the last is a letter and then its accent.
  title =
    each("x".repeat(200), "\u{e9}".repeat(200), "\u{1f512}".repeat(200), "e\u{301}".repeat(100))
  spaces = each("", " \t ")
  expect parse(till_titled("{spaces}{title}{spaces}"))[0].puzzle.title == title
  expect outcome(() => parse(till_titled("{spaces}{title}{title.char_list()[0]}{spaces}")))
    == "line 2: A title has at most 200 characters."
}

test "a no-break space is part of a title, and counts toward its length" {
  longest = "x".repeat(199) + "\u{a0}"
  expect parse(till_titled(longest))[0].puzzle.title == longest
  expect outcome(() => parse(till_titled("x{longest}")))
    == "line 2: A title has at most 200 characters."
}

test "a third semaphore is refused in words that give the limit" {
  three = with_line(till, "lock: m", "lock: m\nsemaphore: s = 0\nsemaphore: t = 0")
  expect outcome(() => parse(three)) == "line 11: A puzzle has at most 2 semaphores."
}

test "a puzzle has up to five threads, of up to 40 lines with the marked ones" {
  expect outcome(() => parse("{till}\n{copies(3, "thread: t%\nlock m")}")) == "accepted"
  expect outcome(() => parse("{till}\n{copies(4, "thread: t%\nlock m")}")).starts_with("line 27:")

  line = each("signal ready", "+ signal ready")
  expect outcome(() => parse("{till}\n{copies(36, line)}")) == "accepted"
  expect outcome(() => parse("{till}\n{copies(37, line)}"))
    == "line 57: A thread has at most 40 lines."
}

test "a file has up to 50 puzzles" {
  numbered = till.replace("puzzle: till", "puzzle: p%")
  expect parse(copies(50, numbered)).size == 50
  expect outcome(() => parse(copies(51, numbered))) == "line 1001: A file has at most 50 puzzles."
}

test "no jumble of lines can crash the reader, and a refusal names a line of the file" (
  moves: List<(u8, u8)>,
  junk: (u8, Text)?,
) {
  samples = "{till}\n{sloppy}"
  var lines = samples.lines()
  for (from, to) in moves {
    lines[Int(to) % lines.size] = samples.lines()[Int(from) % lines.size]
  }

  if junk is some((at, text)) { lines[Int(at) % lines.size] = text }

  file = lines.join("\n")
  _ = parse(file) catch problem { expect 1 <= problem.line_number <= file.lines().size }
}
