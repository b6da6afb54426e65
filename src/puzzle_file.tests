import ./program { Promise }
import ./samples { bom, outcome, shop, sloppy, till, till_named, till_titled, with_lines }

// Numbers the copies of some text, wherever it has a %.
fn copies(count: Size, text: Str) -> Text {
  List.filled_by(count, at => text.replace("%", "{at}")).join("\n")
}

test "the till is read with its answer" {
  lines: List<Line> = [
    :added(:lock(0)),
    :given(:read(0)),
    :given(:write(0, :register_plus(5))),
    :added(:unlock(0)),
  ]
  puzzle = Puzzle {
    name: "till",
    title: "Two clerks, one till",
    story: "Each clerk adds 5.",
    attack_hint: "Let both look first.",
    repair_hint: "Take turns.",
    lesson: "Guard read and write together.",
    program: Program {
      threads: [Thread { name: "clerk1", lines }, Thread { name: "clerk2", lines }],
      variables: [Variable { name: "cash", initial: 20 }],
      locks: ["m"],
      semaphores: [Semaphore { name: "ready" }],
      promises: [Promise { timing: :at_end, terms: [0], relation: :equals, bound: 30 }],
    },
  }

  expect parse(till) == [Draft { line_number: 1, puzzle }]
  expect parse("{till}\n\n{sloppy}").map(draft => draft.line_number) == [1, 22]
}

test "indentation, blank lines, comments and Windows line ends are ignored, but counted" {
  noisy = "\u{feff}# A comment\r\n" + till.replace("\n", " \r\n\r\n  # thread: x\r\n\t") + "\r\n"
  expect parse(noisy) == [Draft { line_number: 2, puzzle: parse(till)[0].puzzle }]
  expect outcome(() => parse(noisy.replace("title:", "titel:"))).starts_with("line 5:")
}

test "byte order marks that begin a line are ignored, and the line is still counted" {
  marks = bom.repeat(each(1, 2))
  (between, line_number) = each(("", 21), ("{marks}\n", 22), ("{marks}# Week 2\n", 22))
  two = till_named("two")
  expect parse("{marks}{till}\n{between}{marks}{two}")
    == parse(till) + [Draft { line_number, puzzle: parse(two)[0].puzzle }]
}

expect outcome(() => parse("{bom}{till}\n{bom}{till}"))
  == "line 21: The name till is already taken."

test "a byte order mark anywhere else is a character like any other" {
  expect outcome(() => parse(till_named("ti{bom}ll"))).starts_with("line 1:")
  expect outcome(() => parse(with_lines(till, [
    (13, each("  {bom}r = read cash", "r = read cash{bom}")),
  ]))).starts_with("line 13:")
  expect parse(with_lines(till, [(3, "story: {bom}A{bom}")]))[0].puzzle.story == "{bom}A{bom}"
}

test "the headings come in any order" {
  var lines = till.lines()
  lines.swap(each(1..10), each(1..10))
  expect parse(lines.join("\n")) == parse(till)
}

test "repeating a story, a hint or a lesson adds a line to it" {
  more = "story:\nlesson: L\nattack hint: A\nstory: # thread: S\nrepair hint: R\nthread: clerk1"
  puzzle = parse(with_lines(till, [(11, more)]))[0].puzzle
  expect puzzle.story == "Each clerk adds 5.\n\n# thread: S"
  expect puzzle.attack_hint == "Let both look first.\nA"
  expect puzzle.repair_hint == "Take turns.\nR"
  expect puzzle.lesson == "Guard read and write together.\nL"
}

test "a bad line is refused at that line" {
  cases: List<(Int, Str)> = [
    (1, "puzzle: counter"),
    (1, "puzzle: 9"),
    (1, "title: Too soon"),
    (2, "title:"),
    (2, "titel: Two clerks"),
    (3, "title: Again"),
    (3, "lock m"),
    (7, "variable: cash"),
    (7, "variable: cash = -301"),
    (8, "lock: cash"),
    (8, "lock: m n"),
    (9, "semaphore: m = 0"),
    (9, "semaphore: ready = 51"),
    (10, "promise: at the end, m is 30"),
    (11, "thread: undo"),
    (11, "thread: ready"),
    (12, "+ write cash = 0"),
    (13, "r = read money"),
    (14, "write cash = r + 301"),
    (15, "lock: n"),
    (15, "story: r = read cash"),
    (16, "thread: clerk1"),
    (16, "thred: clerk2"),
  ]

  for (number, text) in cases {
    expect outcome(() => parse(with_lines(till, [(number, text)]))).starts_with("line {number}:")
  }
}

test "a puzzle may limit its holds to between 1 and 40 lines, and that's its own limit alone" {
  limit = each(1, 2, 40)
  file = with_lines(shop, [(7, "longest hold: {limit}")])
  expect parse("{file}\n{till}").map(draft => draft.puzzle.longest_hold) == [some(limit), none]
  expect outcome(() => parse("{file}\n{shop.replace("shop", "stall")}")) == "accepted"
}

test "a bad limit on holds, a second one or one among the threads is refused at that line" {
  word = each("0", "41", "two", "-1", "", "2 lines", "99999999999999999999")
  expect outcome(() => parse(with_lines(shop, [(7, "longest hold: {word}")])))
    .starts_with("line 7:")
  expect outcome(() => parse(with_lines(shop, [(6, "longest hold: {each(2, 3)}")])))
    .starts_with("line 7:")
  expect outcome(() => parse(with_lines(shop, [(7, ""), (10, "longest hold: 2")])))
    .starts_with("line 10:")
}

test "a thread can't be called free or have a command's name, but anything else can" {
  commands = "help list play show hint step undo restart add wrap remove clear defend quit exit"
  for name in "free {commands}".words() {
    expect outcome(() => parse(till.replace("clerk2", name))).starts_with("line 16:")
    for other in ["ready", "cash", "till"] {
      expect outcome(() => parse(till.replace(other, name))) == "accepted"
    }
  }
}

test "two puzzles can't share a name, but the things in them can" {
  expect outcome(() => parse("{till}\n{till}")).starts_with("line 21:")
  expect outcome(() => parse("{till}\n{till.replace("puzzle: till", "puzzle: cash")}"))
    == "accepted"
}

test "what's missing is reported where its part begins" {
  expect outcome(() => parse(each("", "\n# Nothing yet\n"))).starts_with("line 1:")
  expect outcome(() => parse("\n" + with_lines(till, [(2, "")]))).starts_with("line 2:")
  expect outcome(() => parse("\n" + with_lines(till, [(16, "")]))).starts_with("line 2:")
  expect outcome(() => parse("{till}\npuzzle: bare\ntitle: Bare")).starts_with("line 21:")
  expect outcome(() => parse(with_lines(till, [(13, ""), (14, "")]))).starts_with("line 11:")
  expect outcome(() => parse("{till}\nthread: idle")).starts_with("line 21:")
}

test "of several problems, the first is named" {
  expect outcome(() => parse(with_lines(till, [(9, "?"), (13, "?")]))).starts_with("line 9:")
  expect outcome(() => parse(with_lines(till, [(2, ""), (13, "?")]))).starts_with("line 1:")
  expect outcome(() => parse(with_lines(till, [(3, "promise: always, money is 0"), (5, "?")])))
    .starts_with("line 3:")

  // These promises are about variables that the teacher did declare.
  expect outcome(() => parse(with_lines(till, [
    (3, "promise: always, cash is 0"),
    (7, "variable: cash"),
  ]))).starts_with("line 7:")
  fifth = "promise: always, v4 is 0\n" + copies(5, "variable: v% = 0")
  expect outcome(() => parse(with_lines(till, [(3, fifth)]))).starts_with("line 8:")
}

test "each limit on headings can be reached, and the line that passes it is refused" {
  // The till has one of each already.
  (limit, text) = each(
    (4, "variable: v% = 0"),
    (8, "lock: l%"),
    (2, "semaphore: s% = 50"),
    (4, "promise: always, cash is %"),
  )
  expect outcome(() => parse(with_lines(till, [(11, "{copies(limit - 1, text)}\nthread: t")])))
    == "accepted"
  expect outcome(() => parse(with_lines(till, [(11, "{copies(limit, text)}\nthread: t")])))
    .starts_with("line {10 + limit}:")
}

test "a title has up to 200 code points, without the spaces around it" {
  // These take one, two and four bytes, and the last is a letter and then its accent.
  title =
    each("x".repeat(200), "\u{e9}".repeat(200), "\u{1f512}".repeat(200), "e\u{301}".repeat(100))
  spaces = each("", " \t ")
  expect parse(till_titled("{spaces}{title}{spaces}"))[0].puzzle.title == title
  expect outcome(() => parse(till_titled("{spaces}{title}{title.char_list()[0]}{spaces}")))
    == "line 2: A title has at most 200 characters."
}

test "a puzzle has up to five threads, of up to 40 lines with the marked ones" {
  expect outcome(() => parse("{till}\n{copies(3, "thread: t%\nlock m")}")) == "accepted"
  expect outcome(() => parse("{till}\n{copies(4, "thread: t%\nlock m")}")).starts_with("line 27:")

  line = each("signal ready", "+ signal ready")
  expect outcome(() => parse("{till}\n{copies(36, line)}")) == "accepted"
  expect outcome(() => parse("{till}\n{copies(37, line)}")).starts_with("line 57:")
}

test "a file has up to 50 puzzles" {
  numbered = till.replace("puzzle: till", "puzzle: till%")
  expect parse(copies(50, numbered)).size == 50
  expect outcome(() => parse(copies(51, numbered))).starts_with("line 1001:")
}

test "no jumble of lines can crash the reader, and a refusal names a line of the file" (
  moves: List<(u8, u8)>,
  junk: (u8, Text)?,
) {
  samples = "{till}\n{sloppy}"
  var lines = samples.lines()
  for (from, to) in moves {
    lines[Int(to) % lines.size] = samples.lines()[Int(from) % lines.size]
  }

  if junk is some((at, text)) { lines[Int(at) % lines.size] = text }

  file = lines.join("\n")
  _ = parse(file) catch problem { expect 1 <= problem.line_number <= file.lines().size }
}
