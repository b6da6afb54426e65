import ./plain
import ./program { Thread }
import ./samples {
  Sketch, bom, crowd, half_answered_till, ordered_till, outcome, shop, shop_limited_to, sloppy,
  till, unmarked, with_line, without_line,
}

test "students get the puzzle without its marked lines, whichever answer it had" {
  clerk = program.thread("clerk1", [:read(0), :write(0, :register_plus(5))])
  expect load(till)[0].program.threads == [clerk, Thread { ..clerk, name: "clerk2" }]
  expect load(ordered_till()) == load(till)
}

expect outcome(() => load(half_answered_till())) == """
  line 1: A schedule breaks the answer.
  PROMISE BROKEN: cash is 25, and should be 30.
  A shortest schedule: step clerk1 clerk1 clerk2 clerk1 clerk1 clerk2
  """

expect outcome(() => load(till.replace("  + ", "")))
  == "line 1: No schedule breaks this puzzle, so there's nothing to repair."

test "a puzzle that fails before anyone takes a step is refused, though its answer is correct" {
  stuck = """
    puzzle: stuck
    title: Stuck
    semaphore: go = 0
    thread: ann
      + signal go
      + signal go
      wait go
    thread: bob
      wait go
    """
  expect search.search(puzzle_file.parse(stuck)[0].answer, max_budget) is :correct(_)
  expect outcome(() => load(stuck)) == """
    line 1: This puzzle fails before anyone takes a step.
    DEADLOCK: every thread that hasn't finished is blocked.
    """
}

test "of the reasons to refuse a puzzle, the first that applies is given" {
  broken_at_once = with_line(till, "promise:", "promise: always, cash is 30")
  expect outcome(() => load(broken_at_once)).starts_with(
    "line 1: This puzzle fails before anyone takes a step.\nPROMISE BROKEN: cash is 20,"
  )

  bad_answer = without_line(till, "+ unlock m")
  expect outcome(() => load(without_line(bad_answer, "promise:")))
    .starts_with("line 1: No schedule breaks")
}

test "a puzzle is refused if its answer doesn't keep to its own limit on holds" {
  expect outcome(() => load(shop)) == "accepted"

  // No repair could win this one, since a lock has to cover a read and its write.
  expect outcome(() => load("{till}\n{shop_limited_to("1")}")) == """
    line 21: The answer has a hold that's over the limit.
    TOO LONG: ann holds m over 2 lines, and the limit is 1.
    """

  // This one could be won, but its answer doesn't show that.
  late_unlock = without_line(shop, "+ unlock m", below: "thread: bob") + "\n+ unlock m"
  expect outcome(() => load(late_unlock))
    .ends_with("\nTOO LONG: bob holds m over 3 lines, and the limit is 2.")
}

test "an answer's holds are measured after the puzzle is searched, and before the answer is" {
  no_unlock = without_line(shop, "+ unlock m")
  expect outcome(() => load(no_unlock))
    .starts_with("line 1: The answer has a hold that's over the limit.")
  expect outcome(() => load(without_line(no_unlock, "promise:")))
    .starts_with("line 1: No schedule breaks")
}

test "an answer may be broken by a schedule of no steps" {
  expect outcome(() => load(till.replace("+ lock m", "+ wait ready"))) == """
    line 1: A schedule breaks the answer.
    DEADLOCK: every thread that hasn't finished is blocked.
    The shortest schedule is empty.
    """
}

test "puzzles are tried in order, once the whole file reads well" {
  unanswered = sloppy.replace("+ unlock key", "")
  expect outcome(() => load("{till}\n{sloppy}")) == "accepted"
  expect outcome(() => load("{till}\n{unanswered}")).starts_with(
    "line 21: A schedule breaks the answer.\nLOCK LEFT HELD: ann finished holding key."
  )
  expect outcome(() => load("{half_answered_till()}\n{unanswered}")).starts_with("line 1: ")
  expect outcome(() => load("{half_answered_till()}\n{sloppy}\n?")).starts_with("line 30: ")
}

test "a search may use 200,000 states, and one that needs more is named" {
  expect outcome(() => load(crowd(17))) == "accepted"
  expect outcome(() => load(crowd(18)))
    == "line 1: UNFINISHED: the search of the answer needs over 200,000 states."
  expect outcome(() => load(crowd(38)))
    == "line 1: UNFINISHED: the search for a schedule that breaks the puzzle "
      + "needs over 200,000 states."
}

test "a random puzzle is accepted or refused as the plain model says" (sketch: Sketch) {
  file = sketch.file()
  puzzle = plain.census(puzzle_file.parse(unmarked(file))[0].answer, max_budget)
  answered = puzzle_file.parse(file)[0].answer
  answer = plain.census(answered, max_budget)
  reply = outcome(() => load(file))
  if puzzle.shortest_failure == 0 {
    expect reply.starts_with("line 1: This puzzle fails before anyone takes a step.")
  } else if puzzle.shortest_failure is none {
    expect reply.starts_with("line 1: No schedule breaks this puzzle")
  } else if plain.too_long(answered, sketch.longest_hold) is some(refusal) {
    expect reply == "line 1: The answer has a hold that's over the limit.\n{refusal}"
  } else if answer.shortest_failure is some(steps) {
    expect reply.starts_with("line 1: A schedule breaks the answer.")
    expect (reply.cut_text(": step ").1 else "").words().count() == steps
  } else {
    expect reply == "accepted"
  }
}

// A change to one line of a file, which may or may not get the file refused.
type Tweak = indent | blank_before | comment_before | replace(Text)

test "byte order marks at the starts of lines change neither a file's puzzles nor its refusal" (
  sketch: Sketch,
  tweaks: List<(u8, Tweak)>,
  line_end_is_crlf: Bool,
  marks: List<u8>,
) {
  var lines = "{till}\n{sketch.file()}".lines().map(line => copy line)
  for (pick, tweak) in tweaks {
    at = Int(pick) % lines.size
    match tweak {
      :indent => lines[at] = "\t{lines[at]}"
      :blank_before => lines.insert(at, "")
      :comment_before => lines.insert(at, "# A comment")
      :replace(text) => lines[at] = text
    }
  }

  var marked_lines = copy lines
  for pick in marks { marked_lines[Int(pick) % lines.size].insert(0, bom) }

  line_end = if line_end_is_crlf { "\r\n" } else { "\n" }
  (file, marked) = (lines.join(line_end), marked_lines.join(line_end))
  expect outcome(() => load(marked)) == outcome(() => load(file))
  if outcome(() => load(file)) == "accepted" { expect load(marked) == load(file) }
}
