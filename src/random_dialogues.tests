// Types random commands into a session, and checks the replies, mostly against the plain model.
import ./command { Verb }
import ./game { Stage }
import ./plain_game { PlainGame }
import ./program { Program }
import ./puzzle_file
import ./puzzles { built_in }
import ./samples {
  Sketch, shop, shop_limited_to, till, till_named, unmarked, with_file, without_line,
}
import ./search
import ./session { Student }
import ./solutions { Solution }
import ./trial

// Each of these picks from a list, counting round and round it.
type Pick = u8

type Move =
  | add(thread: Pick, line: Pick, verb: Verb, name: Pick)
  | wrap(thread: Pick, first: Pick, last: Pick, lock: Pick)
  | remove(thread: Pick, line: Pick)
  | step(thread: Pick)
  | undo

fn pick(names: [Text], choice: Pick) -> Text {
  if names.is_empty() { "nothing" } else { names[Int(choice) % names.size] }
}

fn typed(program: Program, move: Move) -> Text {
  threads = program.threads.map(thread => thread.name)
  semaphores = program.semaphores.map(semaphore => semaphore.name)
  match move {
    :add(thread, line, verb, name) => {
      names = if verb is :lock | :unlock { program.locks } else { semaphores }
      "add {pick(threads, thread)} {line % 8} {verb.name} {pick(names, name)}"
    }
    :wrap(thread, first, last, lock) => {
      "wrap {pick(threads, thread)} {first % 4} {last % 8} {pick(program.locks, lock)}"
    }
    :remove(thread, line) => "remove {pick(threads, thread)} {line % 8}"
    :step(thread) => "step {pick(threads, thread)}"
    :undo => "undo"
  }
}

fn failure_line(reply: Str) -> Text? {
  line = try reply.lines().first_where(line => {
    ["PROMISE BROKEN:", "DEADLOCK:", "BAD UNLOCK:", "LOCK LEFT HELD:"].any(
      label => line.starts_with(label)
    )
  })

  copy line
}

// The proofs end at the search's verdict. This goes on to the words that the student reads.
test "any printed counterexample can be pasted back, and gives the printed failure" (
  solution: Solution,
  starts_repaired: Bool,
  moves: List<Move>,
) {
  var student = Student(built_in)
  _ = student.say("play {solution.name}\n{solution.attack}")
  if starts_repaired { _ = student.say(solution.repair()) }
  for move in moves { _ = student.say(typed(student.game().original, move)) }

  report = student.say("defend")
  expect report.starts_with("CORRECT") == (student.game().stage is :defended)
  if not report.starts_with("BROKEN") { return }

  (_, steps) = report.cut_text("See for yourself: ")
  replay = student.say(steps else "show")
  expect not replay.contains("Refused")
  expect failure_line(report) is not none and failure_line(replay) == failure_line(report)
}

type SmallBudget = Int where 1 <= it <= 300

// Random steps seldom break a puzzle or repair it, so `attack` and `solve` type its Solution.
type Turn =
  | move(Move)
  | steps([Pick; 4])
  | restart
  | clear
  | defend(SmallBudget)
  | play(Solution)
  | attack
  | solve

fn typed_lines(puzzle: Solution, turn: Turn) -> Text {
  program = built_in[Int(puzzle)].program
  threads = program.threads.map(thread => thread.name)
  match turn {
    :move(move) => typed(program, move)
    :steps(choices) => "step " + choices.map(choice => pick(threads, choice)).join(" ")
    :restart => "restart"
    :clear => "clear"
    :defend(budget) => "defend {budget}"
    :play(other) => "play {other.name}"
    :attack => "restart\nstep {puzzle.attack}"
    :solve => "clear\n{puzzle.repair()}\ndefend 300"
  }
}

fn expect_model_agrees(turns: [Turn]) {
  var student = Student(built_in), current = Solution.counter
  var models = built_in.map(puzzle => PlainGame(puzzle.program))
  for turn in turns {
    if turn is :play(other) { current = other }
    for line in typed_lines(current, turn).lines() {
      edit model = models[Int(current)]
      model.check(line, student.say(line))
      expect student.game().run.program == model.program
      expect student.game().run.schedule == model.schedule
      expect student.prompt()
        == "{current.name}/{if model.is_broken { "repair" } else { "break" }}> "
    }

    for at, row in student.say("list").lines() {
      expect row.ends_with(" defended") == models[at].is_defended
      expect row.ends_with(" broken") == (models[at].is_broken and not models[at].is_defended)
    }
  }
}

test "a whole dialogue agrees with the plain model" (
  puzzle: Solution,
  starts_broken: Bool,
  turns: List<Turn>,
) {
  opening: List<Turn> = if starts_broken { [:play(puzzle), :attack] } else { [:play(puzzle)] }
  expect_model_agrees(opening + turns + [:defend(300)])
}

test "every puzzle's solution agrees with the plain model, and so does taking it back" {
  puzzle = each(Solution.all)
  expect_model_agrees([:play(puzzle), :attack, :defend(300), :solve, :attack, :defend(1), :clear])
}

test "the philosophers' thousands of states are reported as the plain model counts them" {
  var student = Student(built_in), model = PlainGame(built_in[Int(Solution.dinner)].program)
  var lines = "play dinner\nstep a b c d e"
  for name in "abcde".chars {
    lines += "\nwrap {name} 3 4 bill\nadd {name} 1 wait chairs\nadd {name} 10 signal chairs"
  }

  for line in (lines + "\ndefend 1000\ndefend 200000").lines() {
    model.check(line, student.say(line))
  }

  expect model.is_defended
}

test "no line can crash a session" (lines: List<List<u8>>) {
  var student = Student(built_in)
  _ = student.say("a b a b")
  for line in lines {
    request = command.parse(line) catch _ { continue }
    expect not student.session.respond(request).is_empty()
  }
}

// Goes to one of three tills, and plays it as far as this stage.
data Visit { puzzle: Pick, stage: Stage, moves: List<Move> }

// A connection has a fixed amount of memory, and room for a few copies of the teacher's text.
test "however long a line of an accepted file is, no reply has to carry it more than once" (
  letter: Char,
  visits: List<Visit>,
) {
  var till_lines = till.lines().map(line => copy line)
  (at, padding) = (each(0..till_lines.size), "{letter}".repeat(each(100, 50_000)))
  till_lines[at] += padding
  long_till = till_lines.join("\n")
  offered = with_file("{long_till}\n{till_named("two")}\n{till_named("three")}") catch _ { return }

  var lines = List<Text>()
  for visit in visits {
    lines += ["play {9 + visit.puzzle % 3}", "hint"]
    if visit.stage is not :breaking { lines += ["restart", "clerk1 clerk2 clerk1 clerk2", "hint"] }
    if visit.stage is :defended { lines += ["clear", "wrap clerk1 1 2 m", "wrap clerk2 1 2 m"] }
    lines += visit.moves.map(move => typed(offered[8].program, move))
    lines += ["defend", "show", "list"]
  }

  room_for_the_rest = 20_000  // such as a board, a counterexample or the list
  var student = Student(offered)
  for line in lines {
    expect student.say(line).size <= padding.size + room_for_the_rest
  }
}

// What a student types to add a file's marked lines.
fn typed_answer(file: Str) -> List<Text> {
  var edits = List<Text>(), thread = "", number = 0
  for line in file.lines() {
    number += 1
    if line.strip_prefix("thread: ") is some(name) {
      thread = name
      number = 0
    }

    if line.strip_prefix("+ ") is some(sync) { edits.push("add {thread} {number} {sync}") }
  }

  edits
}

test "a random puzzle that's accepted can be won, in a dialogue that agrees with the plain model" (
  sketch: Sketch,
  moves: List<Move>,
) {
  file = sketch.file()
  offered = trial.load(file) catch _ { return }  // trial.tests checks the refusals.
  program = puzzle_file.parse(unmarked(file))[0].answer
  :broken(attack, _) = search.search(program, search.max_budget) else panic("it can't be broken")

  lines: List<Text> = ["step a", "step b", "restart"]
    + ["step " + attack.map(id => program.threads[id].name).join(" ")]
    + moves.map(move => typed(program, move))
    + ["defend 300", "clear"]
    + typed_answer(file)
    + ["defend 200000"]

  var student = Student(offered), model = PlainGame(program, sketch.longest_hold)
  for line in lines { model.check(line, student.say(line)) }
  expect model.is_defended and student.game().stage is :defended
}

type ShopLimit = Int where 2 <= it <= 4

test "a limit changes no reply but a defend that the plain model calls too long" (
  limit: ShopLimit,
  starts_repaired: Bool,
  moves: List<Move>,
) {
  limited = trial.load(shop_limited_to("{limit}"))
  unlimited = trial.load(without_line(shop, "longest hold:"))
  program = unlimited[0].program

  var lines: List<Text> = ["step a a b b a a b b"]
  if starts_repaired { lines += ["wrap a 2 3 m", "wrap b 2 3 m", "defend 300"] }
  for move in moves { lines += [typed(program, move), "defend 300", "step a"] }

  var student = Student(limited), twin = Student(unlimited), model = PlainGame(program, limit)
  for line in lines {
    reply = student.say(line)
    model.check(line, reply)
    if not reply.starts_with("TOO LONG: ") { expect reply == twin.say(line) }
    expect student.game().run.schedule == model.schedule
    expect student.say("list").ends_with(" defended") == model.is_defended
  }
}
