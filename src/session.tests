import tasks
import ./plain_game { PlainGame }
import ./puzzle_file
import ./puzzles { built_in }
import ./samples {
  Sketch, crowd, ordered_till, own_lock, shop, shop_limited_to, sloppy, till, till_named,
  till_titled, unmarked, with_line, without_line,
}
import ./search
import ./trial

// Sends each line in turn, and returns the last reply.
fn Session.say(edit self, lines: Str) -> Text {
  var reply = ""
  for line in lines.lines() {
    reply = @respond(command.parse(line)) catch mistake { mistake.advice }
  }

  reply
}

test "a student moves between puzzles by name or by number" {
  var session = Session(built_in)
  expect session.say("play 3").contains(": Two careful bankers\n")
  expect session.say("play nothing") == "There's no such puzzle. Type list to see them."
  expect session.say("list").contains("\n> 3  transfer")
  expect session.say("play counter") == session.say("show")
}

test "breaking the promise unlocks repair, on that puzzle alone" {
  var session = Session(built_in)
  expect session.say("step ann bob\na b") == """
      3.  ann:2  write count = r + 1  -> count is 1
      4.  bob:2  write count = r + 1  -> count is 1

      ann (r = 0)               bob (r = 0)
      1  r = read count         1  r = read count
      2  write count = r + 1    2  write count = r + 1

    Variables:  count = 1
    Locks:      m (free)

    PROMISE BROKEN: count is 1, and should be 2.

    You broke it! Repair mode is unlocked.
    Insert synchronization with wrap or add, as in: add ann 1 lock m
    When you trust your repair, type defend, and I'll be the scheduler.
    """
  _ = session.say("undo\nrestart\nplay mailbox")
  expect session.prompt() == "mailbox/break> "
  _ = session.say("play counter")
  expect session.prompt() == "counter/repair> "
}

test "a kind schedule unlocks nothing" {
  var session = Session(built_in)
  expect session.say("a a b b").contains("The promise held on this schedule.")
  expect session.say("a") == "Refused: ann has finished."
  expect session.prompt() == "counter/break> "
}

test "a blocked thread is refused, and so is the rest of that line" {
  var session = Session(built_in)
  reply = session.say("play transfer\na a a a b a")
  expect reply.ends_with("Refused: bob needs savings_lock, which ann holds.")
  expect session.game().run.schedule == [0, 0, 0, 0]
}

test "a deadlock unlocks repair too" {
  var session = Session(built_in)
  reply = session.say("play transfer\na a a b b b")
  expect reply.contains("""
    Blocked:    ann needs savings_lock, which bob holds
                bob needs cash_lock, which ann holds

    DEADLOCK
    """)
  expect session.prompt() == "transfer/repair> "
}

test "a line with an unknown thread runs nothing" {
  var session = Session(built_in)
  expect session.say("step ann zed") == "There's no such thread. This puzzle has: ann, bob."
  expect session.say("undo") == "There's no step to take back."
}

test "undo returns to the board before the last step" {
  var session = Session(built_in)
  before = session.say("play transfer\na a b\nshow")
  expect session.say("a\nundo\nshow") == before
}

test "nothing can be edited before the puzzle is broken" {
  var session = Session(built_in)
  line = each("add ann 1 lock m", "wrap ann 1 2 m", "remove ann 1", "clear", "defend")
  expect session.say(line) == "Break the program first. That unlocks repair mode."
}

test "a student edits the program, and can step their own version" {
  var session = Session(built_in)
  expect session.say("a b a b\nwrap ann 1 2 m\nadd bob 1 lock m").starts_with("""
      ann (r = 0)               bob (r = 0)
    > 1+ lock m               > 1+ lock m
      2  r = read count         2  r = read count
      3  write count = r + 1    3  write count = r + 1
      4+ unlock m

    """)
  expect session.say("a b").ends_with("Refused: bob needs m, which ann holds.")
  expect session.say("remove ann 2").starts_with("You can only remove lines that you added")
  expect session.say("remove ann 1\na a a").contains("BAD UNLOCK: ann unlocked a lock without")
  expect session.say("b") == "Refused: this run has already failed. Use undo or restart."
  expect session.say("clear\nshow") == Session(built_in).show()
}

test "a repair can use only the puzzle's locks and semaphores" {
  var session = Session(built_in)
  _ = session.say("a b a b")
  expect session.say("wrap ann 1 2 n") == "There's no such lock. This puzzle has: m."
  expect session.say("add ann 1 wait m") == "There's no such semaphore. This puzzle has: none."
}

test "the server breaks half a repair, and the student can replay its schedule" {
  var session = Session(built_in)
  expect session.say("a b a b\nwrap ann 1 2 m\na\ndefend") == """
    BROKEN: this schedule breaks your version, and no shorter one does.

      1.  ann:1  lock m
      2.  ann:2  r = read count       -> r is 0
      3.  bob:1  r = read count       -> r is 0
      4.  ann:3  write count = r + 1  -> count is 1
      5.  ann:4  unlock m
      6.  bob:2  write count = r + 1  -> count is 1

    PROMISE BROKEN: count is 1, and should be 2.
    Variables:  count = 1
    Locks:      m (free)

    See for yourself: step ann ann bob ann ann bob
    """
  expect session.say("step ann ann bob ann ann bob")
    .ends_with("PROMISE BROKEN: count is 1, and should be 2.")
}

test "the server's report and the student's replay both name the thread that unlocked badly" {
  var session = Session(built_in)
  blame = "BAD UNLOCK: bob unlocked a lock without holding it."
  expect session.say("a b a b\nadd bob 1 unlock m\ndefend").contains(blame)
  expect session.say("step bob").ends_with(blame)
}

test "a forgotten unlock breaks a repair, until the student adds it" {
  var session = Session(built_in)
  _ = session.say("play mailbox\nstep bob bob ann\nwrap ann 1 1 m\nadd ann 4 signal ready")
  report = session.say("add bob 1 wait ready\nadd bob 2 lock m\ndefend")
  blame = "LOCK LEFT HELD: bob finished holding m."
  steps = "step ann ann ann ann bob bob bob bob"
  expect report.starts_with("BROKEN: ")
  expect report.lines().has(blame)
  expect report.ends_with("See for yourself: {steps}")
  expect not report.contains(built_in[1].lesson)
  expect not session.say("list").contains("defended")
  expect session.say(steps).ends_with(blame)

  // Permits belong to nobody, so bob needn't give back the one that he waited for.
  expect session.say("add bob 5 unlock m\ndefend")
    .starts_with("CORRECT: I checked all 10 reachable states")
}

test "a lock left held is named ahead of the deadlock that it causes" {
  var session = Session(built_in)
  reply = session.say("a b a b\nadd ann 1 lock m\nadd bob 1 lock m\nstep ann ann ann")
  expect reply.ends_with("LOCK LEFT HELD: ann finished holding m.")
  expect not reply.contains("DEADLOCK")
}

test "a broken promise is named ahead of a lock left held, but the search shows the nearer one" {
  var session = Session(built_in)
  reply = session.say("a b a b\nadd ann 1 lock m\nstep ann ann bob bob ann")
  expect reply.ends_with("PROMISE BROKEN: count is 1, and should be 2.")
  expect not reply.contains("LOCK LEFT HELD")
  expect session.say("defend") == """
    BROKEN: this schedule breaks your version, and no shorter one does.

      1.  ann:1  lock m
      2.  ann:2  r = read count       -> r is 0
      3.  ann:3  write count = r + 1  -> count is 1

    LOCK LEFT HELD: ann finished holding m.
    Variables:  count = 1
    Locks:      m (ann)

    See for yourself: step ann ann ann
    """
}

test "a last line that locks ends the run, and undo takes that back" {
  var session = Session(built_in)
  expect session.say("a b a b\nadd ann 3 lock m\nstep ann ann ann")
    .ends_with("Locks:      m (ann)\n\nLOCK LEFT HELD: ann finished holding m.")
  expect session.say("step bob") == "Refused: this run has already failed. Use undo or restart."
  expect session.say("undo").ends_with("Locks:      m (free)\nCan run:    ann, bob")
}

test "every lock left held is named in the board's order, and a nearer deadlock is still found" {
  var session = Session(built_in)
  _ = session.say("play transfer\na a a b b b\nadd ann 9 lock gate\nadd ann 10 lock cash_lock")
  expect session.say("step" + " ann".repeat(10))
    .ends_with("LOCK LEFT HELD: ann finished holding cash_lock, gate.")

  report = session.say("defend")
  expect report.starts_with("BROKEN: ") and report.contains("\nDEADLOCK: ")
  expect report.ends_with("See for yourself: step ann ann ann bob bob bob")
}

test "a lock that another thread holds isn't among those left held" {
  var session = Session(built_in)
  expect session.say("play transfer\na a a b b b\nadd ann 9 lock gate\na a a a a a a a b a")
    .ends_with("LOCK LEFT HELD: ann finished holding gate.")
}

test "a bad unlock is named ahead of a lock left held" {
  var session = Session(built_in)
  _ = session.say("play transfer\na a a b b b\nadd ann 1 lock gate\nadd ann 10 unlock savings_lock")
  reply = session.say("step" + " ann".repeat(10))
  expect reply.ends_with("gate (ann)\n\nBAD UNLOCK: ann unlocked a lock without holding it.")
}

test "a repair that's stuck from the start is broken by no steps" {
  var session = Session(built_in)
  reply = session.say("play mailbox\nb b a\nadd a 1 wait ready\nadd b 1 wait ready\ndefend")
  expect reply.starts_with("BROKEN: your version fails before anyone takes a step.\n\nDEADLOCK")
}

test "a repair counts as defended after a whole search, and until it's edited" {
  var session = Session(built_in)
  expect session.say("a b a b\nwrap a 1 2 m\nwrap b 1 2 m\ndefend 16")
    .starts_with("UNFINISHED: I stopped at my budget of 16 states, with more left to check.")
  expect not session.say("list").contains("defended")

  expect session.say("defend 17").starts_with("CORRECT: I checked all 17 reachable states")
  expect session.say("remove ann 2\na\nlist").contains("defended")

  _ = session.say(each("remove ann 1", "add bob 1 lock m", "clear"))
  expect not session.say("list").contains("defended")
}

test "a line past the thread's end can't be removed, and the repair is as it was" {
  var session = Session(built_in)
  expect session.say("a b a b\nwrap ann 1 2 m\nwrap bob 1 2 m\nremove ann 5")
    == "That isn't among the thread's lines. Type show to see them."
  expect session.say("defend 1")
    .starts_with("UNFINISHED: I stopped at my budget of 1 state, with more left to check.")
  expect session.say("defend").starts_with("CORRECT: I checked all 17 reachable states")
}

test "a search that's called off is unfinished, however good the repair is" {
  var session = Session(built_in)
  _ = session.say("a b a b\n" + each("wrap a 1 2 m", "wrap a 1 2 m\nwrap b 1 2 m"))
  expect tasks.limit_waits(0s, () => session.say("defend"))
    == "UNFINISHED: my search was called off. Try again."
  expect session.game().stage == :repairing
}

test "an unfinished search doesn't take back an earlier verdict of correct" {
  var session = Session(built_in)
  expect session.say("a b a b\nwrap a 1 2 m\nwrap b 1 2 m\ndefend").starts_with("CORRECT")
  expect session.say("defend 1").starts_with("UNFINISHED")
  expect tasks.limit_waits(0s, () => session.say("defend")).starts_with("UNFINISHED")
  expect session.say("list").contains("defended")
}

// A way to break each puzzle, and a repair for it.
table Solution | attack: Str       | edits: Str {
  counter      | "a b a b"         | "wrap a 1 2 m; wrap b 1 2 m"
  mailbox      | "b b a"           | "add a 2 signal ready; add b 1 wait ready"
  transfer     | "a a a b b b"     | "wrap a 1 4 gate; wrap b 1 4 gate"
  doorway      | "a b a b"         | "wrap a 1 2 m; wrap b 1 2 m"
  seat         | "a a a a b b b b" | "wrap a 1 7 desk; wrap b 1 7 desk"
  meeting      | "a a a b b b"     | "add a 2 signal ann_here; add a 3 wait bob_here; add b 2 signal bob_here; add b 3 wait ann_here"
  bakery       | "b b b b b c"     | "add a 6 signal bell; add c 1 wait bell"
  dinner       | "a b c d e"       | "wrap a 1 4 bill; wrap b 1 4 bill; wrap c 1 4 bill; wrap d 1 4 bill; wrap e 1 4 bill"
}

// The lines that a student types to make the repair.
fn Solution.repair(self) -> Text { @edits.replace("; ", "\n") }

expect Solution.all.map(solution => copy solution.name) == built_in.map(puzzle => puzzle.name)

test "every puzzle can be broken by hand, and then repaired" {
  solution = each(Solution.all)
  var session = Session(built_in)
  expect session.say("play {solution.name}\n{solution.attack}").contains("You broke it!")
  expect session.say("defend 200000").starts_with("BROKEN")
  _ = session.say(solution.repair())
  expect session.say("defend 200000").starts_with("CORRECT")
}

test "the edit that's offered as an example is accepted, and doesn't win the puzzle" {
  solution = each(Solution.all)
  var session = Session(built_in)
  (_, example) = session.say("play {solution.name}\n{solution.attack}").cut_text("as in: ")
  _ = session.say((example else panic("no example")).lines()[0])
  expect session.game().run.program != session.game().original
  expect session.say("defend 200000").starts_with("BROKEN")
}

test "the philosophers need both bugs mended, and more than the default budget" {
  var session = Session(built_in)
  _ = session.say("play dinner\na b c d e")
  for name in "abcde".chars {
    _ = session.say("add {name} 1 wait chairs\nadd {name} 8 signal chairs")
  }

  expect session.say("defend").starts_with("UNFINISHED")
  expect session.say("defend 200000").contains("PROMISE BROKEN: meals is 4")

  for name in "abcde".chars { _ = session.say("wrap {name} 4 5 bill") }
  expect session.say("defend").starts_with("UNFINISHED")
  expect session.say("defend 200000").starts_with("CORRECT")
}

test "the bakery isn't repaired by a signal for a loaf that nobody has baked" {
  var session = Session(built_in)
  _ = session.say("play bakery\nb b b b b c\nadd {each("ann", "bob", "cy")} 1 signal baked")
  expect session.say("defend").contains("PROMISE BROKEN: bread is -1")
}

test "the bakery's customers may wait outside the lock, but have to take it to buy" {
  var session = Session(built_in)
  _ = session.say("play bakery\nb b b b b c")
  _ = session.say("add b 2 unlock shelf\nadd c 2 unlock shelf")
  expect session.say("add b 6 lock shelf\nadd c 6 lock shelf\ndefend")
    .contains("PROMISE BROKEN: bread is -1, and should be at least 0.")
  expect session.say("a a a a a\nb b b b c c c c\nb b b c c c")
    .ends_with("PROMISE BROKEN: bread is 1, and should be 0.")

  _ = session.say("remove b 6\nremove c 6")
  expect session.say("add b 4 lock shelf\nadd c 4 lock shelf\ndefend").starts_with("CORRECT")
}

test "the hint follows the stage" {
  var session = Session(built_in)
  expect session.say("hint") == built_in[0].attack_hint
  expect session.say("a b a b\nhint") == built_in[0].repair_hint
}

test "each correct repair earns its lesson and points onward, until none is left" {
  var session = Session(built_in)
  for at, solution in Solution.all {
    _ = session.say("play {solution.name}\n{solution.attack}\n{solution.repair()}")
    reply = session.say("defend 200000")
    expect reply.contains(built_in[at].lesson)
    expect reply.ends_with(Solution.all.get(at + 1).map(next => "play {next.name}") else "left.")
  }
}

test "threads' names are a step by themselves, and other words aren't" {
  var session = Session(built_in)
  expect session.say(each("list all", "qiut", "z", "cy")).starts_with("I don't know that command.")
  _ = session.say("ann b")
  expect session.game().run.schedule == [0, 1]
}

// Each of these picks from a list, counting round and round it.
type Pick = u8

type Move =
  | add(thread: Pick, line: Pick, verb: Verb, name: Pick)
  | wrap(thread: Pick, first: Pick, last: Pick, lock: Pick)
  | remove(thread: Pick, line: Pick)
  | step(thread: Pick)
  | undo

fn pick(names: [Text], choice: Pick) -> Text {
  if names.is_empty() { "nothing" } else { names[Int(choice) % names.size] }
}

fn typed(program: Program, move: Move) -> Text {
  threads = program.threads.map(thread => thread.name)
  semaphores = program.semaphores.map(semaphore => semaphore.name)
  match move {
    :add(thread, line, verb, name) => {
      names = if verb is :lock | :unlock { program.locks } else { semaphores }
      "add {pick(threads, thread)} {line % 8} {verb.name} {pick(names, name)}"
    }
    :wrap(thread, first, last, lock) => {
      "wrap {pick(threads, thread)} {first % 4} {last % 8} {pick(program.locks, lock)}"
    }
    :remove(thread, line) => "remove {pick(threads, thread)} {line % 8}"
    :step(thread) => "step {pick(threads, thread)}"
    :undo => "undo"
  }
}

fn failure_line(reply: Str) -> Text? {
  line = try reply.lines().first_where(line => {
    ["PROMISE BROKEN:", "DEADLOCK:", "BAD UNLOCK:", "LOCK LEFT HELD:"].any(
      label => line.starts_with(label)
    )
  })

  copy line
}

// The proofs end at the search's verdict. This goes on to the words that the student reads.
test "any printed counterexample can be pasted back, and gives the printed failure" (
  solution: Solution,
  starts_repaired: Bool,
  moves: List<Move>,
) {
  var session = Session(built_in)
  _ = session.say("play {solution.name}\n{solution.attack}")
  if starts_repaired { _ = session.say(solution.repair()) }
  for move in moves { _ = session.say(typed(session.game().original, move)) }

  report = session.say("defend")
  expect report.starts_with("CORRECT") == (session.game().stage is :defended)
  if not report.starts_with("BROKEN") { return }

  (_, steps) = report.cut_text("See for yourself: ")
  replay = session.say(steps else "show")
  expect not replay.contains("Refused")
  expect failure_line(report) is not none and failure_line(replay) == failure_line(report)
}

type SmallBudget = Int where 1 <= it <= 300

// Random steps seldom break a puzzle or repair it, so `attack` and `solve` type its Solution.
type Turn =
  | move(Move)
  | steps([Pick; 4])
  | restart
  | clear
  | defend(SmallBudget)
  | play(Solution)
  | attack
  | solve

fn typed_lines(puzzle: Solution, turn: Turn) -> Text {
  program = built_in[Int(puzzle)].program
  threads = program.threads.map(thread => thread.name)
  match turn {
    :move(move) => typed(program, move)
    :steps(choices) => "step " + choices.map(choice => pick(threads, choice)).join(" ")
    :restart => "restart"
    :clear => "clear"
    :defend(budget) => "defend {budget}"
    :play(other) => "play {other.name}"
    :attack => "restart\nstep {puzzle.attack}"
    :solve => "clear\n{puzzle.repair()}\ndefend 300"
  }
}

fn expect_model_agrees(turns: [Turn]) {
  var session = Session(built_in), current = Solution.counter
  var models = built_in.map(puzzle => PlainGame(puzzle.program))
  for turn in turns {
    if turn is :play(other) { current = other }
    for line in typed_lines(current, turn).lines() {
      edit model = models[Int(current)]
      model.check(line, session.say(line))
      expect session.game().run.program == model.program
      expect session.game().run.schedule == model.schedule
      expect session.prompt()
        == "{current.name}/{if model.is_broken { "repair" } else { "break" }}> "
    }

    for at, row in session.say("list").lines() {
      expect row.ends_with(" defended") == models[at].is_defended
      expect row.ends_with(" broken") == (models[at].is_broken and not models[at].is_defended)
    }
  }
}

test "a whole dialogue agrees with the plain model" (
  puzzle: Solution,
  starts_broken: Bool,
  turns: List<Turn>,
) {
  opening: List<Turn> = if starts_broken { [:play(puzzle), :attack] } else { [:play(puzzle)] }
  expect_model_agrees(opening + turns + [:defend(300)])
}

test "every puzzle's solution agrees with the plain model, and so does taking it back" {
  puzzle = each(Solution.all)
  expect_model_agrees([:play(puzzle), :attack, :defend(300), :solve, :attack, :defend(1), :clear])
}

test "the philosophers' thousands of states are reported as the plain model counts them" {
  var session = Session(built_in), model = PlainGame(built_in[Int(Solution.dinner)].program)
  var lines = "play dinner\nstep a b c d e"
  for name in "abcde".chars {
    lines += "\nwrap {name} 3 4 bill\nadd {name} 1 wait chairs\nadd {name} 10 signal chairs"
  }

  for line in (lines + "\ndefend 1000\ndefend 200000").lines() {
    model.check(line, session.say(line))
  }

  expect model.is_defended
}

test "no line can crash a session" (lines: List<List<u8>>) {
  var session = Session(built_in)
  _ = session.say("a b a b")
  for line in lines {
    request = command.parse(line) catch _ { continue }
    expect not session.respond(request).is_empty()
  }
}

// The eight puzzles, and then those in a teacher's file.
fn with_file(text: Str) -> List<Puzzle> { built_in + trial.load(text) }

// The greeting, and then each reply with the prompt that follows it.
fn transcript(file: Str, lines: [Str]) -> List<Text> {
  var session = Session(with_file(file))
  [session.greeting()] + lines.map(line => session.say(line) + "\n\n" + session.prompt())
}

const till_dialogue: List<Text> = [
  "list",
  "play 9",
  "defend",
  "step clerk1 c",
  "step clerk1 clerk2 clerk1 clerk2",
  "defend",
  "wrap clerk1 1 2 m",
  "wrap clerk2 1 2 m",
  "defend",
]

test "a teacher's puzzle follows the eight, and plays by the same rules" {
  var session = Session(with_file(till))
  expect session.say("list").lines().size == 9
  expect session.say("play 9") == """
    Puzzle 9 of 9: Two clerks, one till
    Each clerk adds 5.
    Promise: once every thread has finished, cash is 30.

      clerk1 (r = 0)           clerk2 (r = 0)
    > 1  r = read cash       > 1  r = read cash
      2  write cash = r + 5    2  write cash = r + 5

    Variables:  cash = 20
    Locks:      m (free)
    Semaphores: ready = 0
    Can run:    clerk1, clerk2
    """
  expect session.say("hint") == "Let both look first."
  expect session.say("defend") == "Break the program first. That unlocks repair mode."
  expect session.say("step clerk1 c") == "There's no such thread. This puzzle has: clerk1, clerk2."
  expect session.game().run.schedule.is_empty()

  reply = session.say("step clerk1 clerk2 clerk1 clerk2")
  expect reply.contains("PROMISE BROKEN: cash is 25, and should be 30.\n\nYou broke it!")
  expect reply.contains("as in: add clerk1 1 signal ready\n")
  expect session.prompt() == "till/repair> "
  expect session.say("defend").starts_with("BROKEN")
  expect session.say("wrap clerk1 1 2 m\nwrap clerk2 1 2 m\ndefend") == """
    CORRECT: I checked all 17 reachable states, and no schedule breaks it.

    Guard read and write together.

    For another, type: play counter
    """
}

expect transcript(ordered_till(), till_dialogue) == transcript(till, till_dialogue)

test "a promise may count a variable twice" {
  var session =
    Session(with_file(with_line(till, "promise:", "promise: at the end, cash + cash is 60")))
  expect session.say("play till\nclerk1 clerk2 clerk1 clerk2")
    .contains("\nPROMISE BROKEN: cash + cash is 50, and should be 60.\n")
}

test "list shows the longest title whole" {
  title = each("x", "\u{e9}").repeat(200)
  var session = Session(with_file(till_titled("{title}  ")))
  expect session.say("list").ends_with("  {title}")
}

// Goes to one of three tills, and plays it as far as this stage.
data Visit { puzzle: Pick, stage: Stage, moves: List<Move> }

// A connection has a fixed amount of memory, and room for a few copies of the teacher's text.
test "however long a line of an accepted file is, no reply has to carry it more than once" (
  letter: Char,
  visits: List<Visit>,
) {
  var till_lines = till.lines().map(line => copy line)
  (at, padding) = (each(0..till_lines.size), "{letter}".repeat(each(100, 50_000)))
  till_lines[at] += padding
  long_till = till_lines.join("\n")
  offered = with_file("{long_till}\n{till_named("two")}\n{till_named("three")}") catch _ { return }

  var lines = List<Text>()
  for visit in visits {
    lines += ["play {9 + visit.puzzle % 3}", "hint"]
    if visit.stage is not :breaking { lines += ["restart", "clerk1 clerk2 clerk1 clerk2", "hint"] }
    if visit.stage is :defended { lines += ["clear", "wrap clerk1 1 2 m", "wrap clerk2 1 2 m"] }
    lines += visit.moves.map(move => typed(offered[8].program, move))
    lines += ["defend", "show", "list"]
  }

  room_for_the_rest = 20_000  // such as a board, a counterexample or the list
  var session = Session(offered)
  for line in lines {
    expect session.say(line).size <= padding.size + room_for_the_rest
  }
}

test "an answer that needs the whole of the largest budget is called correct" {
  var session = Session(with_file(crowd(17)))
  expect session.say("play crowd\nstep" + " ann".repeat(18)).contains("as in: add ann 1 lock m\n")
  expect session.say("add ann 19 unlock m\ndefend 200000")
    .starts_with("CORRECT: I checked all 200,000 reachable states")
}

test "a first letter that two threads share is refused like an unknown thread" {
  var session = Session(with_file(till))
  _ = session.say("play till\nclerk1 clerk2 clerk1 clerk2")
  line = each("%", "step %", "clerk1 %", "add % 1 lock m", "wrap % 1 2 m", "remove % 1")
  expect session.say(line.replace("%", "c")) == session.say(line.replace("%", "z"))
  expect session.game().run.schedule == [0, 1, 0, 1]
}

test "a full name always works, even if it's another thread's first letter" {
  var session = Session(with_file(till.replace("clerk2", "c") + "\nthread: dee\nr = read cash"))
  _ = session.say("play till\nc clerk1 d")
  expect session.game().run.schedule == [1, 0, 2]
}

test "a puzzle needs no story, hint, lesson or promise, and no reply speaks of them" {
  var session = Session(with_file("{till}\n{sloppy}"))
  expect session.say("play sloppy")
    .starts_with("Puzzle 10 of 10: Who has the key?\n\n  ann (r = 0)")
  expect session.say("hint") == "There's no hint for this one."
  expect session.say("a").contains("LOCK LEFT HELD: ann finished holding key.\n\nYou broke it!")
  expect session.say("hint") == "There's no hint for this one."
  expect session.say("add ann 2 unlock key\na a b b")
    .ends_with("key (free)\n\nNothing failed on this schedule. Try another, with undo or restart.")
  expect session.say("defend") == """
    CORRECT: I checked all 8 reachable states, and no schedule breaks it.

    For another, type: play counter
    """

  lines = ["play 9", "help", "list", "a", "defend", "add a 2 unlock key", "a a b b", "show"]
  for reply in transcript(sloppy, lines)[1..] { expect not reply.lower_ascii().contains("promise") }
}

test "a hint for one stage isn't given in the other" {
  var session = Session(with_file(with_line(till, "attack hint:", each("", "attack hint:"))))
  expect session.say("play till\nhint") == "There's no hint for this one."
  expect session.say("clerk1 clerk2 clerk1 clerk2\nhint") == "Take turns."
}

test "threads that are too wide to go side by side go one above the other" {
  wide = till.replace("write cash = r + 5", "if r > 0: write cash = r + 100").replace("30", "220")
  var session = Session(with_file(wide.replace("cash", "cash_in_till")))
  expect session.say("play till").contains("""
      clerk1 (r = 0)
    > 1  r = read cash_in_till
      2  if r > 0: write cash_in_till = r + 100

      clerk2 (r = 0)
    > 1  r = read cash_in_till
    """)
  for line in session.say("show").lines() { expect line.size <= 80 }
  expect session.say("step clerk1 clerk2 clerk1 clerk2")
    .contains("PROMISE BROKEN: cash_in_till is 120, and should be 220.")
}

test "a limit on holds is shown on a line of its own, after any promises" {
  var session = Session(with_file("{shop}\n{own_lock}"))
  expect session.say("play 9").starts_with("""
    Puzzle 9 of 10: Mind the queue
    Promise: once every thread has finished, cash is 30.
    Limit: a lock that you add may cover at most 2 of the puzzle's lines.

      ann (r = 0)
    """)
  expect session.say("show") == session.say("play 9")
  expect session.say("play own").starts_with("""
    Puzzle 10 of 10: Her own lock
    Limit: a lock that you add may cover at most 1 of the puzzle's lines.

      ann (r = 0)
    """)
  for number in 1..=8 { expect not session.say("play {number}").contains("Limit:") }
}

const break_shop = "play 9\na a b b a a b b"

test "one big lock can be stepped by hand, but defend refuses it and changes nothing" {
  var session = Session(with_file(shop))
  expect session.say("play 9\ndefend") == "Break the program first. That unlocks repair mode."
  expect session.say("a a b b a a b b")
    .contains("PROMISE BROKEN: cash is 25, and should be 30.\n\nYou broke it!")

  before = session.say("wrap ann 1 4 m\nwrap bob 1 4 m\na a\nshow")
  expect before.contains("\n> 3  r = read cash ") and before.contains("m (ann)")
  expect session.say(each("defend", "defend 1", "defend 200000"))
    == "TOO LONG: ann holds m over 4 lines, and the limit is 2."
  expect session.say("show") == before
  expect session.say("list").ends_with(" broken")
  expect session.say("a a a a b b b b b b").contains("The promise held on this schedule.")
}

test "without its limit, the shop is won by one big lock" {
  var session = Session(with_file(shop.replace("longest hold: 2\n", "")))
  expect not session.say("play 9").contains("Limit:")
  expect session.say("{break_shop}\nwrap ann 1 4 m\nwrap bob 1 4 m\na a\ndefend")
    .starts_with("CORRECT: I checked all 24 reachable states")
}

test "a repair is defended once every thread's holds are short enough, and until one grows" {
  var session = Session(with_file(shop))
  refusal = "TOO LONG: bob holds m over 3 lines, and the limit is 2."
  expect session.say("{break_shop}\nwrap ann 2 3 m\nwrap bob 2 4 m\ndefend") == refusal
  expect session.say("remove bob 6\nadd bob 5 unlock m\ndefend")
    .starts_with("CORRECT: I checked all 43 reachable states")
  expect session.say("list").ends_with(" defended")

  expect session.say("remove bob 5\ndefend") == refusal
  expect session.say("list").ends_with(" broken")
}

test "a hold with no unlock runs to the thread's end, and is searched only if that's short" {
  var session = Session(with_file(shop))
  report = session.say("{break_shop}\nadd ann 3 lock m\ndefend")
  expect report.starts_with("BROKEN: ")
  expect report.lines().has("LOCK LEFT HELD: ann finished holding m.")
  expect session.say("clear\nadd ann 2 lock m\ndefend")
    == "TOO LONG: ann holds m over 3 lines, and the limit is 2."
}

test "added lines don't count toward a hold, and each lock's hold is measured by itself" {
  var session = Session(with_file(shop))
  repair = "{break_shop}\nclear\nwrap ann 2 3 m\nwrap bob 2 3 m"
  expect session.say("{repair}\nwrap ann 2 5 n\ndefend")
    .starts_with("CORRECT: I checked all 59 reachable states")
  expect session.say("{repair}\nwrap ann 1 6 n\ndefend")
    == "TOO LONG: ann holds n over 4 lines, and the limit is 2."
}

test "the puzzle's own lock begins no hold, even if the student unlocks it" {
  var session = Session(with_file(own_lock))
  expect session.say("play own\na a a\nadd ann 4 unlock m\ndefend")
    .starts_with("CORRECT: I checked all 10 reachable states")
}

// What a student types to add a file's marked lines.
fn typed_answer(file: Str) -> List<Text> {
  var edits = List<Text>(), thread = "", number = 0
  for line in file.lines() {
    number += 1
    if line.strip_prefix("thread: ") is some(name) {
      thread = name
      number = 0
    }

    if line.strip_prefix("+ ") is some(sync) { edits.push("add {thread} {number} {sync}") }
  }

  edits
}

test "a random puzzle that's accepted can be won, in a dialogue that agrees with the plain model" (
  sketch: Sketch,
  moves: List<Move>,
) {
  file = sketch.file()
  offered = trial.load(file) catch _ { return }  // trial.tests checks the refusals.
  program = puzzle_file.parse(unmarked(file))[0].puzzle.program
  :broken(attack, _) = search.search(program, search.max_budget) else panic("it can't be broken")

  lines: List<Text> = ["step a", "step b", "restart"]
    + ["step " + attack.map(id => program.threads[id].name).join(" ")]
    + moves.map(move => typed(program, move))
    + ["defend 300", "clear"]
    + typed_answer(file)
    + ["defend 200000"]

  var session = Session(offered), model = PlainGame(program, sketch.longest_hold)
  for line in lines { model.check(line, session.say(line)) }
  expect model.is_defended and session.game().stage is :defended
}

type ShopLimit = Int where 2 <= it <= 4

test "a limit changes no reply but a defend that the plain model calls too long" (
  limit: ShopLimit,
  starts_repaired: Bool,
  moves: List<Move>,
) {
  limited = trial.load(shop_limited_to("{limit}"))
  unlimited = trial.load(without_line(shop, "longest hold:"))
  program = unlimited[0].program

  var lines: List<Text> = ["step a a b b a a b b"]
  if starts_repaired { lines += ["wrap a 2 3 m", "wrap b 2 3 m", "defend 300"] }
  for move in moves { lines += [typed(program, move), "defend 300", "step a"] }

  var session = Session(limited), twin = Session(unlimited), model = PlainGame(program, limit)
  for line in lines {
    reply = session.say(line)
    model.check(line, reply)
    if not reply.starts_with("TOO LONG: ") { expect reply == twin.say(line) }
    expect session.game().run.schedule == model.schedule
    expect session.say("list").ends_with(" defended") == model.is_defended
  }
}
