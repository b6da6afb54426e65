// Example dialogues on the eight puzzles.
import tasks
import ./puzzles { built_in }

// Plays a session by typing at it. Other files' dialogues import this too.
pub data Student { session: Session }

pub fn Student.new(offered: [Puzzle]) -> Student { Student { session: Session(offered) } }

// Sends each line in turn, and returns the last reply.
pub fn Student.say(edit self, lines: Str) -> Text {
  var reply = ""
  for line in lines.lines() {
    reply = @session.respond(command.parse(line)) catch mistake { mistake.advice }
  }

  reply
}

pub fn Student.prompt(self) -> Text { @session.prompt() }

pub fn Student.game(self) -> read Game { @session.game() }

test "a student moves between puzzles by name or by number" {
  var student = Student(built_in)
  expect student.say("play 3").contains(": Two careful bankers\n")
  expect student.say("play nothing") == "There's no such puzzle. Type list to see them."
  expect student.say("list").contains("\n> 3  transfer")
  expect student.say("play counter") == student.say("show")
}

test "breaking the promise unlocks repair, on that puzzle alone" {
  var student = Student(built_in)
  expect student.say("step ann bob\na b") == """
      3.  ann:2  write count = r + 1  -> count is 1
      4.  bob:2  write count = r + 1  -> count is 1

      ann (r = 0)               bob (r = 0)
      1  r = read count         1  r = read count
      2  write count = r + 1    2  write count = r + 1

    Variables:  count = 1
    Locks:      m (free)

    PROMISE BROKEN: count is 1, and should be 2.

    You broke it! Repair mode is unlocked.
    Insert synchronization with wrap or add, as in: add ann 1 lock m
    When you trust your repair, type defend, and I'll be the scheduler.
    """
  _ = student.say("undo\nrestart\nplay mailbox")
  expect student.prompt() == "mailbox/break> "
  _ = student.say("play counter")
  expect student.prompt() == "counter/repair> "
}

test "a kind schedule unlocks nothing" {
  var student = Student(built_in)
  expect student.say("a a b b").contains("The promise held on this schedule.")
  expect student.say("a") == "Refused: ann has finished."
  expect student.prompt() == "counter/break> "
}

test "a blocked thread is refused, and so is the rest of that line" {
  var student = Student(built_in)
  reply = student.say("play transfer\na a a a b a")
  expect reply.ends_with("Refused: bob needs savings_lock, which ann holds.")
  expect student.game().run.schedule == [0, 0, 0, 0]
}

test "a deadlock unlocks repair too" {
  var student = Student(built_in)
  reply = student.say("play transfer\na a a b b b")
  expect reply.contains("""
    Blocked:    ann needs savings_lock, which bob holds
                bob needs cash_lock, which ann holds

    DEADLOCK
    """)
  expect student.prompt() == "transfer/repair> "
}

test "a line with an unknown thread runs nothing" {
  var student = Student(built_in)
  expect student.say("step ann zed") == "There's no such thread. This puzzle has: ann, bob."
  expect student.say("undo") == "There's no step to take back."
}

test "undo returns to the board before the last step" {
  var student = Student(built_in)
  before = student.say("play transfer\na a b\nshow")
  expect student.say("a\nundo\nshow") == before
}

test "the hint follows the stage" {
  var student = Student(built_in)
  expect student.say("hint") == built_in[0].attack_hint
  expect student.say("a b a b\nhint") == built_in[0].repair_hint
}

test "threads' names are a step by themselves, and other words aren't" {
  var student = Student(built_in)
  expect student.say(each("list all", "qiut", "z", "cy")).starts_with("I don't know that command.")
  _ = student.say("ann b")
  expect student.game().run.schedule == [0, 1]
}

test "nothing can be edited before the puzzle is broken" {
  var student = Student(built_in)
  line = each("add ann 1 lock m", "wrap ann 1 2 m", "remove ann 1", "clear", "defend")
  expect student.say(line) == "Break the program first. That unlocks repair mode."
}

test "a student edits the program, and can step their own version" {
  var student = Student(built_in)
  expect student.say("a b a b\nwrap ann 1 2 m\nadd bob 1 lock m").starts_with("""
      ann (r = 0)               bob (r = 0)
    > 1+ lock m               > 1+ lock m
      2  r = read count         2  r = read count
      3  write count = r + 1    3  write count = r + 1
      4+ unlock m

    """)
  expect student.say("a b").ends_with("Refused: bob needs m, which ann holds.")
  expect student.say("remove ann 2").starts_with("You can only remove lines that you added")
  expect student.say("remove ann 1\na a a").contains("BAD UNLOCK: ann unlocked a lock without")
  expect student.say("b") == "Refused: this run has already failed. Use undo or restart."
  expect student.say("clear\nshow") == Session(built_in).show()
}

test "a repair can use only the puzzle's locks and semaphores" {
  var student = Student(built_in)
  _ = student.say("a b a b")
  expect student.say("wrap ann 1 2 n") == "There's no such lock. This puzzle has: m."
  expect student.say("add ann 1 wait m") == "There's no such semaphore. This puzzle has: none."
}

test "a line past the thread's end can't be removed, and the repair is as it was" {
  var student = Student(built_in)
  expect student.say("a b a b\nwrap ann 1 2 m\nwrap bob 1 2 m\nremove ann 5")
    == "That isn't among the thread's lines. Type show to see them."
  expect student.say("defend 1")
    .starts_with("UNFINISHED: I stopped at my budget of 1 state, with more left to check.")
  expect student.say("defend").starts_with("CORRECT: I checked all 17 reachable states")
}

test "the server breaks half a repair, and the student can replay its schedule" {
  var student = Student(built_in)
  expect student.say("a b a b\nwrap ann 1 2 m\na\ndefend") == """
    BROKEN: this schedule breaks your version, and no shorter one does.

      1.  ann:1  lock m
      2.  ann:2  r = read count       -> r is 0
      3.  bob:1  r = read count       -> r is 0
      4.  ann:3  write count = r + 1  -> count is 1
      5.  ann:4  unlock m
      6.  bob:2  write count = r + 1  -> count is 1

    PROMISE BROKEN: count is 1, and should be 2.
    Variables:  count = 1
    Locks:      m (free)

    See for yourself: step ann ann bob ann ann bob
    """
  expect student.say("step ann ann bob ann ann bob")
    .ends_with("PROMISE BROKEN: count is 1, and should be 2.")
}

test "the server's report and the student's replay both name the thread that unlocked badly" {
  var student = Student(built_in)
  blame = "BAD UNLOCK: bob unlocked a lock without holding it."
  expect student.say("a b a b\nadd bob 1 unlock m\ndefend").contains(blame)
  expect student.say("step bob").ends_with(blame)
}

test "a forgotten unlock breaks a repair, until the student adds it" {
  var student = Student(built_in)
  _ = student.say("play mailbox\nstep bob bob ann\nwrap ann 1 1 m\nadd ann 4 signal ready")
  report = student.say("add bob 1 wait ready\nadd bob 2 lock m\ndefend")
  blame = "LOCK LEFT HELD: bob finished holding m."
  steps = "step ann ann ann ann bob bob bob bob"
  expect report.starts_with("BROKEN: ")
  expect report.lines().has(blame)
  expect report.ends_with("See for yourself: {steps}")
  expect not report.contains(built_in[1].lesson)
  expect not student.say("list").contains("defended")
  expect student.say(steps).ends_with(blame)

  // Permits belong to nobody, so bob needn't give back the one that he waited for.
  expect student.say("add bob 5 unlock m\ndefend")
    .starts_with("CORRECT: I checked all 10 reachable states")
}

test "a lock left held is named ahead of the deadlock that it causes" {
  var student = Student(built_in)
  reply = student.say("a b a b\nadd ann 1 lock m\nadd bob 1 lock m\nstep ann ann ann")
  expect reply.ends_with("LOCK LEFT HELD: ann finished holding m.")
  expect not reply.contains("DEADLOCK")
}

test "a broken promise is named ahead of a lock left held, but the search shows the nearer one" {
  var student = Student(built_in)
  reply = student.say("a b a b\nadd ann 1 lock m\nstep ann ann bob bob ann")
  expect reply.ends_with("PROMISE BROKEN: count is 1, and should be 2.")
  expect not reply.contains("LOCK LEFT HELD")
  expect student.say("defend") == """
    BROKEN: this schedule breaks your version, and no shorter one does.

      1.  ann:1  lock m
      2.  ann:2  r = read count       -> r is 0
      3.  ann:3  write count = r + 1  -> count is 1

    LOCK LEFT HELD: ann finished holding m.
    Variables:  count = 1
    Locks:      m (ann)

    See for yourself: step ann ann ann
    """
}

test "a last line that locks ends the run, and undo takes that back" {
  var student = Student(built_in)
  expect student.say("a b a b\nadd ann 3 lock m\nstep ann ann ann")
    .ends_with("Locks:      m (ann)\n\nLOCK LEFT HELD: ann finished holding m.")
  expect student.say("step bob") == "Refused: this run has already failed. Use undo or restart."
  expect student.say("undo").ends_with("Locks:      m (free)\nCan run:    ann, bob")
}

test "every lock left held is named in the board's order, and a nearer deadlock is still found" {
  var student = Student(built_in)
  _ = student.say("play transfer\na a a b b b\nadd ann 9 lock gate\nadd ann 10 lock cash_lock")
  expect student.say("step" + " ann".repeat(10))
    .ends_with("LOCK LEFT HELD: ann finished holding cash_lock, gate.")

  report = student.say("defend")
  expect report.starts_with("BROKEN: ") and report.contains("\nDEADLOCK: ")
  expect report.ends_with("See for yourself: step ann ann ann bob bob bob")
}

test "a lock that another thread holds isn't among those left held" {
  var student = Student(built_in)
  expect student.say("play transfer\na a a b b b\nadd ann 9 lock gate\na a a a a a a a b a")
    .ends_with("LOCK LEFT HELD: ann finished holding gate.")
}

test "a bad unlock is named ahead of a lock left held" {
  var student = Student(built_in)
  _ = student.say("play transfer\na a a b b b\nadd ann 1 lock gate\nadd ann 10 unlock savings_lock")
  reply = student.say("step" + " ann".repeat(10))
  expect reply.ends_with("gate (ann)\n\nBAD UNLOCK: ann unlocked a lock without holding it.")
}

test "a repair that's stuck from the start is broken by no steps" {
  var student = Student(built_in)
  reply = student.say("play mailbox\nb b a\nadd a 1 wait ready\nadd b 1 wait ready\ndefend")
  expect reply.starts_with("BROKEN: your version fails before anyone takes a step.\n\nDEADLOCK")
}

test "a repair counts as defended after a whole search, and until it's edited" {
  var student = Student(built_in)
  expect student.say("a b a b\nwrap a 1 2 m\nwrap b 1 2 m\ndefend 16")
    .starts_with("UNFINISHED: I stopped at my budget of 16 states, with more left to check.")
  expect not student.say("list").contains("defended")

  expect student.say("defend 17").starts_with("CORRECT: I checked all 17 reachable states")
  expect student.say("remove ann 2\na\nlist").contains("defended")

  _ = student.say(each("remove ann 1", "add bob 1 lock m", "clear"))
  expect not student.say("list").contains("defended")
}

test "a search that's called off is unfinished, however good the repair is" {
  var student = Student(built_in)
  _ = student.say("a b a b\n" + each("wrap a 1 2 m", "wrap a 1 2 m\nwrap b 1 2 m"))
  expect tasks.limit_waits(0s, () => student.say("defend"))
    == "UNFINISHED: my search was called off. Try again."
  expect student.game().stage == :repairing
}

test "an unfinished search doesn't take back an earlier verdict of correct" {
  var student = Student(built_in)
  expect student.say("a b a b\nwrap a 1 2 m\nwrap b 1 2 m\ndefend").starts_with("CORRECT")
  expect student.say("defend 1").starts_with("UNFINISHED")
  expect tasks.limit_waits(0s, () => student.say("defend")).starts_with("UNFINISHED")
  expect student.say("list").contains("defended")
}
