// Example dialogues on a teacher's puzzles.
import ./samples { crowd, ordered_till, sloppy, till, till_titled, with_file, with_line }
import ./session { Student }

// The greeting, and then each reply with the prompt that follows it.
fn transcript(file: Str, lines: [Str]) -> List<Text> {
  var student = Student(with_file(file))
  [student.session.greeting()] + lines.map(line => student.say(line) + "\n\n" + student.prompt())
}

const till_dialogue: List<Text> = [
  "list",
  "play 9",
  "defend",
  "step clerk1 c",
  "step clerk1 clerk2 clerk1 clerk2",
  "defend",
  "wrap clerk1 1 2 m",
  "wrap clerk2 1 2 m",
  "defend",
]

test "a teacher's puzzle follows the eight, and plays by the same rules" {
  var student = Student(with_file(till))
  expect student.say("list").lines().size == 9
  expect student.say("play 9") == """
    Puzzle 9 of 9: Two clerks, one till
    Each clerk adds 5.
    Promise: once every thread has finished, cash is 30.

      clerk1 (r = 0)           clerk2 (r = 0)
    > 1  r = read cash       > 1  r = read cash
      2  write cash = r + 5    2  write cash = r + 5

    Variables:  cash = 20
    Locks:      m (free)
    Semaphores: ready = 0
    Can run:    clerk1, clerk2
    """
  expect student.say("hint") == "Let both look first."
  expect student.say("defend") == "Break the program first. That unlocks repair mode."
  expect student.say("step clerk1 c") == "There's no such thread. This puzzle has: clerk1, clerk2."
  expect student.game().run.schedule.is_empty()

  reply = student.say("step clerk1 clerk2 clerk1 clerk2")
  expect reply.contains("PROMISE BROKEN: cash is 25, and should be 30.\n\nYou broke it!")
  expect reply.contains("as in: add clerk1 1 signal ready\n")
  expect student.prompt() == "till/repair> "
  expect student.say("defend").starts_with("BROKEN")
  expect student.say("wrap clerk1 1 2 m\nwrap clerk2 1 2 m\ndefend") == """
    CORRECT: I checked all 17 reachable states, and no schedule breaks it.

    Guard read and write together.

    For another, type: play counter
    """
}

expect transcript(ordered_till(), till_dialogue) == transcript(till, till_dialogue)

test "a promise may count a variable twice" {
  var student =
    Student(with_file(with_line(till, "promise:", "promise: at the end, cash + cash is 60")))
  expect student.say("play till\nclerk1 clerk2 clerk1 clerk2")
    .contains("\nPROMISE BROKEN: cash + cash is 50, and should be 60.\n")
}

test "list shows the longest title whole" {
  title = each("x", "\u{e9}").repeat(200)
  var student = Student(with_file(till_titled("{title}  ")))
  expect student.say("list").ends_with("  {title}")
}

test "an answer that needs the whole of the largest budget is called correct" {
  var student = Student(with_file(crowd(17)))
  expect student.say("play crowd\nstep" + " ann".repeat(18)).contains("as in: add ann 1 lock m\n")
  expect student.say("add ann 19 unlock m\ndefend 200000")
    .starts_with("CORRECT: I checked all 200,000 reachable states")
}

test "a first letter that two threads share is refused like an unknown thread" {
  var student = Student(with_file(till))
  _ = student.say("play till\nclerk1 clerk2 clerk1 clerk2")
  line = each("%", "step %", "clerk1 %", "add % 1 lock m", "wrap % 1 2 m", "remove % 1")
  expect student.say(line.replace("%", "c")) == student.say(line.replace("%", "z"))
  expect student.game().run.schedule == [0, 1, 0, 1]
}

test "a full name always works, even if it's another thread's first letter" {
  var student = Student(with_file(till.replace("clerk2", "c") + "\nthread: dee\nr = read cash"))
  _ = student.say("play till\nc clerk1 d")
  expect student.game().run.schedule == [1, 0, 2]
}

test "a puzzle needs no story, hint, lesson or promise, and no reply speaks of them" {
  var student = Student(with_file("{till}\n{sloppy}"))
  expect student.say("play sloppy")
    .starts_with("Puzzle 10 of 10: Who has the key?\n\n  ann (r = 0)")
  expect student.say("hint") == "There's no hint for this one."
  expect student.say("a").contains("LOCK LEFT HELD: ann finished holding key.\n\nYou broke it!")
  expect student.say("hint") == "There's no hint for this one."
  expect student.say("add ann 2 unlock key\na a b b")
    .ends_with("key (free)\n\nNothing failed on this schedule. Try another, with undo or restart.")
  expect student.say("defend") == """
    CORRECT: I checked all 8 reachable states, and no schedule breaks it.

    For another, type: play counter
    """

  lines = ["play 9", "help", "list", "a", "defend", "add a 2 unlock key", "a a b b", "show"]
  for reply in transcript(sloppy, lines)[1..] { expect not reply.lower_ascii().contains("promise") }
}

test "a hint for one stage isn't given in the other" {
  var student = Student(with_file(with_line(till, "attack hint:", each("", "attack hint:"))))
  expect student.say("play till\nhint") == "There's no hint for this one."
  expect student.say("clerk1 clerk2 clerk1 clerk2\nhint") == "Take turns."
}

test "threads that are too wide to go side by side go one above the other" {
  wide = till.replace("write cash = r + 5", "if r > 0: write cash = r + 100").replace("30", "220")
  var student = Student(with_file(wide.replace("cash", "cash_in_till")))
  expect student.say("play till").contains("""
      clerk1 (r = 0)
    > 1  r = read cash_in_till
      2  if r > 0: write cash_in_till = r + 100

      clerk2 (r = 0)
    > 1  r = read cash_in_till
    """)
  for line in student.say("show").lines() { expect line.size <= 80 }
  expect student.say("step clerk1 clerk2 clerk1 clerk2")
    .contains("PROMISE BROKEN: cash_in_till is 120, and should be 220.")
}
