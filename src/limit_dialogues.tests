// Example dialogues on puzzles that limit their holds.
import ./samples { own_lock, shop, with_file }
import ./session { Student }

test "a limit on holds is shown on a line of its own, after any promises" {
  var student = Student(with_file("{shop}\n{own_lock}"))
  expect student.say("play 9").starts_with("""
    Puzzle 9 of 10: Mind the queue
    Promise: once every thread has finished, cash is 30.
    Limit: a lock that you add may cover at most 2 of the puzzle's lines.

      ann (r = 0)
    """)
  expect student.say("show") == student.say("play 9")
  expect student.say("play own").starts_with("""
    Puzzle 10 of 10: Her own lock
    Limit: a lock that you add may cover at most 1 of the puzzle's lines.

      ann (r = 0)
    """)
  for number in 1..=8 { expect not student.say("play {number}").contains("Limit:") }
}

const break_shop = "play 9\na a b b a a b b"

test "one big lock can be stepped by hand, but defend refuses it and changes nothing" {
  var student = Student(with_file(shop))
  expect student.say("play 9\ndefend") == "Break the program first. That unlocks repair mode."
  expect student.say("a a b b a a b b")
    .contains("PROMISE BROKEN: cash is 25, and should be 30.\n\nYou broke it!")

  before = student.say("wrap ann 1 4 m\nwrap bob 1 4 m\na a\nshow")
  expect before.contains("\n> 3  r = read cash ") and before.contains("m (ann)")
  expect student.say(each("defend", "defend 1", "defend 200000"))
    == "TOO LONG: ann holds m over 4 lines, and the limit is 2."
  expect student.say("show") == before
  expect student.say("list").ends_with(" broken")
  expect student.say("a a a a b b b b b b").contains("The promise held on this schedule.")
}

test "without its limit, the shop is won by one big lock" {
  var student = Student(with_file(shop.replace("longest hold: 2\n", "")))
  expect not student.say("play 9").contains("Limit:")
  expect student.say("{break_shop}\nwrap ann 1 4 m\nwrap bob 1 4 m\na a\ndefend")
    .starts_with("CORRECT: I checked all 24 reachable states")
}

test "a repair is defended once every thread's holds are short enough, and until one grows" {
  var student = Student(with_file(shop))
  refusal = "TOO LONG: bob holds m over 3 lines, and the limit is 2."
  expect student.say("{break_shop}\nwrap ann 2 3 m\nwrap bob 2 4 m\ndefend") == refusal
  expect student.say("remove bob 6\nadd bob 5 unlock m\ndefend")
    .starts_with("CORRECT: I checked all 43 reachable states")
  expect student.say("list").ends_with(" defended")

  expect student.say("remove bob 5\ndefend") == refusal
  expect student.say("list").ends_with(" broken")
}

test "a hold with no unlock runs to the thread's end, and is searched only if that's short" {
  var student = Student(with_file(shop))
  report = student.say("{break_shop}\nadd ann 3 lock m\ndefend")
  expect report.starts_with("BROKEN: ")
  expect report.lines().has("LOCK LEFT HELD: ann finished holding m.")
  expect student.say("clear\nadd ann 2 lock m\ndefend")
    == "TOO LONG: ann holds m over 3 lines, and the limit is 2."
}

test "added lines don't count toward a hold, and each lock's hold is measured by itself" {
  var student = Student(with_file(shop))
  repair = "{break_shop}\nclear\nwrap ann 2 3 m\nwrap bob 2 3 m"
  expect student.say("{repair}\nwrap ann 2 5 n\ndefend")
    .starts_with("CORRECT: I checked all 59 reachable states")
  expect student.say("{repair}\nwrap ann 1 6 n\ndefend")
    == "TOO LONG: ann holds n over 4 lines, and the limit is 2."
}

test "the puzzle's own lock begins no hold, even if the student unlocks it" {
  var student = Student(with_file(own_lock))
  expect student.say("play own\na a a\nadd ann 4 unlock m\ndefend")
    .starts_with("CORRECT: I checked all 10 reachable states")
}
