// Wins each of the eight puzzles, and tries the wrong repairs that their stories invite.
import ./puzzles { built_in }
import ./session { Student }

// A way to break each puzzle, and a repair for it.
pub table Solution | attack: Str       | edits: Str {
  counter          | "a b a b"         | "wrap a 1 2 m; wrap b 1 2 m"
  mailbox          | "b b a"           | "add a 2 signal ready; add b 1 wait ready"
  transfer         | "a a a b b b"     | "wrap a 1 4 gate; wrap b 1 4 gate"
  doorway          | "a b a b"         | "wrap a 1 2 m; wrap b 1 2 m"
  seat             | "a a a a b b b b" | "wrap a 1 7 desk; wrap b 1 7 desk"
  meeting          | "a a a b b b"     | "add a 2 signal ann_here; add a 3 wait bob_here; add b 2 signal bob_here; add b 3 wait ann_here"
  bakery           | "b b b b b c"     | "add a 6 signal bell; add c 1 wait bell"
  dinner           | "a b c d e"       | "wrap a 1 4 bill; wrap b 1 4 bill; wrap c 1 4 bill; wrap d 1 4 bill; wrap e 1 4 bill"
}

// The lines that a student types to make the repair.
pub fn Solution.repair(self) -> Text { @edits.replace("; ", "\n") }

expect Solution.all.map(solution => copy solution.name) == built_in.map(puzzle => puzzle.name)

test "every puzzle can be broken by hand, and then repaired" {
  solution = each(Solution.all)
  var student = Student(built_in)
  expect student.say("play {solution.name}\n{solution.attack}").contains("You broke it!")
  expect student.say("defend 200000").starts_with("BROKEN")
  _ = student.say(solution.repair())
  expect student.say("defend 200000").starts_with("CORRECT")
}

test "the edit that's offered as an example is accepted, and doesn't win the puzzle" {
  solution = each(Solution.all)
  var student = Student(built_in)
  (_, example) = student.say("play {solution.name}\n{solution.attack}").cut_text("as in: ")
  _ = student.say((example else panic("no example")).lines()[0])
  expect student.game().run.program != student.game().original
  expect student.say("defend 200000").starts_with("BROKEN")
}

test "the philosophers need both bugs mended, and more than the default budget" {
  var student = Student(built_in)
  _ = student.say("play dinner\na b c d e")
  for name in "abcde".chars {
    _ = student.say("add {name} 1 wait chairs\nadd {name} 8 signal chairs")
  }

  expect student.say("defend").starts_with("UNFINISHED")
  expect student.say("defend 200000").contains("PROMISE BROKEN: meals is 4")

  for name in "abcde".chars { _ = student.say("wrap {name} 4 5 bill") }
  expect student.say("defend").starts_with("UNFINISHED")
  expect student.say("defend 200000").starts_with("CORRECT")
}

test "the bakery isn't repaired by a signal for a loaf that nobody has baked" {
  var student = Student(built_in)
  _ = student.say("play bakery\nb b b b b c\nadd {each("ann", "bob", "cy")} 1 signal baked")
  expect student.say("defend").contains("PROMISE BROKEN: bread is -1")
}

test "the bakery's customers may wait outside the lock, but have to take it to buy" {
  var student = Student(built_in)
  _ = student.say("play bakery\nb b b b b c")
  _ = student.say("add b 2 unlock shelf\nadd c 2 unlock shelf")
  expect student.say("add b 6 lock shelf\nadd c 6 lock shelf\ndefend")
    .contains("PROMISE BROKEN: bread is -1, and should be at least 0.")
  expect student.say("a a a a a\nb b b b c c c c\nb b b c c c")
    .ends_with("PROMISE BROKEN: bread is 1, and should be 0.")

  _ = student.say("remove b 6\nremove c 6")
  expect student.say("add b 4 lock shelf\nadd c 4 lock shelf\ndefend").starts_with("CORRECT")
}

test "each correct repair earns its lesson and points onward, until none is left" {
  var student = Student(built_in)
  for at, solution in Solution.all {
    _ = student.say("play {solution.name}\n{solution.attack}\n{solution.repair()}")
    reply = student.say("defend 200000")
    expect reply.contains(built_in[at].lesson)
    expect reply.ends_with(Solution.all.get(at + 1).map(next => "play {next.name}") else "left.")
  }
}
