// The puzzles, easiest first. A puzzle's locks and semaphores are all that a repair may use.
import ./program { Instruction, Program, Promise, Semaphore, Variable, thread }

pub data Puzzle { name: Text, title: Text, story: Text, program: Program }

pub const all: List<Puzzle> = [counter(), mailbox(), transfer()]

// Finds a puzzle's position from its name, or from its number in the list.
pub fn find(word: Str) -> Size? {
  if word.to_int() is some(number) and 1 <= number <= all.size { return number - 1 }
  all.find_where(puzzle => puzzle.name == word)
}

fn counter() -> Puzzle {
  count = 0
  code: List<Instruction> = [:read(count), :write(count, :register_plus(1))]
  Puzzle {
    name: "counter",
    title: "The lost update",
    story: """
      ann and bob each add one to a shared counter. Each thread has a register of
      its own, called r, which holds what it last read.
      """,
    program: Program {
      threads: [thread("ann", code), thread("bob", code)],
      variables: [Variable { name: "count" }],
      locks: ["m"],
      promise: Promise { timing: :at_end, terms: [count], relation: :equals, bound: 2 },
    },
  }
}

fn mailbox() -> Puzzle {
  (box, shown) = (0, 1)
  Puzzle {
    name: "mailbox",
    title: "The answer that wasn't there yet",
    story: """
      ann works out the answer and leaves it in a box, and bob puts it on the
      screen. It has always worked on their laptops.
      """,
    program: Program {
      threads: [
        thread("ann", [:write(box, :constant(42))]),
        thread("bob", [:read(box), :write(shown, :register_plus(0))]),
      ],
      variables: [Variable { name: "box" }, Variable { name: "shown" }],
      locks: ["m"],
      semaphores: [Semaphore { name: "ready" }],
      promise: Promise { timing: :at_end, terms: [shown], relation: :equals, bound: 42 },
    },
  }
}

// Moves 10 between two accounts, each of which has the lock with the same id.
fn payment(from: Int, to: Int) -> List<Instruction> {
  [
    :sync(:lock(from)),
    :read(from),
    :write(from, :register_plus(-10)),
    :sync(:lock(to)),
    :read(to),
    :write(to, :register_plus(10)),
    :sync(:unlock(to)),
    :sync(:unlock(from)),
  ]
}

fn transfer() -> Puzzle {
  (cash, savings) = (0, 1)
  Puzzle {
    name: "transfer",
    title: "Two careful bankers",
    story: """
      ann moves 10 from cash to savings, while bob moves 10 the other way. Both
      lock each account before they touch it, so no money can go missing.
      """,
    program: Program {
      threads: [thread("ann", payment(cash, savings)), thread("bob", payment(savings, cash))],
      variables: [
        Variable { name: "cash", initial: 50 },
        Variable { name: "savings", initial: 50 },
      ],
      locks: ["cash_lock", "savings_lock", "gate"],
      promise: Promise { timing: :at_end, terms: [cash, savings], relation: :equals, bound: 100 },
    },
  }
}
