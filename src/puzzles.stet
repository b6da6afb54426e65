// The puzzles, easiest first. A puzzle's locks and semaphores are all that a repair may use.
import ./holds { HoldLimit }
import ./program { Instruction, Program, Promise, Semaphore, Variable, thread }

// `list` pads its rows to the widest title, so one title's length counts many times over.
pub const max_title_length = 200
pub type Title = Text where it.char_count() <= max_title_length

pub data Puzzle {
  name: Text,
  title: Title,
  story: Text,
  attack_hint: Text,
  repair_hint: Text,
  lesson: Text,  // shown once a repair has been found correct
  program: Program,
  longest_hold: HoldLimit? = none,
}

pub const built_in: List<Puzzle> = [
  counter(),
  mailbox(),
  transfer(),
  doorway(),
  seat(),
  meeting(),
  bakery(),
  dinner(),
]

// Finds a puzzle's position from its name, or from its number in the list.
pub fn find(puzzles: [Puzzle], word: Str) -> Size? {
  if word.to_int() is some(number) and 1 <= number <= puzzles.size { return number - 1 }
  puzzles.find_where(puzzle => puzzle.name == word)
}

fn counter() -> Puzzle {
  count = 0
  code: List<Instruction> = [:read(count), :write(count, :register_plus(1))]
  Puzzle {
    name: "counter",
    title: "The lost update",
    story: """
      ann and bob each add one to a shared counter. Each thread has a register of
      its own, called r, which holds what it last read.
      """,
    attack_hint: "What if both threads read before either of them writes?",
    repair_hint: "Nobody may come between a thread's read and its write.",
    lesson: """
      A read and the write that depends on it form a critical section. A lock
      protects it only if every thread takes that lock.
      """,
    program: Program {
      threads: [thread("ann", code), thread("bob", code)],
      variables: [Variable { name: "count" }],
      locks: ["m"],
      promises: [Promise { timing: :at_end, terms: [count], relation: :equals, bound: 2 }],
    },
  }
}

fn mailbox() -> Puzzle {
  (box, shown) = (0, 1)
  Puzzle {
    name: "mailbox",
    title: "The answer that wasn't there yet",
    story: """
      ann works out the answer and leaves it in a box, and bob puts it on the
      screen. It has always worked on their laptops.
      """,
    attack_hint: "Nothing says that ann goes first.",
    repair_hint: "A lock makes threads take turns, but doesn't say whose turn comes first.",
    lesson: """
      Locks give exclusion, and semaphores can give order. A signal is remembered,
      so it works whether the waiter comes early or late.
      """,
    program: Program {
      threads: [
        thread("ann", [:write(box, :constant(42))]),
        thread("bob", [:read(box), :write(shown, :register_plus(0))]),
      ],
      variables: [Variable { name: "box" }, Variable { name: "shown" }],
      locks: ["m"],
      semaphores: [Semaphore { name: "ready" }],
      promises: [Promise { timing: :at_end, terms: [shown], relation: :equals, bound: 42 }],
    },
  }
}

// Moves 10 between two accounts, each of which has the lock with the same id.
fn payment(from: Int, to: Int) -> List<Instruction> {
  [
    :sync(:lock(from)),
    :read(from),
    :write(from, :register_plus(-10)),
    :sync(:lock(to)),
    :read(to),
    :write(to, :register_plus(10)),
    :sync(:unlock(to)),
    :sync(:unlock(from)),
  ]
}

fn transfer() -> Puzzle {
  (cash, savings) = (0, 1)
  Puzzle {
    name: "transfer",
    title: "Two careful bankers",
    story: """
      ann moves 10 from cash to savings, while bob moves 10 the other way. Both
      lock each account before they touch it, so no money can go missing.
      """,
    attack_hint: "Let each banker take one lock.",
    repair_hint: "Don't let both of them be partway through collecting their locks.",
    lesson: """
      A deadlock needs a cycle of threads, each holding what the next one wants.
      A gate rules that out. In your own code, take locks in one agreed order.
      """,
    program: Program {
      threads: [thread("ann", payment(cash, savings)), thread("bob", payment(savings, cash))],
      variables: [
        Variable { name: "cash", initial: 50 },
        Variable { name: "savings", initial: 50 },
      ],
      locks: ["cash_lock", "savings_lock", "gate"],
      promises: [
        Promise { timing: :at_end, terms: [cash, savings], relation: :equals, bound: 100 },
      ],
    },
  }
}

fn enter_and_leave(mine: Int, theirs: Int) -> List<Instruction> {
  [:wait_until(theirs, 0), :write(mine, :constant(1)), :write(mine, :constant(0))]
}

fn doorway() -> Puzzle {
  (ann_in, bob_in) = (0, 1)
  Puzzle {
    name: "doorway",
    title: "After you",
    story: """
      The darkroom has space for one. ann and bob each wait until the other is
      out, then go in, and then come out again.
      """,
    attack_hint: "What a thread saw while waiting may no longer be true when it acts.",
    repair_hint: "Looking and going in have to happen as one.",
    lesson: """
      Testing a flag and then setting it leaves a gap. That's why real locks are
      built on an atomic instruction, such as test-and-set.
      """,
    program: Program {
      threads: [
        thread("ann", enter_and_leave(ann_in, bob_in)),
        thread("bob", enter_and_leave(bob_in, ann_in)),
      ],
      variables: [Variable { name: "ann_in" }, Variable { name: "bob_in" }],
      locks: ["m"],
      promises: [
        Promise { timing: :always, terms: [ann_in, bob_in], relation: :at_most, bound: 1 },
      ],
    },
  }
}

fn booking(seats: Int, ticket: Int) -> List<Instruction> {
  [
    :sync(:lock(0)),
    :read(seats),
    :sync(:unlock(0)),
    :write_if_positive(ticket, :constant(1)),
    :sync(:lock(0)),
    :write_if_positive(seats, :register_plus(-1)),
    :sync(:unlock(0)),
  ]
}

fn seat() -> Puzzle {
  (seats, ann_ticket, bob_ticket) = (0, 1, 2)
  Puzzle {
    name: "seat",
    title: "The last seat on the plane",
    story: """
      ann and bob both want the last seat. The airline is sure that it's safe,
      since every use of seats is inside a lock.
      """,
    attack_hint: "The lock is let go between the check and the sale.",
    repair_hint: "Hold a lock from the check to the sale. m can't be locked twice.",
    lesson: """
      Locking each access isn't enough. The lock has to cover the whole decision,
      from the check to the act that relies on it.
      """,
    program: Program {
      threads: [
        thread("ann", booking(seats, ann_ticket)),
        thread("bob", booking(seats, bob_ticket)),
      ],
      variables: [
        Variable { name: "seats", initial: 1 },
        Variable { name: "ann_ticket" },
        Variable { name: "bob_ticket" },
      ],
      locks: ["m", "desk"],
      promises: [
        Promise { timing: :always, terms: [ann_ticket, bob_ticket], relation: :at_most, bound: 1 },
      ],
    },
  }
}

fn exchange(mine: Int, theirs: Int, got: Int) -> List<Instruction> {
  [:write(mine, :constant(1)), :read(theirs), :write(got, :register_plus(0))]
}

fn meeting() -> Puzzle {
  (ann_gift, bob_gift, ann_got, bob_got) = (0, 1, 2, 3)
  Puzzle {
    name: "meeting",
    title: "An exchange of gifts",
    story: """
      ann and bob each put down a gift, and then pick up the other's. Nobody
      should go home with nothing. There are no locks this time.
      """,
    attack_hint: "One of them may be very quick.",
    repair_hint: "Each has to wait for the other. Mind the order of signal and wait.",
    lesson: """
      That's a rendezvous, which is a barrier for two. Signal first and then wait,
      or both threads wait forever.
      """,
    program: Program {
      threads: [
        thread("ann", exchange(ann_gift, bob_gift, ann_got)),
        thread("bob", exchange(bob_gift, ann_gift, bob_got)),
      ],
      variables: [
        Variable { name: "ann_gift" },
        Variable { name: "bob_gift" },
        Variable { name: "ann_got" },
        Variable { name: "bob_got" },
      ],
      semaphores: [Semaphore { name: "ann_here" }, Semaphore { name: "bob_here" }],
      promises: [
        Promise { timing: :at_end, terms: [ann_got, bob_got], relation: :equals, bound: 2 },
      ],
    },
  }
}

fn bakery() -> Puzzle {
  (bread, shelf, baked) = (0, 0, 0)
  bake: List<Instruction> = [
    :sync(:lock(shelf)),
    :read(bread),
    :write(bread, :register_plus(1)),
    :sync(:signal(baked)),
    :sync(:unlock(shelf)),
  ]
  buy: List<Instruction> = [
    :sync(:lock(shelf)),
    :sync(:wait(baked)),
    :read(bread),
    :write(bread, :register_plus(-1)),
    :sync(:unlock(shelf)),
  ]
  Puzzle {
    name: "bakery",
    title: "Asleep at the counter",
    story: """
      There's one loaf on the shelf, and ann is baking another. bob and cy each
      want one, and will wait for it. The semaphore baked counts what's for sale.
      """,
    attack_hint: "Sell the last loaf, and let the next customer in before the baker.",
    repair_hint: "Another lock won't help. Keep one customer outside until ann has baked.",
    lesson: """
      A thread that sleeps while it holds a lock may shut out the very thread that
      would wake it. Wait first, and lock afterward.
      """,
    program: Program {
      threads: [thread("ann", bake), thread("bob", buy), thread("cy", buy)],
      variables: [Variable { name: "bread", initial: 1 }],
      locks: ["shelf", "door"],
      semaphores: [Semaphore { name: "baked", permits: 1 }, Semaphore { name: "bell" }],
      promises: [
        Promise { timing: :always, terms: [bread], relation: :at_least, bound: 0 },
        Promise { timing: :at_end, terms: [bread], relation: :equals, bound: 0 },
      ],
    },
  }
}

fn dinner() -> Puzzle {
  meals = 0
  names = ["ann", "bob", "cy", "dee", "eve"]
  philosophers = List.filled_by(names.size, left => {
    right = (left + 1) % names.size
    thread(names[left], [
      :sync(:lock(left)),
      :sync(:lock(right)),
      :read(meals),
      :write(meals, :register_plus(1)),
      :sync(:unlock(right)),
      :sync(:unlock(left)),
    ])
  })

  Puzzle {
    name: "dinner",
    title: "The dining philosophers",
    story: """
      Five philosophers sit at a round table, with a fork between each pair. Each
      picks up two forks, eats, and adds a meal to the bill. There are two bugs.
      """,
    attack_hint: "Let everyone pick up one fork. Or let two who aren't neighbors eat at once.",
    repair_hint: "With four chairs there's no cycle. The bill needs protecting too.",
    lesson: """
      Mending the bug that you saw doesn't mend the one that you didn't, and a
      search that stops early can miss it. Only a whole search rules one out.
      """,
    program: Program {
      threads: philosophers,
      variables: [Variable { name: "meals" }],
      locks: ["fork1", "fork2", "fork3", "fork4", "fork5", "bill"],
      semaphores: [Semaphore { name: "chairs", permits: 4 }],
      promises: [Promise { timing: :at_end, terms: [meals], relation: :equals, bound: 5 }],
    },
  }
}
