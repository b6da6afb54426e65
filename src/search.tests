import ./plain
import ./program { Instruction, Promise, Relation, Semaphore, Timing, Variable, thread }

fn counting(threads: [List<Instruction>], bound: i16) -> Program {
  Program {
    threads: threads.map(code => thread("t", code)),
    variables: [Variable { name: "x" }, Variable { name: "y" }],
    locks: ["m", "n"],
    semaphores: [Semaphore { name: "s" }],
    promises: [Promise { timing: :at_end, terms: [0], relation: :equals, bound }],
  }
}

const racy: List<Instruction> = [:read(0), :write(0, :register_plus(1))]

const locked: List<Instruction> = [
  :sync(:lock(0)),
  :read(0),
  :write(0, :register_plus(1)),
  :sync(:unlock(0)),
]

expect search(counting([racy, racy], 2), 100) == :broken([0, 1, 0, 1], :broken_promise)
expect search(counting([locked, racy], 2), 100) is :broken(_, :broken_promise)
expect search(counting([[:sync(:wait(0))]], 0), 1) == :broken([], :deadlock)
expect search(counting([], 0), 1) == :correct(1)

test "a budget of exactly the reachable states is enough, and one less is unfinished" {
  // The start, and then eight states for each of the two orders.
  program = counting([locked, locked], 2)
  expect search(program, max_budget) == :correct(17)
  expect search(program, 17) == :correct(17)
  expect search(program, 16) == :unfinished(16)
}

test "a failure that lies beyond the budget leaves the search unfinished" {
  expect search(counting([racy, racy], 2), 5) == :unfinished(5)
}

// What's seen by trying every whole schedule, with no budget and no merging of states.
type Walk { states: Set<State> = Set(), shortest_failure: Int? = none }

fn Walk.visit(edit self, program: Program, state: State, depth: Int) {
  @states.add(state)
  if failure(program, state) is not none {
    @shortest_failure = min(@shortest_failure else depth, depth)
  }

  for id in 0..max_threads {
    if step(program, state, id) is some(next) { @visit(program, next, depth + 1) }
  }
}

// With so few names and values, random threads often meet.
type Op =
  | read_x
  | add_x
  | take_x
  | set_y
  | await_y
  | lock_m
  | unlock_m
  | lock_n
  | unlock_n
  | wait
  | signal

type Ops = List<Op> where it.size <= 3
type SmallBudget = Int where 1 <= it <= 100

table instruction_of(op: Op) -> Instruction {
  :read_x   => :read(0)
  :add_x    => :write(0, :register_plus(1))
  :take_x   => :write_if_positive(0, :register_plus(-1))
  :set_y    => :write(1, :constant(1))
  :await_y  => :wait_until(1, 1)
  :lock_m   => :sync(:lock(0))
  :unlock_m => :sync(:unlock(0))
  :lock_n   => :sync(:lock(1))
  :unlock_n => :sync(:unlock(1))
  :wait     => :sync(:wait(0))
  :signal   => :sync(:signal(0))
}

test "agrees with trying every schedule" (threads: [Ops; 3], is_strict: Bool, budget: SmallBudget) {
  var program = counting(threads.map(ops => ops.map(op => instruction_of(op))), 1)
  if not is_strict { program.promises[0].relation = :at_most }
  var walk = Walk {}
  walk.visit(program, start(program), 0)

  verdict = search(program, max_budget)
  if walk.shortest_failure is some(steps) {
    expect verdict is :broken(schedule, _) and schedule.size == steps
  } else {
    expect verdict == :correct(walk.states.size)
  }

  // A smaller budget gives the same verdict, unless there really were more states than it allows.
  limited = search(program, budget)
  expect limited == verdict or (limited == :unfinished(budget) and walk.states.size > budget)
}

type Small = i16 where 0 <= it <= 2
type OpThreads = List<Ops> where it.size <= max_threads

// Everything about a random program but its threads.
data Setting {
  timing: Timing,
  relation: Relation,
  bound: Small,
  counts_y: Bool,
  second_promise: (Timing, Relation, Small)?,  // about y
  x: Small,
  permits: Small,
}

fn program_with(threads: [Ops], setting: Setting) -> Program {
  var program = counting(threads.map(ops => ops.map(op => instruction_of(op))), setting.bound)
  program.promises[0].timing = setting.timing
  program.promises[0].relation = setting.relation
  if setting.counts_y { program.promises[0].terms.push(1) }
  if setting.second_promise is some((timing, relation, bound)) {
    program.promises.push(Promise { timing, terms: [1], relation, bound })
  }

  program.variables[0].initial = setting.x
  program.semaphores[0].permits = u8(setting.permits)
  program
}

fn expect_model_agrees(program: Program, budget: Budget) {
  census = plain.census(program, budget)
  match search(program, budget) {
    :broken(schedule, kind) => {
      expect schedule.size == census.shortest_failure
      expect plain.replayed(program, schedule) is some(world)
        and plain.failure(program, world) == kind
    }
    :correct(states) => expect census == plain.Census { states } and states <= budget
    :unfinished(states) => expect states == budget and census.states > budget
  }
}

test "agrees with the plain model, for up to five threads and any kind of promise" (
  threads: OpThreads,
  setting: Setting,
  budget: SmallBudget,
) {
  program = program_with(threads, setting)
  expect_model_agrees(program, budget)
  expect_model_agrees(program, max_budget)
}

test "agrees with the plain model on a race between any two of five threads" {
  (first, second) = (each(0..max_threads), each(0..max_threads))
  threads = List.filled_by(max_threads, id => {
    if id == first or id == second { copy racy } else { [Instruction.read(1)] }
  })

  expect_model_agrees(counting(threads, if first == second { 1 } else { 2 }), max_budget)
}

test "a promise that's always due is broken by a value that doesn't last" {
  blip: List<Instruction> = [:write(0, :constant(1)), :write(0, :constant(0))]
  var program = counting([[], [], [], [], blip], 0)
  expect search(program, max_budget) == :correct(3)
  program.promises[0].timing = :always
  expect search(program, max_budget) == :broken([4], :broken_promise)
}
