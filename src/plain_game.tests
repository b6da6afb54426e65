// A plain model of one puzzle's dialogue, by the rules in README.md and NOTES.md. It's given each
// line that a student typed and the reply that they got, and checks the reply's facts against its
// own.
import ./plain { World }
import ./program { Line, Program, Sync, ThreadId }

pub data PlainGame {
  original: Program,
  program: Program,
  longest_hold: Int?,
  schedule: List<ThreadId> = [],
  is_broken: Bool = false,
  is_defended: Bool = false,
}

pub fn PlainGame.new(original: Program, longest_hold: Int? = none) -> PlainGame {
  PlainGame { original, program: original, longest_hold }
}

pub fn PlainGame.check(edit self, line: Str, reply: Str) {
  words = line.words().map(word => copy word)
  if words[0] is "add" | "wrap" | "remove" | "clear" | "defend" and not @is_broken {
    expect reply.starts_with("Break the program first.")
    return
  }

  shows_board = match words {
    ["step", ..] => @step(words[1..], reply)
    ["undo"] => @schedule.pop() is not none
    ["restart"] => {
      @schedule = []
      true
    }
    ["defend", budget] => {
      @defend(number(budget), reply)
      false
    }
    ["play", _] => true
    else => @repair(words)
  }

  if shows_board { @expect_shown(@world(@schedule), reply) }
  if words[0] != "defend" {
    expect reply.contains(" (r = ") == shows_board
    expect reply.contains("\nVariables:") == (shows_board and not @program.variables.is_empty())
  }

  if @program.promises.is_empty() { expect not reply.lower_ascii().contains("promise") }
}

fn number(word: Str) -> Int { word.to_int() else panic("the tests type whole numbers") }

fn PlainGame.thread_id(self, word: Str) -> ThreadId? {
  for id, thread in @program.threads {
    others = @program.threads.filter(other => other.name != thread.name)
    is_own_letter = word.size == 1
      and thread.name.starts_with(word)
      and not others.any(other => other.name.starts_with(word))
    if thread.name == word or is_own_letter { return id }
  }

  none
}

fn PlainGame.world(self, schedule: [ThreadId]) -> World {
  plain.replayed(@program, schedule) else panic("that schedule isn't legal")
}

// Returns whether any step was taken.
fn PlainGame.step(edit self, names: [Text], reply: Str) -> Bool {
  ids = names.filter_map(name => @thread_id(name))
  expect reply.starts_with("There's no such thread.") == (ids.size < names.size)
  if ids.size < names.size { return false }

  var taken = 0
  for id in ids {
    longer = @schedule + [id]
    world = plain.replayed(@program, longer) else break
    if plain.failure(@program, world) is not none { @is_broken = true }
    @schedule = longer
    taken += 1
  }

  expect reply.contains("Refused: ") == (taken < names.size)
  taken > 0
}

// Returns whether the edit has to be accepted.
fn PlainGame.repair(edit self, words: [Text]) -> Bool {
  if words == ["clear"] {
    @program = @original
  } else {
    id = @thread_id(words[1]) else return false
    lines = @edited(@program.threads[id].lines, words) else return false
    if lines.size > 40 { return false }
    @program.threads[id].lines = lines
  }

  @schedule = []
  @is_defended = false
  true
}

fn PlainGame.edited(self, lines: [Line], words: [Text]) -> List<Line>? {
  at = number(words[2]) - 1
  (head, tail) = (copy try lines.slice(0, at), copy lines[at..])
  match words {
    ["add", _, _, verb, name] => head + [Line.added(try @sync(verb, name))] + tail
    ["wrap", _, _, last, name] if at < number(last) <= lines.size => {
      (lock, unlock) = (Line.added(try @sync("lock", name)), Line.added(try @sync("unlock", name)))
      head + [lock] + lines[at..number(last)] + [unlock] + lines[number(last)..]
    }
    ["remove", _, _] if tail.first() is some(:added(_)) => head + tail[1..]
    else => none
  }
}

fn PlainGame.sync(self, verb: Str, name: Str) -> Sync? {
  semaphore = @program.semaphores.find_where(each => each.name == name)
  match verb {
    "lock" => :lock(try @program.locks.find(name))
    "unlock" => :unlock(try @program.locks.find(name))
    "wait" => :wait(try semaphore)
    else => :signal(try semaphore)
  }
}

fn PlainGame.defend(edit self, budget: Int, reply: Str) {
  if plain.too_long(@program, @longest_hold) is some(refusal) {
    expect reply == refusal
    return
  }

  @schedule = []
  census = plain.census(@program, budget)
  if reply.starts_with("BROKEN: ") {
    (_, names) = reply.cut_text("See for yourself: step ")
    schedule = (names else "").words().map(name => @thread_id(name) else panic("no such thread"))
    expect schedule.size == census.shortest_failure
    expect plain.failure(@program, @world(schedule)) is not none
    @expect_shown(@world(schedule), reply)
  } else if census.states > budget {
    expect reply.starts_with("UNFINISHED: I stopped at my budget of {budget.with_commas()} state")
  } else {
    expect census.shortest_failure is none
    expect reply.starts_with("CORRECT: I checked all {census.states.with_commas()} reachable")
    @is_defended = true
  }
}

// What follows a label on the first line that has it.
fn field(reply: Str, label: Str) -> Str? {
  line = try reply.lines().first_where(line => line.starts_with(label))
  line[label.size..].trim()
}

fn PlainGame.expect_shown(self, world: World, reply: Str) {
  var values = List<Text>(), ready = List<Text>()
  for id, variable in @program.variables { values.push("{variable.name} = {world.values[id]}") }
  expect (field(reply, "Variables:") else "") == values.join(", ")

  for id, semaphore in @program.semaphores {
    expect reply.contains(" {semaphore.name} = {world.permits[id]}")
  }

  for id, lock in @program.locks {
    holder = world.holders[id].map(thread => @program.threads[thread].name) else "free"
    expect reply.contains(" {lock} ({holder})")
  }

  failure = plain.failure(@program, world)
  for id, thread in @program.threads {
    if failure is none and plain.stepped(@program, world, id) is not none {
      ready.push(thread.name)
    }
  }

  expect (field(reply, "Can run:") else "") == ready.join(", ")
  is_kind = failure is none and ready.is_empty()
  expect reply.contains("The promise held") == (is_kind and not @program.promises.is_empty())
  expect reply.contains("Nothing failed") == (is_kind and @program.promises.is_empty())
  expect reply.contains("DEADLOCK: ") == (failure is some(:deadlock))
  expect reply.contains("PROMISE BROKEN: ") == (failure is some(:broken_promise))
  expect reply.contains("BAD UNLOCK: ") == (failure is some(:bad_unlock))
  if world.culprit is some(id) {
    expect reply.contains("UNLOCK: {@program.threads[id].name} ")
  }

  expect reply.contains("LOCK LEFT HELD: ") == (failure is some(:lock_left_held))
  for id, thread in @program.threads {
    locks = plain.locks_left(@program, world, id)
    if failure is some(:lock_left_held) and not locks.is_empty() {
      expect field(reply, "LOCK LEFT HELD:") == "{thread.name} finished holding {locks.join(", ")}."
    }
  }

  if field(reply, "PROMISE BROKEN:") is some(text) {
    promise = plain.broken_promises(@program, world)[0]
    expect text.contains(" is {promise.terms.sum(id => world.values[id])}, and should be")
    expect text.ends_with(" {promise.bound}.")
  }
}
