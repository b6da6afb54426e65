// The edits that a student may make to a program.
import ./program { Line, LockId, Program, Sync, ThreadId, max_lines }

// Line numbers start at 1, as they do on the board. They come from the student, unchecked.
pub type Edit =
  | add(number: Int, sync: Sync)  // The new line gets this number.
  | wrap(first: Int, last: Int, lock: LockId)
  | remove(number: Int)

pub type EditRefusal = no_such_line | not_added | thread_full

// The two programs differ only in their added lines.
pub spec fn is_repair_of(draft: Program, original: Program) -> Bool {
  draft.promises == original.promises
    and draft.variables == original.variables
    and draft.locks == original.locks
    and draft.semaphores == original.semaphores
    and draft.threads.size == original.threads.size
    and every id, thread in draft.threads {
      thread.name == original.threads[id].name
        and given_lines(thread.lines) == given_lines(original.threads[id].lines)
    }
}

spec fn given_lines(lines: [Line]) -> [Line] { lines.filter(line => line is :given(_)) }

// The draft has the edit that was asked for, in that thread and no other.
pub spec fn is_edit_of(draft: Program, program: Program, thread: ThreadId, change: Edit) -> Bool {
  draft.threads.size == program.threads.size and every id, before in program.threads {
    if id == thread {
      has_edit(draft.threads[id].lines, before.lines, change)
    } else {
      draft.threads[id] == before
    }
  }
}

spec fn has_edit(after: [Line], before: [Line], change: Edit) -> Bool {
  refusal_of(before, change) is none
    and after == match change {
      :add(number, sync) => before[..number - 1] + [Line.added(sync)] + before[number - 1..]
      :wrap(first, last, lock) => {
        before[..first - 1]
          + [Line.added(:lock(lock))]
          + before[first - 1..last]
          + [Line.added(:unlock(lock))]
          + before[last..]
      }
      :remove(number) => before.without(number - 1)
    }
}

// Why an edit of these lines has to be refused, or none if it has to be accepted.
pub spec fn refusal_of(lines: [Line], change: Edit) -> EditRefusal? {
  (is_on_board, growth) = match change {
    :add(number, _) => (0 < number <= lines.size + 1, 1)
    :wrap(first, last, _) => (0 < first <= last <= lines.size, 2)
    :remove(number) => (0 < number <= lines.size, -1)
  }

  if not is_on_board { return :no_such_line }
  if change is :remove(number) and lines.get(number - 1) is not some(:added(_)) {
    return :not_added
  }

  if lines.size + growth > max_lines { :thread_full } else { none }
}

pub fn edited(program: Program, thread: ThreadId, change: Edit) -> Program fails EditRefusal {
  claim if succeeds {
    is_repair_of(result, program) and is_edit_of(result, program, thread, change)
  }

  claim if fails reason { refusal_of(program.threads[thread].lines, change) == reason }

  var draft = copy program  // A refused edit has to leave the caller with the program.
  draft.threads[thread].lines = edited_lines(program.threads[thread].lines, change)
  draft
}

fn edited_lines(before: [Line], change: Edit) -> List<Line> fails EditRefusal {
  claim if succeeds { given_lines(result) == given_lines(before) }
  claim if succeeds { has_edit(result, before, change) }

  var lines = copy before
  match change {
    :add(number, sync) => {
      if not (1 <= number <= lines.size + 1) { fail EditRefusal.no_such_line }
      insert_sync(edit lines, number - 1, sync)
    }
    :wrap(first, last, lock) => {
      if not (1 <= first <= last <= lines.size) { fail EditRefusal.no_such_line }
      insert_sync(edit lines, last, :unlock(lock))
      insert_sync(edit lines, first - 1, :lock(lock))
    }
    :remove(number) => {
      if not (1 <= number <= lines.size) { fail EditRefusal.no_such_line }
      if lines[number - 1] is :given(_) { fail EditRefusal.not_added }
      _ = lines.remove(number - 1)
    }
  }

  if lines.size > max_lines { fail EditRefusal.thread_full }
  lines
}

fn insert_sync(edit lines: List<Line>, at: Size, sync: Sync) {
  claim given_lines(lines) == given_lines(old lines)

  lines.insert(at, :added(sync))
}
