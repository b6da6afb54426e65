// A teacher's limit on how many of a puzzle's lines an added lock may cover. A hold runs from an
// added `lock` to that thread's next `unlock` of the same lock, or else to the thread's end.
import ./program { Line, LockId, Program, ThreadId, max_lines }

pub type HoldLimit = Int where 1 <= it <= max_lines

// A hold that's over the limit. `start` is the position of its `lock` among the thread's lines.
pub data LongHold { thread: ThreadId, start: Size, lock: LockId, length: Size, limit: HoldLimit }

// The hold over the limit that begins first, in the first thread that has one.
pub fn first_too_long(program: Program, longest_hold: HoldLimit?) -> LongHold? {
  claim (result is none) == keeps_limit(program, longest_hold)
  claim if result is some(hold) { is_first_too_long(hold, program, longest_hold) }
  claim if result is none { has_no_big_lock(program, longest_hold) }

  limit = try longest_hold
  for thread, code in program.threads {
    for start, line in code.lines {
      :added(:lock(lock)) = line else continue
      length = hold_length(code.lines[start + 1..], lock)
      if length > limit { return LongHold { thread, start, lock, length, limit } }
    }
  }

  none
}

// `rest` is all of a thread's lines after the one that takes the lock.
fn hold_length(rest: [Line], lock: LockId) -> Size {
  claim result == lines_covered(rest, lock)

  end = rest.find_where(line => line.instruction() == :sync(:unlock(lock))) else rest.size
  rest[..end].count(line => line is :given(_))
}

// The rest of this file defines the words that claims use. It's kept apart from the code above, so
// that one slip can't change both.

spec fn unlocks(line: Line, lock: LockId) -> Bool {
  match line {
    :given(:sync(:unlock(released))) | :added(:unlock(released)) => released == lock
    else => false
  }
}

// How many of the puzzle's own lines come before the first unlock of this lock.
spec fn lines_covered(lines: [Line], lock: LockId) -> Int {
  line = lines.first() else return 0
  if unlocks(line, lock) { return 0 }
  lines_covered(lines[1..], lock) + if line is :given(_) { 1 } else { 0 }
}

spec fn begins_long_hold(lines: [Line], start: Int, limit: Int) -> Bool {
  lines.get(start) is some(:added(:lock(lock))) and lines_covered(lines[start + 1..], lock) > limit
}

spec fn has_long_hold(lines: [Line], limit: Int) -> Bool {
  any start in 0..lines.size { begins_long_hold(lines, start, limit) }
}

pub spec fn keeps_limit(program: Program, longest_hold: HoldLimit?) -> Bool {
  limit = longest_hold else return true
  every thread in program.threads { not has_long_hold(thread.lines, limit) }
}

// The hold is real, it's over the limit, and no other that is begins before it.
pub spec fn is_first_too_long(hold: LongHold, program: Program, longest_hold: HoldLimit?) -> Bool {
  thread = program.threads.get(hold.thread) else return false
  longest_hold == hold.limit
    and thread.lines.get(hold.start) == :added(:lock(hold.lock))
    and hold.length == lines_covered(thread.lines[hold.start + 1..], hold.lock)
    and hold.length > hold.limit
    and (every start in 0..hold.start { not begins_long_hold(thread.lines, start, hold.limit) })
    and every id in 0..hold.thread { not has_long_hold(program.threads[id].lines, hold.limit) }
}

// What a teacher wants to rule out: an added lock, and then more of the puzzle's lines than the
// limit with no unlock among them. This doesn't go by how a hold is measured, so a slip there can't
// weaken it.
pub spec fn has_no_big_lock(program: Program, longest_hold: HoldLimit?) -> Bool {
  limit = longest_hold else return true
  every thread in program.threads {
    every start, line in thread.lines {
      every end in start + 1..=thread.lines.size {
        stretch = thread.lines[start + 1..end]
        if line is :added(:lock(lock)) and stretch.count(each => each is :given(_)) > limit {
          stretch.has(:added(:unlock(lock))) or stretch.has(:given(:sync(:unlock(lock))))
        }
      }
    }
  }
}
