// A teacher's limit on how many of a puzzle's lines an added lock may cover. A hold runs from an
// added `lock` to that thread's next `unlock` of the same lock, or else to the thread's end.
import ./program { Line, LockId, Program, ThreadId, max_lines }

pub type HoldLimit = Int where 1 <= it <= max_lines

// A hold that's over the limit. `start` is the position of its `lock` among the thread's lines.
pub data LongHold { thread: ThreadId, start: Size, lock: LockId, length: Size, limit: HoldLimit }

// The hold over the limit that begins first, in the first thread that has one.
pub fn first_too_long(program: Program, longest_hold: HoldLimit?) -> LongHold? {
  limit = try longest_hold
  for thread, code in program.threads {
    for start, line in code.lines {
      :added(:lock(lock)) = line else continue
      length = hold_length(code.lines[start + 1..], lock)
      if length > limit { return LongHold { thread, start, lock, length, limit } }
    }
  }

  none
}

// `rest` is all of a thread's lines after the one that takes the lock.
fn hold_length(rest: [Line], lock: LockId) -> Size {
  end = rest.find_where(line => line.instruction() == :sync(:unlock(lock))) else rest.size
  rest[..end].count(line => line is :given(_))
}
