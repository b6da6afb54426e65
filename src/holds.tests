import ./notation
import ./program { Semaphore, Thread, Variable }

// Each thread is written as in a teacher's file, with "; " between its lines and "look" for a read.
fn written(threads: [Str]) -> Program {
  declared = Program {
    threads: [],
    variables: [Variable { name: "x" }],
    locks: ["m", "n"],
    semaphores: [Semaphore { name: "s" }],
    promises: [],
  }

  Program {
    ..declared,
    threads: threads.map(code => {
      texts = code.replace("look", "r = read x")
      Thread {
        name: "t",
        lines: texts.split(';').map(text => notation.line(text.trim(), declared)),
      }
    }),
  }
}

test "a hold's length is the puzzle's own lines up to the next unlock, or to the thread's end" {
  (code, length) = each(
    ("look; + lock m; look; look; + unlock m; look", 2),
    ("+ lock m; look; look; unlock m; look", 2),
    ("+ lock m; look; look; + unlock m; look; unlock m", 2),
    ("+ unlock m; look; + lock m; look; look; look", 3),
    ("+ lock m; look; + unlock n; look; + signal s; + wait s; + unlock m", 2),
    ("+ lock m; lock n; unlock n; signal s; wait s; wait until x is 0; + unlock m", 5),
    ("+ lock m; look; + lock m; look; + unlock m", 2),
    ("+ lock m; lock m; look; unlock m; + unlock m", 2),
    ("+ lock m; look; + unlock m; + lock m; look; look; + unlock m", 2),
  )
  expect first_too_long(written([code]), length - 1)?.length == length
  expect first_too_long(written([code]), length) is none
  expect first_too_long(written([code]), none) is none
}

test "only a lock that was added begins a hold, and it doesn't run on into the next thread" {
  code = each(
    "lock m; look; look; + unlock m",
    "+ wait s; look; look; + signal s",
    "+ lock m; look; unlock m; lock m; look; look; + unlock m",
    "look; look; + lock m",
  )
  expect first_too_long(written([code, "look; look"]), 1) is none
}

test "of several long holds, the one that begins first in the first thread is named" {
  short = "+ lock m; look; + unlock m"
  overlapping = "{short}; + lock n; + lock m; look; look; + unlock m; look; + unlock n"
  longest = "+ lock m; look; look; look; look"
  expect first_too_long(written([short, overlapping, longest]), 1)
    == LongHold { thread: 1, start: 3, lock: 1, length: 3, limit: 1 }
  expect first_too_long(written(["+ lock m; look; look; + unlock m; {longest}"]), 1)?.length == 2
}
