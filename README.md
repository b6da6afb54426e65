# Play the Unkind Scheduler

A TCP dialogue that teaches race conditions by having students cause them. You're shown a few short threads and a promise, and you choose which thread runs next until the promise breaks or the threads deadlock. That unlocks repair mode, where you insert locks and semaphores. Then the server takes over as the scheduler, and tries to break your version. There are eight puzzles, from a lost update to the dining philosophers.

## Running it

    stet build
    tmp/main --listen 127.0.0.1:9000

Connect with any line-based client, such as `nc 127.0.0.1 9000`. `help` lists the commands. To play the first puzzle through, type these lines:

| Type | What happens |
|-|-|
| `step ann bob ann bob` | Both threads read 0 and write 1. `PROMISE BROKEN`, and repair is unlocked. |
| `wrap ann 1 2 m` | ann now holds the lock m over lines 1 and 2. |
| `defend` | `BROKEN`, with a schedule, since bob ignores the lock. |
| `step ann ann bob ann ann bob` | You replay that schedule, and get the same failure. |
| `wrap bob 1 2 m` | bob takes the lock too. |
| `defend 5` | `UNFINISHED`, since there are more than 5 states. |
| `defend` | `CORRECT`, after all 17 reachable states. |

Commands are lines of text. Every reply ends with a prompt, such as `counter/break> ` or `counter/repair> `, apart from the goodbye.

## What's proved
These hold for any program, and not just the eight puzzles.
- A blocked thread is never stepped, and until a run fails, any other thread with a line left can be. Passing a lock takes it, passing a semaphore's wait uses a permit, and no thread's step takes a lock from another.
- A state is called a failure exactly when it's a deadlock, breaks the promise, or follows an unlock that was marked as bad.
- A counterexample from the search is a legal schedule, and ends in the failure that the search names.
- The search says "correct" only if no legal schedule leads to a failure, so a search that's cut short can't hide one behind that word. A puzzle counts as defended only while that's true of its current version.
- Repair unlocks when, and only when, the student runs the original program into a failure. No repair changes the puzzle's own lines, their order, the starting values or the promise.

The proofs cover calls that return. They don't rule out a panic, which would end that student's connection.

## What's only tested
- What reads, writes, signals and unlocks do, including which unlocks are bad, and the values that a run starts with.
- That the search gives up only when there are more states than its budget, counts states exactly, and finds a shortest counterexample. It's compared with a plain search of every schedule, on random programs.
- Reading commands and wording replies. For random repairs, the printed counterexample is pasted back, and has to give the printed failure.
- That each puzzle can be broken, and can be repaired within the largest budget.
- That students don't affect one another, and that the server stays responsive while 40 of them run the largest search (test/classroom.py).

## The files in src/
| File | What it has |
|-|-|
| program, machine | The threads' instructions, and what one step does |
| search | The server's bounded search |
| run, repair, game | A student's schedule, edits and progress on one puzzle |
| puzzles | The puzzles. To add one, also give it a row in `Solution`, in session.tests |
| command, session, view | The dialogue |
| main, talk | The listener and each connection |
