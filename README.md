# Play the Unkind Scheduler

A TCP dialogue that teaches race conditions by having students cause them. You're shown a few short threads and a promise, and you choose which thread runs next until the promise breaks or the threads deadlock. That unlocks repair mode, where you insert locks and semaphores. Then the server takes over as the scheduler, and tries to break your version. That version also fails if a thread unlocks a lock that it doesn't hold, or finishes while it holds one. There are eight puzzles, from a lost update to the dining philosophers.

## Running it

    stet build
    tmp/main --listen 127.0.0.1:9000

Connect with any line-based client, such as `nc 127.0.0.1 9000`. `help` lists the commands. To play the first puzzle through, type these lines:

| Type | What happens |
|-|-|
| `step ann bob ann bob` | Both threads read 0 and write 1. `PROMISE BROKEN`, and repair is unlocked. |
| `wrap ann 1 2 m` | ann now holds the lock m over lines 1 and 2. |
| `defend` | `BROKEN`, with a schedule, since bob ignores the lock. |
| `step ann ann bob ann ann bob` | You replay that schedule, and get the same failure. |
| `wrap bob 1 2 m` | bob takes the lock too. |
| `defend 5` | `UNFINISHED`, since there are more than 5 states. |
| `defend` | `CORRECT`, after all 17 reachable states. |

Commands are lines of text. Every reply ends with a prompt, such as `counter/break> ` or `counter/repair> `, apart from the goodbye.

**For teachers:** all searches share one queue, with no quota, so anyone who can connect can slow the class's searches. Listen on an address that only your class can reach.

## What's proved
These hold for any program, and not just the eight puzzles.

**Running threads**
- A run starts with the puzzle's values and permits, with every lock free and every register 0.
- A blocked thread is never stepped, and until a run fails, a game accepts the step of any other thread with a line left. A refused step changes nothing, and the obstacle that's found for a thread is the real one.
- A step does exactly what its read, write, wait, signal, lock or unlock says, and changes nothing else. An unlock is bad exactly when its thread doesn't hold the lock, and that thread is the one recorded.
- A state is called a failure exactly when it follows a bad unlock, breaks a promise, has a finished thread that holds a lock, or is a deadlock. The first of those that applies is the one that's found.
- A lock can be left held only by the thread that has just run its last line. The locks that are found for a thread are exactly those that it holds, in the program's order.
- Undo takes back just the last step, and restart takes back all of them. Neither changes the repair or the student's progress.

**The server's search**
- A counterexample is a legal schedule, it ends in the failure that the search names, and no shorter schedule fails. If that's a lock left held, the thread that's found to blame is the one that takes the last step.
- The search says "correct" only if no legal schedule leads to a failure, and its count is then exactly the number of reachable states. A puzzle counts as defended only while no schedule can break its current version.
- In a version that's called correct or counts as defended, no schedule lets a thread finish while it holds a lock.
- The search ends, and it says "unfinished" only if there are more reachable states than its budget.
- Once repair is unlocked, the reply to `defend` begins with `CORRECT:` only if no schedule breaks the student's version, with `BROKEN:` only if one does, and otherwise with `UNFINISHED:`, which leaves their progress as it was. That includes a search that's called off.

**Repairs**
- Repair unlocks when, and only when, the student runs the original program into a failure.
- No repair changes the puzzle's own lines, their order, the threads' names, the starting values or the promises.
- An accepted edit is the one that the game was given, in that thread alone. It restarts the run, and takes back "defended".
- Once repair is unlocked, an edit is refused exactly when its line isn't there, it would remove one of the puzzle's own, or the thread would get too long. A refused edit changes nothing.
- No command changes any puzzle but the current one, and only `play` switches puzzles. Only `add`, `wrap`, `remove` and `clear` can change a repair or take back progress.

### Where the proofs stop
- They begin once a typed line has been turned into a step, an undo, an edit or a search. They end before the reply is worded, apart from the first word of a verdict.
- They cover calls that return, and assume that a step does. They don't rule out a panic, which would end that student's connection. Indexes and arithmetic are checked at run time, so a value that went past 16 bits would panic, and not wrap.
- They don't say when a search is called off. The server does that if it's shutting down and can't wait.
- They take a puzzle's promises as given, and don't say that those fit its story.

## What's only tested
- Reading commands, looking up names, choosing the right action for each command, and wording replies, including the numbers and the schedule in a verdict, and the names in a `LOCK LEFT HELD` line. Random dialogues on every puzzle are checked against a plain model that shares no logic with the server. For random repairs, the printed counterexample is also pasted back, and has to give the printed failure.
- That the claims describe the game that was meant. The search is compared with the same plain model, on random programs of up to five threads, with every kind of promise.
- That each puzzle can be broken, and can be repaired within the largest budget, that its names can't be confused, that its values can't overflow, and that no correct repair lets one go below zero.
- That students can't change one another's games, that the server stays responsive while 40 of them run the largest search, and that no reply waits for a search that was pasted after it (test/classroom.py). Searches do wait in line for one another.

## The files in src/
| File | What it has |
|-|-|
| program, machine | The threads' instructions, and what one step does |
| search, search_proof | The server's bounded search, and the lemmas for its claims |
| run, repair, game | A student's schedule, edits and progress on one puzzle |
| puzzles | The puzzles. To add one, also give it a row in `Solution`, in session.tests |
| command, session, view | The dialogue |
| main, talk | The listener and each connection |
| plain.tests, plain_game.tests | The plain models of the threads and of the dialogue |
