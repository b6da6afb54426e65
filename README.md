# Play the Unkind Scheduler

A TCP dialogue that teaches race conditions by having students cause them. You're shown a few short threads and a promise, and you choose which thread runs next until the promise breaks or the threads deadlock. That unlocks repair mode, where you insert locks and semaphores. Then the server takes over as the scheduler, and tries to break your version. That version also fails if a thread unlocks a lock that it doesn't hold, or finishes while it holds one. There are eight puzzles, from a lost update to the dining philosophers, and a teacher can add their own.

## Running it

    stet build
    tmp/main --listen 127.0.0.1:9000

Connect with any line-based client, such as `nc 127.0.0.1 9000`. `help` lists the commands. To play the first puzzle through, type these lines:

| Type | What happens |
|-|-|
| `step ann bob ann bob` | Both threads read 0 and write 1. `PROMISE BROKEN`, and repair is unlocked. |
| `wrap ann 1 2 m` | ann now holds the lock m over lines 1 and 2. |
| `defend` | `BROKEN`, with a schedule, since bob ignores the lock. |
| `step ann ann bob ann ann bob` | You replay that schedule, and get the same failure. |
| `wrap bob 1 2 m` | bob takes the lock too. |
| `defend 5` | `UNFINISHED`, since there are more than 5 states. |
| `defend` | `CORRECT`, after all 17 reachable states. |

Commands are lines of text. Every reply ends with a prompt, such as `counter/break> ` or `counter/repair> `, apart from the goodbye.

**For teachers:** all searches share one queue, with no quota, so anyone who can connect can slow the class's searches. Listen on an address that only your class can reach.

## Setting your own puzzles
Put all of your puzzles, from 1 to 50, in one text file. They follow the eight, numbered from 9:

    tmp/main --listen 127.0.0.1:9000 --puzzles class.txt

If `--puzzles` or `--listen` is given twice, the server names it on standard error, and exits with 2 without listening.

This is a whole file. Students play it with `play till` or `play 9`.

    puzzle: till
    title: Two clerks, one till
    story: Each clerk adds 5.
    attack hint: Let both look first.
    repair hint: Take turns.
    lesson: Guard read and write together.
    variable: cash = 20
    lock: m
    semaphore: ready = 0
    promise: at the end, cash is 30
    thread: clerk1
      + lock m
      r = read cash
      write cash = r + 5
      + unlock m
    thread: clerk2
      + lock m
      r = read cash
      write cash = r + 5
      + unlock m

The lines marked `+` are your answer, which shows the server that the puzzle can be won. They may only lock, unlock, wait or signal. Students get the puzzle without them, and any correct repair wins, if it keeps to the puzzle's limit on holds. Indentation, blank lines, lines that begin with `#` and Windows line ends are ignored. So are byte order marks at the very start of a line, so you can join files that each begin with one.

Between `puzzle:` and the first `thread:`, these headings come in any order. Only the title is required.

| Heading | How many | What it gives |
|-|-|-|
| `title: TEXT` | 1 | The puzzle's title in `list`, of at most 200 characters |
| `story: TEXT` | any | A line of the story above the board |
| `attack hint: TEXT`, `repair hint: TEXT` | any | A line of what `hint` says before the puzzle is broken, and after |
| `lesson: TEXT` | any | A line of what's shown for a correct repair |
| `variable: NAME = N` | up to 4 | A shared variable and its starting value |
| `lock: NAME` | up to 8 | A lock, for the threads or for a repair |
| `semaphore: NAME = N` | up to 2 | A semaphore and its starting permits, from 0 to 50 |
| `promise: always, a + b is at most N` | up to 4 | `always,` or `at the end,`, then one to four variables joined by `+`, then `is N`, `is at most N` or `is at least N` |
| `longest hold: N` | up to 1 | How many of the puzzle's lines an added lock may cover, from 1 to 40. See below |

A title's characters are counted as Unicode code points, without the spaces around it. Stories, hints and lessons may be of any length.

Then come two to five threads. Each has at least one unmarked line, and at most 40 in all.

| Line | What it does |
|-|-|
| `r = read x` | Copies x into the thread's register, r |
| `write x = 7`, `write x = r`, `write x = r + 7`, `write x = r - 7` | Stores a value in x |
| `if r > 0: write x = r - 1` | Does any of those writes, but only if r is above 0 |
| `wait until x is 7` | Blocks until x has that value |
| `lock m`, `unlock m` | Takes a lock, or lets it go |
| `wait s`, `signal s` | Takes one of a semaphore's permits, or adds one |

Numbers run from -300 to 300. A name is up to 12 lower-case letters, digits and underscores, and begins with a letter. No two puzzles share one, the eight included, nor do two things within a puzzle. A thread can't be called `free`, or have a command's name. Students can type just a thread's first letter if no other thread begins with it.

If it can't accept the file, the server prints the first problem on standard error, and exits with 1 without listening:

    class.txt, line 13: This puzzle has no variable called 'money'.

Once the whole file reads well, each puzzle is tried in order. It's refused, at its `puzzle:` line, if it fails before anyone takes a step, if no schedule breaks it, if your answer has a hold that's over your limit, or if a schedule breaks your answer. In that last case you're given the failure and a shortest schedule, whose steps include the marked lines. It's refused as `UNFINISHED` if either search needs over 200,000 states, and fewer lines or threads will help.

### Ruling out one big lock
A lock around the whole of every thread wins many puzzles. To make students find the critical section, add a heading such as `longest hold: 2`. `play` and `show` then say:

    Limit: a lock that you add may cover at most 2 of the puzzle's lines.

A hold begins at a `lock` line that the student added. It ends at that thread's next `unlock` of the same lock, whoever wrote that line, or else at the thread's end. Its length is the number of the puzzle's own lines in between, so added lines don't count. If a hold is over the limit, `defend` doesn't search, and changes nothing. It names the one that begins first, in the first thread that has one:

    TOO LONG: ann holds m over 4 lines, and the limit is 2.

No edit or step is refused because of the limit, so a student can still try a long hold by hand. Your answer has to keep to the limit too, with its marked lines as the added ones. The eight puzzles have no limit.

The puzzle's own `lock` lines begin no hold, and nor does a `wait`. So if you list a semaphore, a student can use it as one big lock, whatever the limit. Each hold is measured by itself, so if you list two or more locks, a student may also get the effect of one big lock by taking each before letting go of the last.

## What's proved
These hold for any program, and not just the eight puzzles.

**Running threads**
- A run starts with the puzzle's values and permits, with every lock free and every register 0.
- A blocked thread is never stepped, and the reason that it's blocked is the real one. Until a run fails, any other thread with a line left can be stepped. A refused step changes nothing.
- A step does exactly what its read, write, wait, signal, lock or unlock says, and changes nothing else. An unlock is bad exactly when its thread doesn't hold the lock, and that thread gets the blame.
- A run fails exactly when there's a bad unlock, a broken promise, a finished thread that holds a lock, or a deadlock. If several apply, the failure is the first in that list.
- A lock can be left held only by the thread that has just run its last line. It's blamed for exactly the locks that it holds, in the board's order.
- No step of a run overflows a value, or panics in any other way, whatever the repair and the steps before it.
- Undo takes back just the last step, and restart takes back all of them. Neither changes the repair or the student's progress.

**The server's search**
- A counterexample is a legal schedule, it ends in the failure that the search names, and no shorter schedule fails. If that's a lock left held, the thread that takes the last step gets the blame.
- The search says "correct" only if no legal schedule leads to a failure, and its count is then exactly the number of reachable states. A puzzle counts as defended only while no schedule can break its current version.
- In a version that's called correct or counts as defended, no schedule lets a thread finish while it holds a lock.
- The search ends, and it says "unfinished" only if there are more reachable states than its budget.
- Once repair is unlocked, `defend` says `CORRECT:` only if no schedule breaks the student's version, and `BROKEN:` only if one does. Its only other verdicts are `TOO LONG:` and `UNFINISHED:`, and both leave the student's progress as it was.

**Repairs**
- Repair unlocks when, and only when, the student runs the original program into a failure.
- No repair changes the puzzle's own lines, their order, the threads' names, the starting values or the promises.
- An accepted edit makes just the change that was asked for, in that thread alone. It restarts the run, and takes back "defended".
- Once repair is unlocked, an edit is refused exactly when its line isn't there, it would remove one of the puzzle's own, or the thread would get too long. A refused edit changes nothing.
- No command changes any puzzle but the current one, and only `play` switches puzzles. Only `add`, `wrap`, `remove` and `clear` can change a repair or take back progress.

**The limit on holds**
- A version is never called correct, and never counts as defended, while one of its holds is over the limit. That limits each added lock by itself. It doesn't stop a student from running whole threads one at a time, with a semaphore or with several locks.
- Once repair is unlocked, `defend` says `TOO LONG:` exactly when a hold is over the limit, and then changes nothing. It picks the first such hold in the first thread that has one, and measures it correctly.
- If all holds are within the limit, a search that isn't called off gives the verdict that it would give with no limit.
- A student is held to the limit of the puzzle that they're playing, and no command changes it.

**A teacher's puzzles**
- An accepted puzzle hasn't failed at its start, and some legal schedule breaks it. Its answer only adds synchronization to it and keeps to its limit on holds, and a search with the largest budget calls that answer correct.
- When a puzzle is tried, it's refused only if it has failed at its start, no schedule breaks it, one breaks its answer, its answer has a hold over the limit, or the puzzle or its answer has over 200,000 states. The refusal is at that puzzle's line.
- Every puzzle of an accepted file is kept, in order, without its marked lines. Changing only those lines can't change the puzzle that's kept.

### Where the proofs stop
- They begin once a typed line has been turned into a step, an undo, an edit or a search. They end before the reply is worded, apart from the first word of a verdict.
- For a teacher's file, they begin once it has been read into puzzles, and end with the list of those that are kept. It's only tested that a file of good puzzles is accepted, and that each student then gets those puzzles' threads and promises.
- They cover calls that return. Outside a run's steps they don't rule out a panic, which would end that student's connection. Indexes and arithmetic are checked at run time, so nothing wraps.
- They don't say when a search is called off, which gives `UNFINISHED:`. The server does that if it's shutting down and can't wait. So it's only tested that a good repair really gets `CORRECT:`, and a bad one `BROKEN:`.
- They take a puzzle's promises as given, and don't say that those fit its story.

## What's only tested
- Reading commands, looking up names, choosing the right action for each command, and wording replies, including the numbers and the schedule in a verdict, the names in a `LOCK LEFT HELD` line, and the names and numbers in a `Limit` or `TOO LONG` line. Random dialogues on every puzzle are checked against a plain model that shares no logic with the server. For random repairs, the printed counterexample is also pasted back, and has to give the printed failure.
- That the claims describe the game that was meant. The search is compared with the same plain model, on random programs of up to five threads, with every kind of promise.
- That holds are measured as was meant. Random repairs of a puzzle with a limit are checked against the plain model, and each reply but `TOO LONG` has to be the one that's given without the limit.
- That each of the eight puzzles can be broken, and can be repaired within the largest budget, that its names can't be confused, and that no correct repair lets one go below zero.
- Reading the command line, and refusing an option that's given twice.
- Reading a teacher's file, which problem is named first, and how it's worded. Random puzzles are accepted or refused as the plain model says, and each that's accepted is won by typing its attack and its answer. Random files give the same puzzles or the same refusal with byte order marks at the starts of their lines. The till's dialogue is the same, byte for byte, under two answers.
- That boards fit in 80 columns, and that the largest puzzles, the longest titles and a very long lesson don't cost a student their connection (test/own_puzzles.py). Each line of a file is also made very long in turn, and no reply in a random dialogue may need room for it twice.
- That students can't change one another's games, that the server stays responsive while 40 of them run the largest search, and that no reply waits for a search that was pasted after it (test/classroom.py). Searches do wait in line for one another.

## The files in src/
| File | What it has |
|-|-|
| program, machine | The threads' instructions, and what one step does |
| bounds | The lemma that no run overflows |
| search, search_proof | The server's bounded search, and the lemmas for its claims |
| run, repair, game | A student's schedule, edits and progress on one puzzle |
| holds | Measuring a repair's holds against a teacher's limit |
| puzzles | The eight puzzles. To add one, also give it a row in `Solution`, in solutions.tests |
| puzzle_file, notation | Reading a teacher's file, and the names, promises and lines in it |
| trial | Trying a teacher's puzzles, and taking out their answers |
| command, session, view | The dialogue |
| main, talk | The listener and each connection |
| plain.tests, plain_game.tests | The plain models of the threads and of the dialogue |
| samples.tests | Teachers' files for the tests |
