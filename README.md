# Play the Unkind Scheduler

This server teaches operating systems students about race conditions by having them cause one. A student is shown a few short threads and a promise, and chooses which thread runs next until the promise breaks or the threads deadlock. That unlocks repair mode, where they insert locks and semaphores. Then the server takes over as the scheduler, and tries to break their version. That version also fails if a thread unlocks a lock that it doesn't hold, or finishes while it holds one.

There are eight puzzles, from a lost update to the dining philosophers, and a teacher can add their own.

## Running it
Build the server and start it, from the top of this project:

    stet build
    tmp/main --listen 127.0.0.1:9000

From another terminal, connect with any line-based TCP client, such as `nc 127.0.0.1 9000`. `help` lists the commands. To play the first puzzle through, type these lines:

| Type | What happens |
|-|-|
| `step ann bob ann bob` | Both threads read 0 and write 1. The reply says `PROMISE BROKEN`, and repair is unlocked. |
| `wrap ann 1 2 m` | ann now holds the lock m over lines 1 and 2. |
| `defend` | The server says `BROKEN` and gives a schedule, since bob ignores the lock. |
| `step ann ann bob ann ann bob` | You replay that schedule, and get the same failure. |
| `wrap bob 1 2 m` | bob takes the lock too. |
| `defend 5` | The server says `UNFINISHED`, since there are more states than its budget of 5. |
| `defend` | The server says `CORRECT`, after checking all 17 reachable states. |

Commands are lines of text. Every reply ends with a prompt, such as `counter/break> ` or `counter/repair> `, apart from the goodbye.

**For teachers:** all searches share one queue, with no quota, so anyone who can connect can slow the class's searches. Listen on an address that only your class can reach.

## Setting your own puzzles
Put all of your puzzles, from 1 to 50, in one text file. This is a whole file, which you can save as class.txt:

    puzzle: till
    title: Two clerks, one till
    story: Each clerk adds 5.
    attack hint: Let both look first.
    repair hint: Take turns.
    lesson: Guard read and write together.
    variable: cash = 20
    lock: m
    semaphore: ready = 0
    promise: at the end, cash is 30
    thread: clerk1
      + lock m
      r = read cash
      write cash = r + 5
      + unlock m
    thread: clerk2
      + lock m
      r = read cash
      write cash = r + 5
      + unlock m

Name the file when you start the server:

    tmp/main --listen 127.0.0.1:9000 --puzzles class.txt

Your puzzles follow the eight, numbered from 9, so students play this one with `play till` or `play 9`. If `--puzzles` or `--listen` is given twice, the server names it on standard error, and exits with 2 without listening.

The lines marked `+` are your answer, which shows the server that the puzzle can be won. They may only lock, unlock, wait or signal. Students get the puzzle without them, and any correct repair wins, if it keeps to the puzzle's limit on holds. Indentation, blank lines, lines that begin with `#` and Windows line ends are ignored. So are byte order marks at the very start of a line, so you can join files that each begin with one.

Between `puzzle:` and the first `thread:`, these headings come in any order. Only the title is required.

| Heading | How many | What it gives |
|-|-|-|
| `title: TEXT` | 1 | The puzzle's title in `list`, of at most 200 characters |
| `story: TEXT` | any | A line of the story above the board |
| `attack hint: TEXT`, `repair hint: TEXT` | any | A line of what `hint` says before the puzzle is broken, and after |
| `lesson: TEXT` | any | A line of what's shown for a correct repair |
| `variable: NAME = N` | up to 4 | A shared variable and its starting value |
| `lock: NAME` | up to 8 | A lock, for the threads or for a repair |
| `semaphore: NAME = N` | up to 2 | A semaphore and its starting permits, from 0 to 50 |
| `promise: always, a + b is at most N` | up to 4 | `always,` or `at the end,`, then one to four variables joined by `+`, then `is N`, `is at most N` or `is at least N` |
| `longest hold: N` | up to 1 | How many of the puzzle's lines an added lock may cover, from 1 to 40. See below |

A title's characters are counted as Unicode code points, without the spaces around it. Stories, hints and lessons may be of any length.

Then come two to five threads. Each has at least one unmarked line, and at most 40 in all.

| Line | What it does |
|-|-|
| `r = read x` | Copies x into the thread's register, r |
| `write x = 7`, `write x = r`, `write x = r + 7`, `write x = r - 7` | Stores a value in x |
| `if r > 0: write x = r - 1` | Does any of those writes, but only if r is above 0 |
| `wait until x is 7` | Blocks until x has that value |
| `lock m`, `unlock m` | Takes a lock, or lets it go |
| `wait s`, `signal s` | Takes one of a semaphore's permits, or adds one |

Numbers run from -300 to 300. A name is up to 12 lower-case letters, digits and underscores, and begins with a letter. No two puzzles share one, the eight included, nor do two things within a puzzle. A thread can't be called `free`, or have a command's name. Students can type just a thread's first letter if no other thread begins with it.

If it can't accept the file, the server prints the first problem on standard error, and exits with 1 without listening. If you change the first `r = read cash` above to `r = read money`, it prints:

    class.txt, line 13: This puzzle has no variable called 'money'.

Once the whole file reads well, each puzzle is tried in order. It's refused, at its `puzzle:` line, if it fails before anyone takes a step, if no schedule breaks it, if your answer has a hold that's over your limit, or if a schedule breaks your answer. In that last case you're given the failure and a shortest schedule, whose steps include the marked lines. It's refused as `UNFINISHED` if either search needs over 200,000 states, and fewer lines or threads will help.

### Ruling out one big lock
A lock around the whole of every thread wins many puzzles. To make students find the critical section, add a heading such as `longest hold: 2`. `play` and `show` then say:

    Limit: a lock that you add may cover at most 2 of the puzzle's lines.

A hold begins at a `lock` line that the student added. It ends at that thread's next `unlock` of the same lock, whoever wrote that line, or else at the thread's end. Its length is the number of the puzzle's own lines in between, so added lines don't count. If a hold is over the limit, `defend` doesn't search, and changes nothing. It names the one that begins first, in the first thread that has one. For a thread called ann that holds m over four lines, it says:

    TOO LONG: ann holds m over 4 lines, and the limit is 2.

No edit or step is refused because of the limit, so a student can still try a long hold by hand. Your answer has to keep to the limit too, with its marked lines as the added ones. The eight puzzles have no limit.

The puzzle's own `lock` lines begin no hold, and nor does a `wait`. So if you list a semaphore, a student can use it as one big lock, whatever the limit. Each hold is measured by itself, so if you list two or more locks, a student may also get the effect of one big lock by taking each before letting go of the last.

## What's proved
`stet prove` proves these for any puzzle, and not just the eight.

- **Threads run by the rules.** A blocked thread is never stepped, and until a run fails, any other thread with a line left can be. A step does just what its line says, and no step of a run overflows a value. A run fails exactly when there's a bad unlock, a broken promise, a lock left held or a deadlock.
- **A counterexample is real.** The search's schedule is legal, it ends in the failure that the search names, and no shorter schedule fails.
- **"Correct" means correct.** A version is called correct, or counts as defended, only if no schedule breaks it or lets a thread finish while it holds a lock. The search always ends, and calls itself unfinished only if there are more reachable states than its budget.
- **A repair only adds synchronization.** Repair unlocks when, and only when, the student runs the original program into a failure. An accepted edit makes just the change that was asked for, and takes back "defended". A refused edit changes nothing, and no command changes any puzzle but the current one.
- **The limit on holds is kept.** Once repair is unlocked, `defend` says `TOO LONG:` exactly when a hold is over the puzzle's limit, and such a version never counts as defended. Otherwise the limit doesn't change the search's verdict.
- **An accepted puzzle can be won.** Each of a teacher's puzzles starts out with no failure, and some schedule breaks it. Its answer keeps to its limit, and the largest budget is enough to call that answer correct. Every puzzle that's read from an accepted file is kept, and what's kept doesn't depend on its marked lines.

The proofs begin once a typed line has become a step or an edit, or a file has been read into puzzles. They end before a reply is worded, apart from the first word of a verdict. Outside a run's steps they don't rule out a panic, which would end that student's connection. Nor do they say that a puzzle's promises fit its story.

## What's only tested
`stet test --scripts` runs the tests, including the scripts in test/, which use the built server.

- **Reading commands and wording replies are only tested.** So are looking up names and choosing the action for each command. Random dialogues are checked against a plain model that shares no logic with the server, and so is the search. For random repairs, the printed counterexample is pasted back, and has to give the printed failure. Boards are tested to fit in 80 columns.
- **It's only tested that a good repair really gets `CORRECT:`, and a bad one `BROKEN:`.** The proofs allow the server to call off any search and say `UNFINISHED:`, which it does if it's shutting down and can't wait.
- **The eight puzzles are won by tests.** Each is broken by stepping, and then repaired within the largest budget.
- **Reading the command line and a teacher's file is only tested.** That includes which problem is named first, that a file of good puzzles is accepted, and that students then get those puzzles. Random puzzles are accepted or refused as the plain model says, and each that's accepted is won by typing its answer.
- **Connections, memory and load are only tested.** Students can't change one another's games, and the largest puzzles and very long texts don't cost them their connections. The server stays responsive while 40 students run the largest search, though their searches wait in line.

## The files
A module in src/ is a .stet file. Its tests are in the .tests file of the same name, if it has one.

| In src/ | What it has |
|-|-|
| program, machine | The threads' instructions, and what one step does |
| bounds | The lemma that no run overflows |
| search, search_proof | The server's bounded search, and the lemmas for its claims |
| run, repair, game | A student's schedule, edits and progress on one puzzle |
| holds | Measuring a repair's holds against a teacher's limit |
| puzzles | The eight puzzles. To add one, also give it a row in `Solution`, in solutions.tests |
| puzzle_file, notation | Reading a teacher's file, and the names, promises and lines in it |
| submission, trial | Parting a teacher's puzzle from its answer, and trying both |
| command, lookup, session | Reading a student's command, looking up its names, and carrying it out |
| view, view_replies | The wording of boards and verdicts, and of a session's other replies |
| main, talk | The listener and each connection |
| session.tests, solutions.tests | Example dialogues on the eight, and the `Student` that the other dialogues use too |
| teacher_dialogues.tests, limit_dialogues.tests | Example dialogues on teachers' puzzles, and on limits on holds |
| random_dialogues.tests | Dialogues of random commands |
| plain.tests, plain_game.tests | The plain models of the threads and of the dialogue |
| samples.tests | Teachers' files for the tests, and helpers that vary them |

| In test/ | What it has |
|-|-|
| classroom.py | A whole class that searches at once |
| own_puzzles.py | The largest files and puzzles |
| harness.py | Running the server and playing a student, for both scripts |

NOTES.md has the rules that must always hold, and the finer ones that this page leaves out.
