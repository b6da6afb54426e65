# Reviews

## 2027-01-09, at af665ce
**No bug was found.**

### What was tried
All of it was on the built server.
- About 9,000 random teachers' puzzles, with names such as `r`, `is` and `until`, and about 158,000 uses of `defend`, against a model written for this review. It checked which puzzles are accepted, verdicts, state counts, budgets at and just under the count, counterexamples pasted back, and that `TOO LONG` names the right hold and changes nothing.
- Files: a byte order mark, Windows line ends, UTF-16, the same puzzle twice, 51 puzzles, odd numbers for `longest hold`, stories that look like headings or prompts, a 3 MB title, a link, a pipe, a file replaced while in use, and the shop cut short at every byte.
- Commands: lines at and over 4,096 bytes, the largest integers, bytes that aren't text, lines that look like HTTP, 15,000 pasted lines, and a client that stops sending but still reads.
- Load: up to 700 students running the largest search at once, 100 hanging up during theirs, a shutdown while busy, and a restart on the same port. Every search that was called off said `UNFINISHED`.

The hour's idle limit wasn't tried.

### For the owner to decide
Each of these follows the rules as they're written. "The shop" is the ticket's file, with `longest hold: 2`, after `play 9` and `a a b b a a b b`.

1. **Two locks can be chained to act as one big lock, within the limit.** In the shop, type these lines for ann, and again for bob: `wrap ann 3 4 n`, `wrap ann 1 2 m`, `add ann 2 lock n`, `add ann 3 unlock n`, `remove ann 6`, `add ann 7 unlock m`. Each thread is then:

       + lock m
       + lock n
       + unlock n
         r = read price
         r = read cash
       + lock n
       + unlock m
         write cash = r + 5
         r = read price
       + unlock n

   Neither thread can run any of the puzzle's lines while the other is partway through them, so the student hasn't found the critical section. But no hold is over 2 lines, and `defend` gives `CORRECT`, with 46 states. Should holds that overlap count as one? That would change the ticket's rule, which measures each hold by itself.
2. **A semaphore also gets round the limit,** as README.md warns. With `semaphore: s = 0` in place of the shop's `lock: n`, `add ann 5 signal s` and `add bob 1 wait s` run all of ann before bob, and `defend` gives `CORRECT`, with 11 states. A teacher whose puzzle needs a semaphore can't rule that out.
3. **A puzzle that can be won is refused if the teacher's own answer is over the limit.** With the shop's marked lines moved to the top and bottom of each thread, the server exits with `line 1: The answer has a hold that's over the limit.` NOTES.md gives this rule, and the ticket doesn't ask for it.
4. **Anyone who can connect can slow the class's searches,** as README.md warns. While 700 connections each had two of the largest searches to run, a student's `defend 200000` on dinner took 12 s, where alone it took 0.06 s. `show` stayed instant.

## 2027-01-09, at dbbfc3b
**No bug was found.** This review looked where the one above didn't.

### What was tried
All of it was on the built server.
- The idle limit, in real time. Students who were silent for an hour got the goodbye, even partway through a line. One who came back after 59 minutes still had their repair, and could stay past the hour.
- What a student sees. About 3 million random commands, switching among the eight puzzles and two of a teacher's, were checked against a model that learns each puzzle from the screen alone. It checked boards, rows of steps, refused steps, `undo`, edits, `list` and verdicts.
- The eight puzzles' stories. Repairs that follow the hints win, and none of 63 ways to place dinner's chairs and bill needed more than the largest budget. On the first six puzzles, no random repair that was called correct had an ending that the story rules out.
- Long use: 1,500 of the largest searches and 50,000 small ones on one connection, and then 20,000 connections reset during `defend`. Memory stayed at 37 MB, and no socket was left open.
- Floods of cheap commands from one student and from 30, a 2 GB line, a full server, Ctrl-C, and a server paused for 15 s during a search.
- Starting: missing and repeated options, IPv6, a port in use, a folder as the file, odd file names, and stories, hints and lessons of 40 MB or 3 million lines.

### For the owner to decide
The four questions above are still open. "The till" is the file in README.md.

1. **A second `--puzzles` replaces the first, with no warning.** With `--puzzles till.txt --puzzles two.txt`, the server starts, and `play till` gives `There's no such puzzle.` The first file isn't checked either. README.md speaks of just one file, and many programs take an option's last value, but a teacher may expect both. Should it be refused?
2. **With an enormous title, `list` ends a student's connection, and their progress is lost.** Take 49 copies of the till, named p0 to p48, and a 50th whose title is 700,000 letters. Break p0 to p38, each with `clerk1 clerk2 clerk1 clerk2`, and type `list`. The connection is reset, and the server logs `task stopped: Memory`. A title of 600,000 letters was fine, and no real one comes near that, so this isn't counted as a bug. But the file is accepted, and NOTES.md allows a teacher's text to be "however long". Should titles have a limit?
3. **Two files that are each accepted can be refused once they're joined.** If each begins with a byte order mark, as some Windows editors write, the second's `puzzle:` line gets `Write a thread's line as the board shows it, as in: r = read x`. The line number is right, but the teacher can't see anything wrong there.
4. **A repair may undo the puzzle's own locking.** In dinner, after `a b c d e`, type `add ann 6 lock fork1`, `add ann 5 lock fork2`, `add ann 3 unlock fork2`, `add ann 2 unlock fork1` and `wrap ann 1 10 bill`, and the same for the others with their own forks. Everyone now eats with no fork in hand, and `defend 200000` gives `CORRECT`, with 3,901 states. That's true of the promise, which is only about the bill, and README.md says that a promise may not fit its story. Forbidding such an `unlock` would also rule out the textbook repair, in which eve puts down fork5 so as to take fork1 first.
