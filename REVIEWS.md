# Reviews

## 2027-01-09, at af665ce
**No bug was found.**

### What was tried
All of it was on the built server.
- About 9,000 random teachers' puzzles, with names such as `r`, `is` and `until`, and about 158,000 uses of `defend`, against a model written for this review. It checked which puzzles are accepted, verdicts, state counts, budgets at and just under the count, counterexamples pasted back, and that `TOO LONG` names the right hold and changes nothing.
- Files: a byte order mark, Windows line ends, UTF-16, the same puzzle twice, 51 puzzles, odd numbers for `longest hold`, stories that look like headings or prompts, a 3 MB title, a link, a pipe, a file replaced while in use, and the shop cut short at every byte.
- Commands: lines at and over 4,096 bytes, the largest integers, bytes that aren't text, lines that look like HTTP, 15,000 pasted lines, and a client that stops sending but still reads.
- Load: up to 700 students running the largest search at once, 100 hanging up during theirs, a shutdown while busy, and a restart on the same port. Every search that was called off said `UNFINISHED`.

The hour's idle limit wasn't tried.

### For the owner to decide
Each of these follows the rules as they're written. "The shop" is the ticket's file, with `longest hold: 2`, after `play 9` and `a a b b a a b b`.

1. **Two locks can be chained to act as one big lock, within the limit.** In the shop, type these lines for ann, and again for bob: `wrap ann 3 4 n`, `wrap ann 1 2 m`, `add ann 2 lock n`, `add ann 3 unlock n`, `remove ann 6`, `add ann 7 unlock m`. Each thread is then:

       + lock m
       + lock n
       + unlock n
         r = read price
         r = read cash
       + lock n
       + unlock m
         write cash = r + 5
         r = read price
       + unlock n

   Neither thread can run any of the puzzle's lines while the other is partway through them, so the student hasn't found the critical section. But no hold is over 2 lines, and `defend` gives `CORRECT`, with 46 states. Should holds that overlap count as one? That would change the ticket's rule, which measures each hold by itself.
2. **A semaphore also gets round the limit,** as README.md warns. With `semaphore: s = 0` in place of the shop's `lock: n`, `add ann 5 signal s` and `add bob 1 wait s` run all of ann before bob, and `defend` gives `CORRECT`, with 11 states. A teacher whose puzzle needs a semaphore can't rule that out.
3. **A puzzle that can be won is refused if the teacher's own answer is over the limit.** With the shop's marked lines moved to the top and bottom of each thread, the server exits with `line 1: The answer has a hold that's over the limit.` NOTES.md gives this rule, and the ticket doesn't ask for it.
4. **Anyone who can connect can slow the class's searches,** as README.md warns. While 700 connections each had two of the largest searches to run, a student's `defend 200000` on dinner took 12 s, where alone it took 0.06 s. `show` stayed instant.
