# Notes

## Rules that must always hold
1. A blocked thread is never stepped, by me or by the server.
2. When the server says that it broke my repair, I can step its schedule myself and get the very failure that it named, with the same thread and the same locks.
3. My repair is called correct, or listed as defended, only if no schedule at all can break it or let a thread finish while it holds a lock, and none of its holds is over the puzzle's limit. That lasts only until I change it.
4. A search that was cut short is called unfinished, and never correct.
5. I can repair a puzzle only after I've broken it.
6. A repair only adds synchronization, and never changes the puzzle's own lines or its promises.
7. If all of my holds are within the limit, I get the verdict that I'd get without it.
8. I can win any puzzle that I'm offered: I can break it by stepping, and type a repair that's called correct within the largest budget.
9. Nothing that a student is sent depends on the teacher's answer.
10. With an accepted file, no steps or repair can overflow a value, and no command but quitting ends my connection.
11. If the server listens, it offers every puzzle of every file that the teacher named.
12. A byte order mark at the start of a line never changes whether a teacher's file is accepted, the problem that's named, or what I see.

## Other rules
**Running threads**
- Each line is one atomic step, and every thread sees a write at once. A lock isn't reentrant, and any waiter may be the next to get a lock or a permit.
- Permits belong to nobody. A thread may wait and never signal, and a semaphore may end at any count.
- A run ends at its first failure: unlocking a lock that the thread doesn't hold, a broken promise, a lock left held, or a deadlock. If one step causes several, only the first in that order is named.
- A lock is left held on the step in which a thread runs its last line, if it then holds any lock, whether or not another thread wants it. All of its locks are named, in the board's order, and the board still shows them held.
- Breaking any of a puzzle's promises is a failure, and no reply speaks of a promise that it doesn't make. The bakery's bread has to end at 0, and may never be below it.

**Repairing and defending**
- A repair may use only the locks and semaphores that its puzzle lists, and can't take a thread past 40 lines.
- Holds are measured on the lines as they're written, whether or not a run can reach them. Each added `lock` begins its own hold, even inside another hold of the same lock. The puzzle's own `unlock` isn't counted in a hold that it ends, but its other synchronization is.
- `defend`'s budget counts distinct states. It's 1,000 unless one is given, of up to 200,000. A search is unfinished only if it meets a new state after using the whole budget, or if the server calls it off.
- An unfinished search doesn't take back an earlier "correct" for the same version. Any accepted edit does.
- An accepted edit restarts the student's run, and so does a `defend` that searches. Undoing the winning step doesn't lock repair again.

**The dialogue**
- Puzzles can be played in any order, and each keeps its progress until the connection ends.
- Commands ignore case. An empty line is `show`, `?` is `help`, and `exit` is `quit`. An unknown command, or a line of over 4,096 bytes without its line end, gets advice and leaves the connection open.
- A connection is closed after an hour of silence. It's also closed, with no reply, if its very first line is an HTTP request, so that a web page can't use a visitor's browser to run searches. That line isn't a command, and later in a connection it gets advice like any other typo.
- A line of steps runs as far as the first that's refused. If it names an unknown thread, none of it runs.
- A thread's full name always names it, even if it's another's first letter. A first letter that threads share is refused like an unknown thread.
- `hint` says that there's none if the puzzle has none for the student's stage, even if it has one for the other.
- A board, which is the threads' lines and the status below them, fits in 80 columns. It puts fewer threads or values in a row when it has to. A promise, a failure, a row of steps and the teacher's own text each stay on one line, however long.

**A teacher's file**
- A file is read from the top, and the first problem that's met is the one that's named. Something that's missing is met where its part ends, and is reported where that part begins: a title or a second thread at the `puzzle:` line, and an unmarked line at the `thread:` line. A file with no puzzle is refused at line 1.
- A file that isn't UTF-8 is unreadable, and its headings and lines are in lower case.
- A title can't be empty. The spaces that are trimmed from around it are ASCII white space, so a no-break space counts toward its 200 characters.
- A puzzle may have the same name as something in it, and a promise may count a variable twice.
