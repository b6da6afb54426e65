# Notes

## Open questions about the spec
- Is an HTTP request a command, under rule 16? A connection whose very first line is one, such as `GET / HTTP/1.1`, is closed, so that a web page can't use a visitor's browser to run searches. That's taken not to be a command, and no progress can be lost by it. Later in a connection, the same line gets advice like any other typo.

## Rules that must always hold
1. A blocked thread is never stepped, by me or by the server.
2. When the server says that it broke my repair, I can step its schedule myself and get the very failure that it named.
3. My repair is called correct only if no schedule at all can break it, and only until I change it.
4. A search that was cut short is called unfinished, and never correct.
5. I can repair a puzzle only after I've broken it.
6. A repair only adds synchronization. The puzzle's own lines and its promises stay as they were.
7. My repair is called correct only if no schedule lets a thread finish while it holds a lock.
8. When the server says that a lock was left held, I can step its schedule myself, and see that very thread finish holding those very locks.
9. I can win any puzzle that I'm offered: I can break it by stepping, and type a repair that's called correct within the largest budget.
10. Nothing that a student is sent depends on the teacher's answer.
11. In an accepted puzzle, no steps or repair can overflow a value, or lose me my connection.
12. My repair is never called correct, or listed as defended, while one of its holds is over the puzzle's limit.
13. If all of my holds are within the limit, I get the verdict that I'd get without it.
14. If the server listens, it offers every puzzle of every file that the teacher named.
15. A byte order mark at the start of a line never changes whether a teacher's file is accepted, the problem that's named, or what I see.
16. With an accepted file, no command but quitting ends my connection.

## Other rules
- A run ends at its first failure: unlocking a lock that the thread doesn't hold, a broken promise, a lock left held, or a deadlock. If one step causes several, only the first in that order is named.
- A lock is left held on the step in which a thread runs its last line, if it then holds any lock, whether or not another thread wants it. All of its locks are named, in the board's order, and the board still shows them held. A thread that's blocked hasn't finished.
- Permits belong to nobody. A thread may wait and never signal, and a semaphore may end at any count.
- A puzzle may make several promises or none, and no reply speaks of one that it doesn't make. Breaking any of them is a failure. The bakery's bread has to end at 0, and may never be below it.
- Each line is one atomic step, and every thread sees a write at once. A lock isn't reentrant, and any waiter may be the next to get a lock or a permit.
- A repair may use only the locks and semaphores that its puzzle lists. It never moves or deletes the puzzle's own lines, so a lock-order deadlock is mended by adding synchronization.
- A repair may let go of a lock that one of the puzzle's own lines took, and take it again.
- A repair that runs the threads one at a time is correct, if nothing breaks it and no hold is over the puzzle's limit.
- Holds are measured on the lines as they're written, whether or not a run can reach them. Each added `lock` begins its own hold, even inside another hold of the same lock. The puzzle's own `unlock` isn't counted in a hold that it ends, but its other synchronization is.
- Each hold is measured by itself, even where holds of different locks overlap. A `wait` begins no hold.
- A teacher's answer has to keep to its puzzle's limit, or nothing would show that the puzzle can be won (rule 9). Its holds are measured once the puzzle has been found breakable, and before the answer is searched.
- `defend`'s budget counts distinct states, since schedules that lead to the same state have the same futures. It's 1,000 unless one is given, of up to 200,000. A search is unfinished only if it meets a new state after using the whole budget, or if the server calls it off.
- All students' searches share one queue, with no quota.
- An unfinished search doesn't take back an earlier "correct" for the same version. Any accepted edit does.
- An accepted edit and `defend` both restart the student's run, but a `defend` that says `TOO LONG` changes nothing, whatever its budget. Undoing the winning step doesn't lock repair again.
- A line of steps runs as far as the first that's refused. If it names an unknown thread, none of it runs.
- A thread's full name always names it. A first letter does only if no other thread begins with it, and is otherwise refused like an unknown thread.
- `hint` says that there's none if the puzzle has none for the student's stage, even if it has one for the other.
- A board, which is the threads' lines and the status below them, fits in 80 columns. It puts fewer threads or values in a row when it has to. A promise, a failure, a row of steps and the teacher's own text each stay on one line, however long.
- Puzzles can be played in any order, and each keeps its progress until the connection ends.
- Commands ignore case, and an empty line is `show`. An unknown command, or a line over 4,096 bytes, gets advice and leaves the connection open, since students make typos and a connection can change no game but its own.
- A thread has at most 40 lines. A connection is closed after an hour of silence.
- A teacher's file is accepted or refused whole, before the server listens. It's read from the top, and the first problem that's met is the one that's named. Something that's missing is met where its part ends, and is reported where that part begins: a title or a second thread at the `puzzle:` line, and an unmarked line at the `thread:` line. A file with no puzzle is refused at line 1.
- A byte order mark that isn't at the very start of a line is a character like any other, even if only indentation comes before it.
- A file that isn't UTF-8 is unreadable. Its headings and lines are in lower case, and a title can't be empty. Only ASCII white space is trimmed from around a title, so a no-break space is part of it, and counts toward its 200 characters. A puzzle may have the same name as something in it, and a promise may count a variable twice.
