# Notes

## Open questions about the spec
- **What does "a bounded number of schedules" count?** Schedules that lead to the same state have the same futures, so the search keeps one schedule for each distinct state, and its bound counts those.
- **May a repair move or delete the puzzle's own lines?** The spec only speaks of inserting, so no. A lock-order deadlock is mended by adding synchronization, and not by reordering.
- **Should progress outlive a connection?** The spec names no accounts or storage, so it doesn't.
- **Should a repair be correct if a thread finishes while holding a lock?** It is, unless that leaves another thread stuck. The mailbox's usual repair is still correct after `add ann 1 lock m`. The alternative is a fourth kind of failure.
- **Should a repair be correct if it runs the threads one at a time?** It is, since the spec asks only that nothing breaks. One lock around every philosopher's whole meal wins the dinner. The alternative is for a puzzle to ask that some threads can still overlap.
- **Should one student's search wait for the others'?** They share one queue, with no quota, and anyone who can connect can add to it. Behind 300 of the largest searches, a tiny one took 5 s on four cores. A limit for each address would also hit a class that shares one.

## Rules that must always hold
1. A blocked thread is never stepped, by me or by the server.
2. When the server says that it broke my repair, I can step its schedule myself and get the very failure that it named.
3. My repair is called correct only if no schedule at all can break it, and only until I change it.
4. A search that was cut short is called unfinished, and never correct.
5. I can repair a puzzle only after I've broken it.
6. A repair only adds synchronization. The puzzle's own lines and its promises stay as they were.

## Other rules
- A run ends at its first failure: a broken promise, a deadlock, or unlocking a lock that the thread doesn't hold.
- A puzzle may make several promises, and breaking any of them is a failure. The bakery's bread has to end at 0, and may never be below it.
- Each line is one atomic step, and every thread sees a write at once. A lock isn't reentrant, and any waiter may be the next to get a lock or a permit.
- A repair may use only the locks and semaphores that its puzzle lists.
- `defend` has a budget of 1,000 states unless it's given one, of up to 200,000. It's unfinished only if it meets a new state after using the whole budget, or if the server calls it off.
- An unfinished search doesn't take back an earlier "correct" for the same version. Any accepted edit does.
- An accepted edit and `defend` both restart the student's run. Undoing the winning step doesn't lock repair again.
- A line of steps runs as far as the first that's refused. If it names an unknown thread, none of it runs.
- Puzzles can be played in any order, and each keeps its progress until the connection ends.
- Commands ignore case, and an empty line is `show`. An unknown command, or a line over 4,096 bytes, gets advice and leaves the connection open, since students make typos and a connection can change no game but its own.
- A thread has at most 40 lines. A connection is closed after an hour of silence.
