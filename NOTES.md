# Notes

## Open questions about the spec
- **What does "a bounded number of schedules" count?** Schedules that lead to the same state have the same futures, so the search keeps one schedule for each distinct state, and its bound counts those.
- **May a repair move or delete the puzzle's own lines?** The spec only speaks of inserting, so no. A lock-order deadlock is mended by adding synchronization, and not by reordering.
- **Should progress outlive a connection?** The spec names no accounts or storage, so it doesn't.

## Rules that must always hold
1. A blocked thread is never stepped, by me or by the server.
2. When the server says that it broke my repair, I can step its schedule myself and get the very failure that it named.
3. My repair is called correct only if no schedule at all can break it, and only until I change it.
4. A search that was cut short is called unfinished, and never correct.
5. I can repair a puzzle only after I've broken it.
6. A repair only adds synchronization. The puzzle's own lines and its promise stay as they were.
