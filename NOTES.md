# Notes

## Open questions
- **Should a replica that gave up its copy be refused a new one that doesn't fit in memory?** Today it takes one, which can stop every later request, as README.md warns. Making it as a join does would prevent that, but then calls whose CPU limit is shorter than a copy would never get through on that replica, where today only the first is stopped. A package can't tell the two stops apart. This only arises with `idle_writes`.

## Rules that must always hold
1. A read sees every write that finished before it began, whichever replica each of them used. It also sees every write that happened in a request whose stop had been reported by then, so all later reads agree on whether a write happened.
2. Every replica applies the same writes in the same order, each exactly once, including a replica that joins late or gave up its copy. Those start from a snapshot that has the earlier writes.
3. No log entry is overwritten while a replica still needs it, and the log never grows past its size.
4. An idle replica or a stopped join never stops the writers, even if the log is long and their requests have little memory. That holds even if it was the process's memory that ran out, within the limits that README.md gives. When the log fills, they help the furthest-behind replica first.
5. A writer gets the outcome of its own write, even if another thread applied it.
6. A read of an up-to-date replica takes only that replica's own locks, except that the first after a stopped write asks the log. One that is behind catches up only as far as it has to.
7. A request whose write is in the log is never reported as having had no effect.
8. A Replica never reads or changes any structure but the one that it joined.
9. No read makes or waits for a copy of the structure, except on a replica that gave up its own because the caller passed `idle_writes`.
10. A slow read on one replica never holds up a read on another, whichever joined first, so long as `max_replicas` is at most 128.
11. A write waits for another replica's copy to be made or freed only if the log is full meanwhile, or its own replica needs one too. No read waits for another replica's copy to be freed.
12. There's at most one copy more than there are replicas, counting any whose place or copy hasn't come back yet.
13. Once a replica has left, no new call on it reads or changes anything, least of all the replica that took its place.
14. Leaving loses no write. Each one either happens nowhere, or happens once on every replica that stays, and then its writer, unless stopped, gets its own outcome.
15. A replica that has left, or a join that was stopped, never stops the writers or keeps a place for good.
16. Once a replica has left and no call on it is running, its copy is freed and its place is free. If a join, a `leave` or that last call was stopped, this happens by the next join, or when a writer would otherwise have to help it.
17. A temporary replica leaves by that same deadline once the request that joined it has ended, and never sooner by itself.
18. A stopped `leave` has either removed the replica or done nothing. `leave` never waits for an idle or stopped thread.
19. Handles from different joins are never equal, and memory doesn't grow with the number of replicas that have come and gone.
20. No read ever sees some of a list's writes without the rest.
21. A list either happens nowhere, or happens once on every replica that stays, in order and unbroken. Its writer, unless stopped, then gets each of its outcomes.
22. While the log has room, no query on a `slow_reads` replica holds up a call on another replica, so long as `max_replicas` is at most 128.
23. Once `write_all` has returned from a list that's longer than the log, no write that begins later has to apply that list for anyone.

## Other rules
- The rules above about a write hold for a list from `write_all` too. An empty list is no write: it only checks its replica, and is no side effect.
- A list may be longer than the log. It counts toward `log_size`, `batch_size` and `idle_writes` as its writes would, but never for more than one whole log, and it's never split between batches.
- A list that's longer than the log fills it, as far as rules 11, 16 and 22 go. So it may wait for a query on a `slow_reads` replica, and it makes an overdue temporary replica leave. One of exactly `log_size` writes is a shorter list.
- A list that's stopped or refused before it's logged may still have taken up room in the log, and so have had idle replicas helped.
- A replica that's helped is taken one batch further at a time, if it has a copy and keeps it. One with no copy counts as being where the spare last reported. Of several that are equally far behind, the spare is helped first, and then the one that joined first.
- A replica keeps its copy, however idle, while a writer is still due an outcome from it. If it has left, it keeps its place until then too.
- If a limit stops a request in the middle of a write or a list, all of that happens on every replica or on none.
- A join that's stopped after its very last step counts as having returned, so its replica stays unless it's temporary.
- A temporary replica that's joined outside any request or isolated call lasts as long as its thread: for good on main's, and to the end of `cores.each` on another's.
- A join or a write that makes a temporary replica leave waits as `leave` would, for any query that another thread is still running on it.
- A read or write on a replica that has left is refused under its old place's lock, so it may wait for the replica that's there now, even if that has `slow_reads`. So may a call that was under way as its replica left.
- `leave` doesn't count as a side effect of its request, since it's safe to repeat.
